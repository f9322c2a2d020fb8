# Which Breaker Trips First

A feeder outline for protection trainees. It checks whether the device nearest a fault acts before
those upstream, and shows who loses power. It's a web page with no server, written in Stet, whose
pages are experimental.

    stet run --watch    # serves the page
    stet test           # needs Node 22.15 or later, and Chromium
    stet prove

## Using it

- **Pick a fault** on the diagram. The devices above it race, and the lights go out behind the
  winner. The Race tab has the winner, its backup, the customers cut off and the curves.
- **Click a device** to enter its curve, customers, fault currents, delay, allowed steps and lock. A
  curve's points can be typed, pasted from a spreadsheet or filled in from an IEC shape. For a breaker,
  Edit curve also takes a relay's shape, pickup, time dial and instantaneous element.
- **Drag a branch** in the outline to another feeder, or use Alt, Shift and an arrow, or "Fed from".
  The margins and the proposal are worked out again.
- **Proposed delays** gives each change with its reason, and names the delays that are held and the
  pairs that are in the way. Nothing changes until you apply the whole list, or one change from its
  own row. A row that isn't safe by itself waits, and says which to apply first.
- **All margins** lists every pair and every fault at risk, and sets the margins that pairs need.
- **New** offers a blank study, the example, and a town that's set with relays.
- **Settings sheet** downloads every device's present settings as a CSV file.

The study is saved in the browser, can be downloaded and opened as a file, and has Undo. The browser
keeps one study, so New and Open ask first, unless that's blank, or the untouched example or town. If
the saved study can't be read, a warning offers its exact text to download, until the next edit
replaces it.

## The rules

The claims are in site/src/rules, and are about calls that return. That nothing panics is only
tested.

**Times and margins** (curve.stet, relay.stet, device.stet, margins.stet). Proved:

- A fuse's time is its curve's, and a breaker's is its curve's plus its delay. From an instantaneous
  element's current up to the end of the curve, it's the sooner of that and the element's time.
- Points give exactly the entered time at each of them. Between two, they give a time between theirs,
  and beyond either end they give none.
- A relay has no time exactly when the current is at or below its pickup, is above 30 times that, or
  takes the formula past 10,000 s, whatever element it has.
- Every two devices above a fault, and not only neighbors, are checked once at each entered current.
  Each such check is a *pair*. No other current is checked, and nor is a section with no fault.
- A pair is unchecked exactly when the current is beyond either curve. Otherwise it's below pickup
  exactly when its upper device doesn't see the fault, and is out of order if only the lower doesn't.
- A pair is *timed* if both of its devices have a time, and its *gap* is how much later the upper one
  opens. It's flagged exactly when that's less than the margin for its lower device's type.

A relay's formula and its rounding are only tested, since they're worked out in floating point. So is
that the time between two points follows the log-log line, and never rises along it.

**The race, and who loses power** (network.stet, race.stet, outcome.stet). Proved:

- A race has every device above the fault that has a time, once each and fastest first. The
  fastest open, and the backup is the fastest after the winner. If a fault's pairs are all clear, no
  device beats the nearest. A relay never opens at or below its pickup.
- A section goes dark exactly when a device between it and the supply opens.
- The customers behind a device are those of the sections that it feeds. Those cut off are those of
  the dark sections, and the needless ones are those that the nearest device doesn't feed.
- A fault is at risk exactly when no device above it is unchecked, and none sees it or only one of two
  or more does. If none sees it, nobody is cut off.
- The headline is "trips first, as it should" exactly when no device above the fault is unchecked, none
  of its pairs is flagged and it isn't at risk. Then the nearest device opens, and no other. A race is
  out of order exactly when a device above the nearest has a time, and the nearest is no sooner or
  doesn't see the fault.

An unchecked device sits the race out, so its outage may really be another. That the page then says
so is only tested, as is the rest of its wording.

**The table and the totals** (report.stet). Proved:

- Every pair has a row with its own fault, names, figures and verdict, and is counted once in the
  total for that verdict. A fault with a flagged or unchecked pair is marked.
- Every fault at risk has a row and a mark, and is counted once in that total.
- A current beyond the curve of any device that carries it has an unchecked row, even where that
  device is in no pair.

**Proposed delays** (proposal.stet, advice.stet). Proved:

- A proposal changes nothing but the delays of unlocked breakers, and only to their allowed steps. A
  breaker that's in no timed pair keeps its delay.
- It only shortens a breaker that's *fully checked* against every device below it: some entered fault
  passes through both, and none of their pairs is unchecked.
- If any delays within those limits would clear every timed pair, the proposal clears them all too,
  with the shortest delays that do.
- It never flags a pair that was clear, and never shrinks the gap of one that was flagged. A pair that
  isn't timed keeps its verdict.
- No pair is left flagged just because its lower breaker was slowed.
- A breaker is slowed no more than helps. At any step from its old delay to just short of its new one,
  some pair below it would be flagged, with a smaller gap. A pair that stays out of order only counts
  if its gap would be smaller than before.
- The listed changes are exactly those in the proposal, once each, with the right old and new delay.
  The count of flags left is the count that the proposal has.
- Applying one change gives its own breaker the listed delay, and changes no other setting and no other
  device, whatever their names.
- A change waits exactly when, alone, it would flag a clear pair or shrink a flagged pair's gap. While
  there are changes, at least one doesn't wait. Which devices it names is only tested.
- No Apply, of one row or of the whole list, flags a pair that was clear or shrinks the gap of one that
  was flagged (views/proposal_panel.stet). This rests on Stet's experimental model of a page.

What's proved of gaps and flags has two limits:

- Where some flag can't be cleared, going row by row may end with other delays, or more flags, than the
  whole list. That it otherwise ends where the whole list does is only tested.
- It only protects timed pairs. A breaker can be slowed past a device above it whose curve doesn't
  reach the fault. It can also be shortened though its only pairs with a device below it are below
  pickup, since those count as checked.

That a breaker gets as near as it can, when some flag can't be cleared, is only tested. So are the
changes' order, reasons and warnings, and what's said to be held or in the way.

**Edits and locks** (editing.stet, and state/workspace.stet). Proved:

- A move keeps every device with all of its settings, and gives just the branch's top a new parent.
  It's refused exactly when the branch would feed itself, or is to go ahead of another parent's
  child. Where it lands among its siblings is only tested.
- Adding a device or removing a branch leaves every other device and its parent as they were.
- An edit changes only its own device. It's refused exactly when that's gone, or is locked and the
  edit would change its lock, delay, steps, type or curve, which includes a relay's settings.
- No edit anywhere on the page changes those settings of a locked device, except that the lock's
  switch changes one lock and nothing else. That it's the lock of the device on show is only tested.
  A locked device can still be moved or removed, and Undo, Redo and opening a study replace the whole
  study, locks and all.
- If the open study is found to have work in it, New and Open only replace it after a yes (app.stet).
  Finding that is only tested. A saved study that couldn't be read is replaced without a question.

The last two rest on Stet's experimental model of a page.

**Checked whenever a value is made or loaded:** a delay is one of its steps, a curve's points never
rise, only a breaker is a relay, its element's current is above its pickup, a section has no fault
twice, and the network is a tree with no device in it twice.

**The rest is only tested.** That includes reading what's typed, the standard curves, saving, Undo and
its keys, Save curve's question, double taps, the search, opening an old file, refusing a file or a typed
curve, the settings sheet, and all that the page draws. Keys and taps are only tried in Chromium.
It also includes handing each rule the right values, as when Apply stores the proposal, a row's button
applies the change that the row shows, or a drag names its branch.

## The owner's rules

- A breaker may have relay settings in place of points: an IEC shape, a pickup and a time dial. A new
  breaker is a very inverse relay, at 250 A and 0.1. Old studies and the example keep their points.
- At or below its pickup, a relay doesn't see the fault, and never opens. Above that, its time is the
  formula's, to the nearest millisecond, plus its delay. Above 30 times pickup, or where the formula
  passes 10,000 s, the current is beyond its curve.
- A relay may have an instantaneous element, with a current above the pickup and a time from 0.001 to
  1 s. From that current up it opens in that time, unless its curve plus delay is sooner. Beyond the
  curve stays unchecked.
- Beyond either curve, a pair is unchecked. Otherwise it's below pickup, which isn't a flag, if its
  upper device doesn't see the fault. If only the lower doesn't, it's out of order, with no gap.
- A relay that doesn't see the fault casts no doubt on the race. If it's the nearest and another
  opens, the race is out of order. A race lists each unchecked device once.
- A fault with no unchecked device above it is at risk if none sees it, or only one of two or more
  does. It's marked, has a row and a total, and is never "as it should".
- Only delays are proposed, for the pairs with two times, and a breaker in none of those keeps its
  delay. None is slowed past the step at which it stops helping. A pickup or an instantaneous element
  that's in the way is named.
- Locks, Undo, saving, files and refusing a stale curve all cover relay settings.
- The settings sheet has a row for each device, in outline order. What doesn't apply is empty.
- At 1,366 by 800 pixels, the diagram shows all of the town study without scrolling inside it.
- A breaker is shortened only if it's fully checked against every device below it, at any depth: some
  entered fault passes through both, and none of their pairs is unchecked. Otherwise it may stay or be
  lengthened. Where this holds a delay back, the proposal says so and names the devices to check.
- A breaker isn't slowed for a pair that would still be out of order at the longest step that it may
  take, except to keep that gap from shrinking. The pair stays flagged and is named as in the way.
  Where a step can put the pair in order, though too close, the breaker gets as near as it can
  without crowding one above it.
- When some flag can't be cleared, the fewest flags aren't promised.
- A row's Apply button gives its own breaker the delay that the row shows, even where two breakers
  share a name. It's saved like any edit, the chosen fault races again, and one Undo puts the study
  back exactly as it was. To a screen reader, it's "Apply" and the breaker's name.
- A row that waits still shows its delays and reason, but can't be applied. It says "Apply Hill feeder
  first.", naming the other device of each pair that it would harm, once each and in outline order.
  Edits by hand never wait.
- A double click or a double tap applies one row. From the keyboard, the focus stays within Proposed
  delays. At 390 pixels wide, a row's name, both delays, its button and what it waits for fit the panel.
- With no flag, change or hold, a study that has a pair says "Nothing is flagged, and no shorter delay
  is proposed."
- A lock comes off only by its own switch, or when Undo, Redo or opening a study replaces the whole
  study. A locked device can still be moved or removed.
- A moved branch is rechecked with its entered currents, since the page knows no impedances. It says so.
- A breaker that's made a fuse doesn't keep its steps.
- In a field with typing that isn't entered yet, Ctrl+Z takes back only that typing. Otherwise it does
  just what the Undo button does, and Ctrl+Shift+Z likewise for Redo. In Search and in a curve's dialog,
  neither changes the study.
- A reload loses a field that's still being typed.
- If a device is removed, or its name or curve changes, while its curve's dialog is open, the dialog
  refuses to save, says why and keeps what was typed to be copied.
- Save curve asks first, and says what would be left out, exactly when a field under "Start from a
  shape" was changed and the points haven't been filled in since, the form that isn't on show was
  changed, or saving points would remove the relay's element. "Keep editing" keeps everything typed, and
  "Save anyway" saves the curve on show.
- A file with an unknown field is refused, the field is named, and the open study stays. A misspelled
  `type` is reported as a missing `type`.
- Search finds a time or a current with or without its unit.
- A number stays on the same line as its unit.

## Choices where the brief is silent

- A breaker's delay is added to its curve. A curve is straight between points on log-log paper,
  and is read to the nearest millisecond. A fuse has one curve and no delay.
- The margin starts at 0.30 s after a breaker and 0.15 s after a fuse. Exactly that is enough.
- In a tie both devices open, so the pair is out of order and the upper one sets the outage.
- The backup is the next device to act if the winner fails, even if it's below the winner.
- A current below a curve's first point is unchecked too, and isn't taken to mean "never trips".
- A change says which devices, above or below, it wasn't fully checked against.
- After a row is applied, the next proposal starts from the new delays. So where some flag can't be
  cleared, the same breaker may get another row.
- A waiting row's button can still take the focus. Two devices with one name are both named.
- In a field of the study, one Ctrl+Z takes back all of the typing, and text that was refused counts as
  typing. Until the field is left or the study is undone, Ctrl+Shift+Z or Ctrl+Y puts it back. Search and
  each field of a curve's dialog have steps of their own, one for each run of typing or deleting.
- A tap is the second of two if it lands within 0.6 s and 40 pixels of where a finger last lifted. It
  presses no Apply, and removes no branch or fault.
- When a row that has the focus goes, the panel takes the focus, so a second Enter applies nothing.
- A delay is said to be held if it stays, but would be shortened if every breaker could be.
- The longest step that a breaker may take is the longest that crowds no device above it. Whether
  that puts a pair in order goes by the lower device's proposed delay.
- A curve's dialog goes on refusing even if its device comes back, since ids and names are reused.
- For Save curve, a field is changed if its text differs, even if that can't be read. One that's changed
  back isn't.
- A file is also refused if it has a field twice, or a null.
- When the diagram wouldn't fit across, each device takes a row, indented under its parent. Its width
  is estimated, so an unusually wide font can still leave a little to scroll, as can a feeder that's
  too deep even to indent. It then shows a dozen rows, or more in a tall window, before it scrolls.
- Steps such as "0,5" are refused, since the comma could be a decimal mark.
- A relay that's made a fuse gets the points that its shape would fill in, and loses its element. A fuse
  that's made a breaker keeps its points.
- Exactly half a millisecond rounds up. If an element's time equals the curve plus delay, the element
  is said to act.
- A fault has one mark on the diagram, and a section has one in the outline, which is the worst. The
  order is nothing clears it, out of order, no backup, too close, unchecked. Below pickup has no mark.
- A pair that's out of order above the nearest device gets the headline "a margin is too small", even if
  it has no gap. The line under the race names the pickup.
- An element is said to be in the way if no delay could get its breaker past the margin, or if the
  breaker just below can't be slowed without crowding it. Each thing that's in the way has the mark of
  its worst pair.
- On the chart, a relay's line starts a tenth above its pickup, or at a fault or element that's nearer.
- The settings sheet is in amperes and seconds, and a fuse has no delay or lock there. A name that a
  spreadsheet would run or convert, such as "=A1" or "3-4", has a ' put before it.
- A lock also stops the device's delay, steps, type and curve from being edited by hand. A locked
  device can still be renamed, and its customers and faults changed.

It leaves out curve tolerances, reclosing, transformers and local generation, so don't set real
equipment by it alone.

## Stet's parts

It uses the look, tree_view with its movable, data_table, undo, uploads, icons, dialog, menus, tabs,
toasts, tooltips and shortcuts. There's no part for charts. It leaves these:

- combobox's MultiSelect, for fault currents, since it ends an entry at a comma and would take
  "1,100" as two faults.
- extra/panes, since the page scrolls as a whole and becomes one column on a phone.
- extra/zoomable, since the diagram is text and buttons that rearrange to fit, and not a picture.
