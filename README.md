# Which Breaker Trips First

When a power line has a fault, the breaker or fuse nearest to it should open first, so that as few
customers as possible lose power. This page lets a protection trainee outline a feeder, check that at
each fault current, and see who goes dark. Where the wrong device would open, it proposes delays.

It leaves out curve tolerances, reclosing, transformers and local generation, so don't set real
equipment by it alone.

## Running it

It's a web page with no server, written in Stet, whose pages are experimental. You need Node 22.15 or
later, and Chromium for the tests.

    stet run --watch    # serves the page at http://127.0.0.1:8080
    stet test           # runs the tests
    stet prove          # proves the claims

## An example

A first visit opens the example study, with 3 flagged, 2 unchecked and 30 clear. If you have another
study open, choose New and then Example study.

1. On the diagram, press **1,100 A** under Orchard Lane. The page says "Ridge Road trips before Orchard
   Lane". That breaker opens in 0.099 s, ahead of the fuse's 0.213 s, and cuts off 313 customers.
2. Under **Proposed delays**, Ridge Road goes from 0.00 to 0.30 s, and Hill feeder from 0.40 to 0.55 s.
   Press **Apply 2 changes**.
3. The race runs again, and the page says "Orchard Lane trips first, as it should". Ridge Road now takes
   0.399 s, only 35 customers are cut off, and nothing is flagged.

## Making your own study

1. Choose **New** and then Blank study, or start from the Town study, which is set with relays.
2. Add breakers and fuses to the outline. Each goes under the device that's selected. To give a branch
   another feeder, drag it, press Alt, Shift and an arrow, or change "Fed from".
3. Click a device to enter its customers, fault currents, delay, allowed steps and lock. **Edit curve**
   takes points that you type, paste or fill in from a shape, or a breaker's relay settings.
4. Pick a fault to race it. **All margins** lists every check, and sets the margins.
5. Apply the proposed delays, all at once or a row at a time. Nothing changes until you do.
6. The browser saves the study as you go. **Download** gives a file for **Open**, and **Settings sheet**
   gives every device's present settings as a CSV file.

## The rules

A rule that's *proved* holds for every input, whenever the call returns. The rest are only tested, as
are the page's wording and drawing, that nothing panics, and that each rule is handed the right values,
as when a row's button applies the change that it shows.

### Times

Proved:

- A fuse's time is its curve's, and a breaker's is its curve's plus its delay. From an instantaneous
  element's current up to the end of the curve, it's the sooner of that and the element's time.
- Points give exactly the entered time at each of them, and between two, a time between theirs. A
  current outside either end is *beyond the curve*, and has no time.
- A relay *doesn't see* a fault at or below its pickup. A current above 30 times that, or one that takes
  its formula past 10,000 s, is beyond its curve. It has no time in just those cases, whatever its
  element.

Only tested:

- Between two points, the time follows a straight line on log-log paper, and never rises. A relay's time
  comes from the formula for its IEC shape, pickup and time dial. Both are rounded to the nearest
  millisecond, and a relay's half rounds up.
- An element's time is from 0.001 to 1 s. If that equals the curve plus delay, the element is said to act.

### Pairs, gaps and margins

Proved:

- Every two devices above a fault, and not only neighbors, are checked once at each entered current, and
  at no other. Each such check is a *pair*.
- A pair is *unchecked* exactly when the current is beyond either curve. Otherwise it's *below pickup*,
  which isn't a flag, exactly when its upper device doesn't see the fault. If only the lower doesn't,
  it's flagged as out of order.
- A pair is *timed* if both devices have a time, and its *gap* is how much later the upper one opens.
  It's flagged exactly when that's less than the *margin* for its lower device's type, and is out of
  order if the gap is zero or less. (All margins heads the gap "Margin", and the margin "Needs".)
- A fault is *at risk* exactly when no device above it is unchecked, and none sees it or only one of two
  or more does.
- Each pair and each fault at risk has a row, and is counted once in its total. A pair's row has its own
  fault, names, figures and verdict. A current beyond the curve of any device that carries it has an
  unchecked row, even where that device is in no pair.
- A fault is marked if it's at risk, or has a flagged or unchecked pair.

Only tested:

- The margins start at 0.30 s after a breaker and 0.15 s after a fuse.
- A fault on the diagram, or a section in the outline, shows its worst mark. The order is nothing clears
  it, out of order, no backup, too close, unchecked. Below pickup has no mark.
- Search finds a time or a current with or without its unit.

### The race, and who loses power

Proved:

- A race has every device above the fault that has a time, once each and fastest first. The fastest
  opens, as does any that ties with it. The backup is the next fastest, even if it's below the winner.
- A section goes dark exactly when a device between it and the supply opens. The customers behind a
  device are those of the sections that it feeds. Those cut off are those of the dark sections, and the
  needless ones are those that the nearest device doesn't feed.
- If a fault's pairs are all clear, no device beats the nearest. If none sees it, nobody is cut off.
- The headline is "trips first, as it should" exactly when no device above the fault is unchecked, none
  of its pairs is flagged and it isn't at risk. Then the nearest device opens, and no other.
- A race is out of order exactly when a device above the nearest has a time, and the nearest is no sooner
  or doesn't see the fault.

Only tested:

- An unchecked device sits the race out. It's listed once, and the outage is said to be uncertain. A relay
  that doesn't see the fault casts no such doubt.
- A pair that's out of order above the nearest device gets the headline "a margin is too small". If it has
  no gap, the line under the race names the pickup.

### Proposed delays

Proved:

- A proposal changes nothing but the delays of unlocked breakers, and only to their allowed steps. A
  breaker that's in no timed pair keeps its delay.
- It only shortens a breaker that's *fully checked* against every device below it, at any depth. That
  means that some entered fault passes through both, and none of their pairs is unchecked.
- If any delays within those limits would clear every timed pair, it has the shortest that do.
- It never *spoils* a pair, which is to flag one that was clear or shrink the gap of one that was flagged.
  A pair that isn't timed keeps its verdict.
- No pair is left flagged just because its lower breaker was slowed.
- A breaker is slowed no more than helps. At any step from its old delay to just short of its new one,
  some pair below it would be flagged, with a smaller gap. A pair that stays out of order only counts if
  its gap would be smaller than before.
- The rows are exactly the proposal's changes, once each, with the right old and new delay. The count of
  flags left is the proposal's.
- Applying one change gives its own breaker the listed delay, and alters nothing else, even where two
  devices share a name.
- A row *waits* exactly when it would spoil a pair by itself, and at least one row doesn't wait. No Apply,
  of one row or of the whole list, spoils a pair.\*

Only tested:

- Where a step can put a pair in order but not clear it, the breaker gets as near as it can without
  crowding a device above it. That goes by the lower device's proposed delay.
- The rows run from the ends inward. Each gives its reason, and names the devices above or below that it
  wasn't fully checked against.
- A waiting row can't be applied, though its button takes the focus. It says "Apply Hill feeder first.",
  naming the other device of each pair that it would spoil, once each and in outline order. Two devices
  with one name are both named. Edits by hand never wait.
- An Apply is one step for Undo, and races the chosen fault again. The next proposal starts from the new
  delays. If every flag can be cleared, going row by row ends where the whole list does.
- A delay that stays, but would be shortened if every breaker could be, is said to be *held*, with the
  devices to check.
- What's in the way of each flag that's left is named, with the mark of its worst pair. That may be a
  pickup. It's an element if no delay could get that element's breaker past the margin, or if the breaker
  below can't be slowed without crowding it.
- With a pair but no flag, change or hold, the summary is "Nothing is flagged, and no shorter delay is
  proposed."

### Edits and locks

Proved:

- A move keeps every device with all of its settings, and gives just the branch's top a new parent. It's
  refused exactly when the branch would feed itself, or is to go ahead of another parent's child.
- Adding a device or removing a branch leaves every other device and its parent as they were.
- An edit changes only its own device. It's refused exactly when that's gone, or is locked and the edit
  would change its lock, delay, steps, type or curve, which includes a relay's settings.
- Nothing on the page changes those settings of a locked device, except that a lock's switch changes one
  lock, and Undo, Redo and opening a study replace the whole study.\* A locked device can still be moved
  or removed.
- New steps move a delay to the nearest of them.

Only tested:

- A lock's switch changes the device on show, and a moved branch lands where it's dropped.
- A moved branch is rechecked with its entered currents, since the page knows no impedances. It says so.
- A new breaker is a very inverse relay, at 250 A with a dial of 0.1.
- A breaker that's made a fuse loses its steps. A relay also loses its element, and gets the points that
  its shape would fill in. A fuse that's made a breaker keeps its points.
- Of two steps that are equally near, a delay takes the shorter. Steps such as "0,5" are refused, since the
  comma could be a decimal mark.

### A curve's dialog

These are only tested.

- Escape and a reload ask before they drop a change to the points, the relay settings or "Set by". Cancel
  doesn't ask.
- Save curve asks first, and says what would be left out, in just three cases. A field under "Start from a
  shape" has changed since the points were filled in, the form that isn't on show has changed, or saving
  points would remove the relay's element. "Keep editing" keeps everything typed, and "Save anyway" saves
  the curve on show.
- A field has changed if its text differs, even if that can't be read.
- The time dial under "Start from a shape" takes a decimal comma, and a relay's doesn't.
- If the device is removed, renamed or given another curve meanwhile, the dialog refuses to save, says why
  and keeps what was typed to be copied. It goes on refusing even if the device comes back.

### Saving and files

It's proved that if the open study is found to have work in it, New and Open only replace it after a
yes.\* Whenever a study is made or loaded, it's checked that a delay is one of its steps, points never
rise, only a breaker is a relay, an element's current is above its pickup, a section has no fault twice,
and the network is a tree with no device in it twice.

Only tested:

- The browser keeps one study, which has work in it unless it's blank, or the untouched example or town.
  A reload loses a field that's still being typed.
- If the saved study can't be read, a warning offers its exact text to download, until an edit or another
  study replaces it. That asks no question.
- Files from before there were relays open. A file with an unknown field, a field twice or a null is
  refused, and the open study stays. An unknown field is named, though a misspelled `type` is reported as
  a missing one.
- The settings sheet has a row for each device, in outline order, in amperes and seconds. What doesn't
  apply is empty, such as a fuse's delay and lock. A name such as "=A1" or "3-4", which a spreadsheet
  would run or convert, has a ' put before it.

### Keys, taps and layout

These are only tested, and only in Chromium.

- In a field of the study, one Ctrl+Z takes back all that's typed and not entered, which includes text that
  was refused. Ctrl+Shift+Z or Ctrl+Y puts it back, until the field is left or the study is undone.
  Otherwise Ctrl+Z is Undo, and Ctrl+Shift+Z is Redo.
- In Search or a dialog, those keys never change the study. Each field there has its own steps, one for
  each run of typing or deleting.
- The second half of a double click or tap presses no Apply, and removes no branch or fault. A second tap
  is one within 0.6 s and 40 pixels of where a finger last lifted.
- When a row that has the focus goes, Proposed delays takes the focus, so a second Enter applies nothing.
  To a screen reader, a row's button is "Apply" and the breaker's name.
- At 390 pixels wide, all of a row fits its panel. At 1,366 by 800, the diagram shows all of the town.
- When the diagram wouldn't fit across, each device takes a row, indented under its parent. It shows a
  dozen rows, or more in a tall window, before it scrolls. A very wide font or a very deep feeder can still
  make it scroll across.
- On the chart, a relay's line starts a tenth above its pickup, or at a fault or element that's nearer.
- A number stays on the same line as its unit.

\* These proofs rest on Stet's experimental model of a page.

## Known limits

- Where some flag can't be cleared, the proposal may not leave the fewest. Going row by row may then end
  with other delays or more flags than the whole list promised, or give a breaker a second row.
- A pair below pickup counts as checked, so a breaker can be shortened with no warning above a device that
  it was never timed against.
- A breaker can be slowed past a device above it whose curve doesn't reach the fault. Its row warns of
  that, but once it's applied, Proposed delays no longer does.
- The form says that a section's least and greatest currents check it, but the wrong device can still trip
  between them, as where an element starts to act.
- The summary can say "No allowed delays clear every flag" when shortening a held breaker would. It can
  say "faults could be cleared sooner" when an element acts, and no time would change.
- A move's notice counts flags, and not the faults that it puts at risk.
- New steps move the delay with no notice. Nor is there one when a breaker becomes a fuse, so Down and
  then Up on Type loses its relay settings, steps and delay. Undo brings them back.
- Escape or a reload drops a change to only the "Start from a shape" fields without asking.
- Filled-in points can round an exact half millisecond down. A very inverse relay at 75 A with a dial of
  0.185 races at 112 A in 5.063 s, but its point there is 5.062 s.
- The steps "0.1,0,5" are read as 0, 0.1 and 5 s.
- A name such as "Mar 1" gets no ' on the settings sheet, so a spreadsheet may take it for a date.
- A margin of 0, or −1 customers, is told only "This isn't valid.", and not the range.
- At 1,366 pixels wide, the outline cuts names short from about nine deep, and can show none from 13.

## The code

It's in site/src. rules/ has plain functions and most of the claims, state/ has what the page remembers,
and views/ and drawing/ have what it shows. Tests are beside what they test. A new text field that edits
the study has to be a `StudyInput` (state/typing.stet), so that Ctrl+Z can take back its typing.

Of Stet's parts, it uses the look, tree_view with its movable, data_table, undo, uploads, icons, dialog,
menus, tabs, toasts, tooltips and shortcuts. There's no part for charts. It leaves out three that might fit:

- combobox's MultiSelect ends an entry at a comma, so it would take "1,100" as two fault currents.
- extra/panes doesn't suit a page that scrolls as a whole, and becomes one column on a phone.
- extra/zoomable is for a picture, and the diagram is text and buttons that rearrange to fit.
