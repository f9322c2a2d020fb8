# Which Breaker Trips First

A feeder outline for protection trainees. It checks whether the device nearest a fault acts before
those upstream, and shows who loses power. It's a web page with no server, written in Stet, whose
pages are experimental.

    stet run --watch    # serves the page
    stet test           # needs Node 22.15 or later, and Chromium
    stet prove

## Using it

- **Pick a fault** on the diagram. The devices above it race, and the lights go out behind the
  winner. The Race tab has the winner, its backup, the customers cut off and the curves.
- **Click a device** to enter its curve, customers, fault currents, delay, allowed steps and lock. A
  curve can be typed, pasted from a spreadsheet or filled in from an IEC shape.
- **Drag a branch** in the outline to another feeder, or use Alt, Shift and an arrow, or "Fed from".
  The margins and the proposal are worked out again.
- **Proposed delays** gives each change with its reason. Nothing changes until you apply them.
- **All margins** lists every pair, and sets the margins that they need.

The study is saved in the browser, can be downloaded and opened as a file, and has Undo.

## The rules

These are proved, in site/src/rules, for calls that return. They take each device's time at a
current as given. Working that time out, and choosing which of the two margins applies, is only
tested.

- Every two devices above a fault are checked at each entered current, and not only neighbors
  (margins.stet).
- A pair is unchecked exactly when the current is beyond either end of either curve. Any other pair
  is flagged exactly when its gap is less than the margin (margins.stet).
- A race has every device above the fault that can be timed, fastest first. If a fault's pairs are
  all clear, no device beats the nearest (race.stet).
- A proposal changes nothing but the delays of unlocked breakers, and only to their allowed steps
  (proposal.stet).
- A proposal never flags a pair that was clear, and never shrinks the gap of one that was flagged
  (proposal.stet).
- If any allowed delays would clear every flag, the proposal does, and none of its delays could be
  shorter (proposal.stet).

These are checked whenever a value is made or loaded: a delay is one of its steps, a curve never
rises, and the network is a tree with no device in it twice.

The rest is only tested. That includes counting customers, moving branches, reading what's typed,
the reasons and totals, saving, Undo, and all that the page draws.

## Choices where the brief is silent

- A device's time is its curve plus its delay. A curve is straight between points on log-log paper,
  and is read to the nearest millisecond. A fuse has one curve and no delay.
- The margin starts at 0.30 s after a breaker and 0.15 s after a fuse. Exactly that is enough.
- In a tie both devices open, so the pair is out of order and the upper one sets the outage.
- The backup is the next device to act if the winner fails, even if it's below the winner.
- A current below a curve's first point is unchecked too, and isn't taken to mean "never trips".
- Where no step is long enough, a breaker gets as near as it can without crowding one above it.
- A proposal can't allow for an unchecked pair, or for a section with no fault entered, and may
  shorten a delay above one. The change then says which devices it wasn't fully checked against.
- A lock also stops the device's delay, steps, type and curve from being edited by hand.
- A moved branch keeps its fault currents, since the page knows no impedances. It says so.

It leaves out curve tolerances, reclosing, transformers and local generation, so don't set real
equipment by it alone.

## Stet's parts

It uses the look, tree_view with its movable, data_table, undo, uploads, icons, dialog, menus, tabs,
toasts, tooltips and shortcuts. There's no part for charts. It leaves these:

- combobox's MultiSelect, for fault currents, since it ends an entry at a comma and would take
  "1,100" as two faults.
- extra/panes, since the page scrolls as a whole and becomes one column on a phone.
- extra/zoomable, since the diagram is text and buttons that rearrange to fit, and not a picture.
