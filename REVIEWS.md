# Reviews

## 2027-01-08, at fd50a4e

I drove the served page in Chromium, with mouse, keys and emulated touch, from 390 to 1,920 pixels wide.

- Totals, race times and who has power matched a separate model on 120 random studies (454 races),
  with currents at a pickup and at 30 times that, elements, locks and shared names. So did one row's
  Apply in each of the 54 that had a row.
- On 40,000 more, run through the rules alone, nothing panicked, and applying the whole list never left
  another change to apply. I also applied each of them row by row, from the top and from the bottom.
- I tried drags, Undo and Redo, two tabs, full storage, a damaged saved study, files that were cut
  short or had odd ids, odd numbers in the fields, and odd names on the settings sheet.
- Applying a row took about 2 s with 1,000 devices, and 3 s with 100 in series (333,300 pairs).

### Bug: on a phone, a double tap on the top row's Apply can apply the whole list

- **Input.** On a touch screen of 390 by 800, choose New, Town study, and scroll to the foot of the
  page. Tap Quarry recloser's Apply twice on the same spot, with the taps starting 0.47 s apart and
  each held for 0.09 s. Chromium counts that as a double click: the second click's `detail` is 2.
- **Right answer.** Quarry recloser goes to 0.05 s, four rows are left, and one Undo gives the untouched
  town. README.md and the ticket both say that a double click applies one row.
- **What it did.** All five breakers changed, since the second tap pressed "Apply 4 changes". One Undo
  left Quarry recloser at 0.05 s. The example's top row, Ridge Road, does the same.
- **How often.** In the town, 4 of 5 tries. With the processor slowed six times, as for a cheap phone,
  4 of 5 at 0.3 s apart and 5 of 5 at 0.4 s. Taps 0.2 s apart applied one row, as did mouse clicks
  up to 0.7 s apart. I sent the taps by DevTools' `Input.dispatchTouchEvent`, and had no real phone.

### For the owner to decide

Items 1 to 5 are gaps that README.md names or its rules allow. Unless said otherwise, each device feeds
the next, and is an unlocked very inverse relay with a dial of 0.1, a delay of 0 and steps from 0 to 1 s
by 0.1. The current in brackets is its pickup.

1. **Should a row warn when, alone, it makes the wrong breaker trip?** Main (600 A), Feeder (200 A,
   fault of 3,600 A), Spur (150 A, fault of 3,000 A). Feeder wins its own fault. Apply the top row,
   Feeder 0.00 → 0.30 s, and "Main trips before Feeder", cutting off Main's customers needlessly. The
   row gives no hint beforehand, and breakers are reset one site visit at a time.
2. **Should going row by row reach what the whole list promised?** A (800 A, at 0.30 s, steps up to
   0.5 s), B (400 A, at 0.50 s, faults of 2,500 and 4,000 A), C (250 A, locked at 0.30 s, fault of
   4,000 A), all standard inverse. The list takes the flags "from 5 to 3". Apply A's row, and B's row
   vanishes with 4 still flagged. Only Undo brings it back.
3. **May a row go back and forth for ever?** A (400 A, at 0.70 s), B (400 A, at 0.80 s, faults of 1,000
   and 2,500 A), C (200 A, standard inverse, at 0.50 s), D (200 A, locked). C and D each have faults of
   300 and 1,000 A. A's row says 0.70 → 1.00 s. Apply it, and it says 1.00 → 0.70 s, and so on. The
   whole list leaves 5 flags from the first state, and 1 from the second.
4. **Should a pair that's below pickup count as "fully checked"?** Main (600 A, at 0.50 s) feeds both
   East (200 A, fault of 3,600 A) and West (200 A, locked at 0.40 s, fault of 500 A). Main is shortened
   to 0.20 s with no warning, though it was never timed against West. Enter 3,600 A on West too, and
   "Main trips before West", which it wouldn't have at 0.50 s. With no fault on West, Main is held.
5. **Should a breaker be slowed under a device that can't be checked?** Main (100 A, locked at 0.30 s),
   Feeder (200 A), Spur (150 A, locked at 0.20 s, fault of 3,600 A, which is beyond Main's curve).
   Feeder is slowed to 0.50 s, and then opens at 0.58 s. Main already opens at 0.35 s at 3,000 A. The
   row does say "Not fully checked against Main", but once it's applied the panel says only that
   nothing is flagged or can be shorter. The totals keep 2 unchecked.
6. **Two small ones.** The steps "0.1,0,5" are read as 0, 0.1 and 5 s, though "0,5" is refused. A device
   named "Mar 1" gets no ' on the settings sheet, and a spreadsheet may take it for a date. I didn't
   open the sheet in one.

## 2027-01-08, second review, at ed1a55b

I drove the released page in Chromium, and looked where the first review didn't. The code is the same,
so that review's bug and questions still stand.

- On 4,000 random studies, I checked the proposal's summary, reasons and obstacles against a separate
  model that tries every allowed delay. The reasons and obstacles held. Item 2 below is what didn't.
- About 550 random edits by mouse and keys changed no locked setting, and Undo and Redo went all the way
  back and forth.
- I tried the table's search and sorting, the Undo keys, pasted curves, a German browser, blocked storage,
  a tab that was frozen or reached by Back, a touch drag, taps that leave a half-typed field, and 20 odd
  names on the settings sheet.
- Pasting and saving a curve took under 2 s with 300 points, and 10 s with 2,000.

### Bug: Ctrl+Z in one field takes back an entry in another, and that's saved

- **Input.** In the example, type a new title and press Enter. Click "+ Breaker", which puts the focus
  in Name, and press Ctrl+Z. Then click the Race tab.
- **Right answer.** The new breaker goes, or nothing happens. The title stays, since it wasn't the last
  edit and isn't the field that has the focus.
- **What it did.** The breaker stayed, and the title went back to "Alder Bay substation". It was still
  so after a reload.
- **It changes figures too.** On Hill feeder, enter 900 customers, and then a fault of 4000, each with
  Enter. Press Ctrl+Z twice, since the first press leaves the fault there, and click Race. The fault
  stays, and the customers are saved as 420 again, in 3 of 3 tries. There's no notice, though the focus
  does jump to that field. The Undo button brings back 900. With the focus outside a text field, Ctrl+Z
  is right.

### Bug: searching All margins for a time as it's shown misses rows

- **Input.** In the example, open All margins and search for "−0.114 s", as its top row shows it.
- **Right answer.** That row, which is the study's worst pair. "−0.114" finds it, and "1,100 A" finds
  all six rows of its fault.
- **What it did.** "No results". Other times give part of the answer, with no sign that it's only part.
  "0.15 s" finds 11 of the 17 rows that show it, and leaves out both that are out of order. "0.30 s"
  finds 7 of 18.

### For the owner to decide

Devices are as in the first review, unless said otherwise.

1. **Should the form promise that two currents check a section?** It says "Add the least and the
   greatest, so that this section is checked." Main (600 A, at 0.30 s, element of 0.45 s from 1,500 A),
   Feeder (200 A, dial of 0.3, faults of 1,000 and 6,000 A). Both pairs are clear. Add 1,600 A, and "Main
   trips before Feeder", 0.45 s against 0.579 s. README.md says that no other current is checked, but
   the hint tells a trainee that two are enough.
2. **Two summaries can be untrue.**
   - Main (600 A, locked at 0.30 s), Feeder (200 A, at 0.50 s, fault of 3,600 A), Spur (150 A, no fault).
     It says "No allowed delays clear every flag", yet Feeder's allowed step of 0.10 s clears the only
     one. The panel does say that Feeder is held, but not that this is what keeps the flag.
   - Main (600 A, at 0.50 s, element of 0.40 s from 3,000 A), Feeder (200 A, fault of 3,600 A). It says
     "faults could be cleared sooner", and shortens Main to 0.20 s. Neither time in the race changes.
3. **Should a move's notice count faults at risk?** The supply feeds Low (300 A, at 0.30 s) and High
   (600 A). Move Feeder (200 A, fault of 500 A) from Low to High. The fault loses its backup, and the
   notice says "Rechecked: 0 flagged." The totals do show 1 at risk.
4. **Should Save curve drop what was typed without a word?** On Orchard Lane, type a rating of 40 and
   press Save curve without "Fill in points". The dialog closes and nothing changes. On a relay of 600 A
   with an element, type a pickup of 900, choose Points and save. It gets the points for 600 A, and
   loses its element.
5. **Should it say when one field changes another setting?** Give Hill feeder the steps "0, 1, 2", and
   its delay goes from 0.40 to 0.00 s, and the flags from 3 to 8. README.md doesn't give that rule. On a
   relay's Type, Down and then Up leave a breaker with points, no element, new steps and a delay of 0.
6. **Two small ones.** A margin of 0, −1 customers, or a pickup of 30000 under "Start from a shape" gets
   only "This isn't valid.", and not the range that's written for it in the source. In a feeder 14 deep,
   the outline at 1,366 pixels cuts names short from the ninth device on, and the 13th has none.
