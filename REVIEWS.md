# Reviews

## 2027-01-08, at fd50a4e

I drove the served page in Chromium, with mouse, keys and emulated touch, from 390 to 1,920 pixels wide.

- Totals, race times and who has power matched a separate model on 120 random studies (454 races),
  with currents at a pickup and at 30 times that, elements, locks and shared names. So did one row's
  Apply in each of the 54 that had a row.
- On 40,000 more, run through the rules alone, nothing panicked, and applying the whole list never left
  another change to apply. I also applied each of them row by row, from the top and from the bottom.
- I tried drags, Undo and Redo, two tabs, full storage, a damaged saved study, files that were cut
  short or had odd ids, odd numbers in the fields, and odd names on the settings sheet.
- Applying a row took about 2 s with 1,000 devices, and 3 s with 100 in series (333,300 pairs).

### Bug: on a phone, a double tap on the top row's Apply can apply the whole list

- **Input.** On a touch screen of 390 by 800, choose New, Town study, and scroll to the foot of the
  page. Tap Quarry recloser's Apply twice on the same spot, with the taps starting 0.47 s apart and
  each held for 0.09 s. Chromium counts that as a double click: the second click's `detail` is 2.
- **Right answer.** Quarry recloser goes to 0.05 s, four rows are left, and one Undo gives the untouched
  town. README.md and the ticket both say that a double click applies one row.
- **What it did.** All five breakers changed, since the second tap pressed "Apply 4 changes". One Undo
  left Quarry recloser at 0.05 s. The example's top row, Ridge Road, does the same.
- **How often.** In the town, 4 of 5 tries. With the processor slowed six times, as for a cheap phone,
  4 of 5 at 0.3 s apart and 5 of 5 at 0.4 s. Taps 0.2 s apart applied one row, as did mouse clicks
  up to 0.7 s apart. I sent the taps by DevTools' `Input.dispatchTouchEvent`, and had no real phone.

### For the owner to decide

Items 1 to 5 are gaps that README.md names or its rules allow. Unless said otherwise, each device feeds
the next, and is an unlocked very inverse relay with a dial of 0.1, a delay of 0 and steps from 0 to 1 s
by 0.1. The current in brackets is its pickup.

1. **Should a row warn when, alone, it makes the wrong breaker trip?** Main (600 A), Feeder (200 A,
   fault of 3,600 A), Spur (150 A, fault of 3,000 A). Feeder wins its own fault. Apply the top row,
   Feeder 0.00 → 0.30 s, and "Main trips before Feeder", cutting off Main's customers needlessly. The
   row gives no hint beforehand, and breakers are reset one site visit at a time.
2. **Should going row by row reach what the whole list promised?** A (800 A, at 0.30 s, steps up to
   0.5 s), B (400 A, at 0.50 s, faults of 2,500 and 4,000 A), C (250 A, locked at 0.30 s, fault of
   4,000 A), all standard inverse. The list takes the flags "from 5 to 3". Apply A's row, and B's row
   vanishes with 4 still flagged. Only Undo brings it back.
3. **May a row go back and forth for ever?** A (400 A, at 0.70 s), B (400 A, at 0.80 s, faults of 1,000
   and 2,500 A), C (200 A, standard inverse, at 0.50 s), D (200 A, locked). C and D each have faults of
   300 and 1,000 A. A's row says 0.70 → 1.00 s. Apply it, and it says 1.00 → 0.70 s, and so on. The
   whole list leaves 5 flags from the first state, and 1 from the second.
4. **Should a pair that's below pickup count as "fully checked"?** Main (600 A, at 0.50 s) feeds both
   East (200 A, fault of 3,600 A) and West (200 A, locked at 0.40 s, fault of 500 A). Main is shortened
   to 0.20 s with no warning, though it was never timed against West. Enter 3,600 A on West too, and
   "Main trips before West", which it wouldn't have at 0.50 s. With no fault on West, Main is held.
5. **Should a breaker be slowed under a device that can't be checked?** Main (100 A, locked at 0.30 s),
   Feeder (200 A), Spur (150 A, locked at 0.20 s, fault of 3,600 A, which is beyond Main's curve).
   Feeder is slowed to 0.50 s, and then opens at 0.58 s. Main already opens at 0.35 s at 3,000 A. The
   row does say "Not fully checked against Main", but once it's applied the panel says only that
   nothing is flagged or can be shorter. The totals keep 2 unchecked.
6. **Two small ones.** The steps "0.1,0,5" are read as 0, 0.1 and 5 s, though "0,5" is refused. A device
   named "Mar 1" gets no ' on the settings sheet, and a spreadsheet may take it for a date. I didn't
   open the sheet in one.
