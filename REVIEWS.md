# Reviews

The three bugs below have since been fixed, and the page now says what a blank Full scale means. The
owner has settled the other questions, and the page stays as it is on each.

## 2027-01-09, at 6e5c9a9

### What was tried

All of it was on the released page, in Chromium.

- **2,105 random circuits on drawers of up to five kinds,** against a separate model in exact
  fractions that tries every divider. The ranked rows, their errors, the starred row, the note for a
  refused star and the firmware's line all agreed.
- **About 2,800 timed circuits on E24, E96 and E192 drawers** of up to 192 kinds. None took over 3 s.
  Drawers of measured values did, which is the bug below.
- **Odd lists and counts,** the far ends of the fields, double clicks, sorting with a star, a divider
  of one's own while its resistors are removed, two tabs, full and damaged storage, and a phone.

### One bug

**A drawer of individually measured resistors freezes the page for over a minute, on an edit or a
reload.**

- **Input.** On a first visit, press "Empty the drawer", and leave the circuit as it is. Add a bag of
  200 measured 100 kΩ resistors, `99.00k 0.1% x1, 99.01k 0.1% x1, …, 100.99k 0.1% x1`. This prints the
  list: `python3 -c "print(', '.join(f'{99+i/100:.2f}k 0.1% x1' for i in range(200)))"`
- **The right answer** comes within a few seconds. The drawer takes 200 kinds, and README.md says that
  with a full one "an edit takes up to about a second, and odd values can take a few".
- **What it did.** The tab froze for 86 s on Add, for 82 s on changing Capacity to 1300, and for 76 s
  on a reload. The drawer is saved, so the next visit freezes too, before it can be emptied. The first
  150 of those values took 32 s, and the first 100 took 6 s. All 200 at 1% took 2 s, but 10 s with a
  Safe maximum of 3.6.

### For the owner to decide

These aren't counted as bugs, and all but the last are in README.md or the page's small print. Each
was tried, and could hurt a user.

1. **Should a refused star keep its row?** The ticket says that it stays in Suggestions through edits,
   and SPEC.md that no suggestion uses more than the drawer holds. Star the first screen's best and
   take one 100 kΩ away, and its row gives way to a note.
2. **Should an emptied drawer be recoverable for longer?** "Empty the drawer" doesn't ask, and after
   ten seconds or a reload, a drawer that was typed in by hand is gone for good.
3. **Should a useless divider be "Accepted"?** With the example drawer and a Resistance of 1k, the
   best is accepted at ±55%.
4. **Should "Worst error" cover the whole battery?** It's for a full one. With a Leakage of 1, the
   first divider says ±2.3%, but at 3.000 V it can read 2.918 V, which is 2.7% low.
5. **Should the voltage rating count leakage?** Take `1M x1, 47k x1`, 13S, Drain limit 100, Leakage 10
   and Voltage rating 52.3. It's accepted, and R1 says "52.2 V max", but can see 52.6 V.
6. **Should heat count tolerance?** `100 10% x2` at 7.07 V is accepted at 125 mW, which is the limit,
   but two 90 Ω parts take 139 mW each.
7. **Should `2 x 470` be refused?** It adds 470 resistors of 2 Ω, which only the toast points out.
8. **Should tabs know each other's Undos?** Add `47k x5` in one, remove it in another, and undo in that
   order. The five are back, though their addition was undone, and can be suggested.
9. **Should losing the star have an Undo?** A double click on Unstar at "Starred suggestion" takes the
   star off and then stars the best, so the old divider has to be put together from memory.

## 2027-01-09, a second look, at 5f4e8b5

The code hasn't changed since the review above, so its bug and its questions still stand.

### What was tried

All of it was on the released page, in Chromium. No figure or verdict was wrong.

- **4,511 dividers made by "Try your own",** most of them refused, against a separate model that tries
  every corner of every tolerance. The verdict and its reasons, the drain, each resistor's heat and
  voltage, the resolution, the steps, the slider's readings and the edges of both plots all agreed. So
  did the advice and its "Allow" figure, checked on 1,503 of those circuits.
- **89 drawers of about 70 to 200 kinds, in mixed tolerances,** against a search of every divider. The
  errors on the three parts buttons agreed.
- **Over 2,500 timed edits on standard values in mixed tolerances,** most of them from a search that
  climbed toward the slowest. That found the first bug.
- **Real keys and clicks:** a count that's typed but not finished, pasted lists, typing while the page
  is busy, Back after another tab's edits, nine Undos on offer, blocked and cleared storage, and a
  German locale. Also widths from 320 to 1400, dark mode, forced colors and the print styles.

### Two bugs

**1. Standard E96 values in two tolerances can freeze the page at every keystroke, so that typing one
number takes from 45 s to three minutes.** The freeze above took measured values that were nearly
equal. These are spread over whole decades, so try a fix on both.

- **Input.** On a first visit, press "Empty the drawer". Set Full scale 1.1, Resistance 10k, Highest
  resistance 10k and Drain limit 1000. Add 1 kΩ to 9.76 kΩ at 1%, and 1 MΩ to 9.76 MΩ at 0.5%:
  `python3 -c "print(', '.join(f'{round(100*10**(i/96))/100}{u}' for u in ('k 1%','M 0.5%') for i in range(96)))"`
- **The right answer** comes in about a second, as README.md says of a full drawer. With the megohms at
  1% or at 0.1%, Add takes 0.4 s, and gives the same best divider.
- **What it did.** Add took 12 s, one more of a resistor 11 s, and a reload 7 s. Typing 2500 into
  Capacity, which changes no suggestion, took 45 s.
- **The worst that was found** has values that are seldom sold at those tolerances. From a first visit
  and an emptied drawer, set Full 3.65, Safe maximum 3.6, Resistance 10k, Highest resistance 10k,
  Reference error 2 and Drain limit 1000. Add this list:
  `python3 -c "print(', '.join(f'{round(100*10**(i%96/96))*10**(i//96)*100} {5 if i<96 else 2}%' for i in range(200)))"`
  Add took 50 s, typing 2500 into Capacity 179 s, and a reload 27 s.

Such cases are rare, and most of the timed edits took under two seconds.

**2. A divider that was unstarred in another tab comes back on show in place of the best.** This one is
small, since the heading does say which suggestion it is.

- **Input.** On a first visit, press Star, set Drain limit 100, and press the ninth row. In a second
  tab, press that row and Unstar. The first tab goes back to the best. There, add `56k x1`, and set
  Drain limit 20.
- **The right answer** is the best, 330 kΩ ∥ 56 kΩ over 150 kΩ + 22 kΩ, with 1.02992 in the firmware's
  line. README.md says that losing the star while it has no rank goes back to the best, and that's
  what is shown if Unstar is pressed in the first tab.
- **What it did.** It showed the old divider again, as "Suggestion 3", with 1.03987. Moving the star in
  the second tab does the same.

### For the owner to decide

These aren't counted as bugs. Each was tried, and could hurt a user.

1. **Should a blank Full scale follow Safe maximum without a warning?** Enter the 3.6 V that a 3.3 V
   chip survives, and leave Full scale blank. The best is accepted at ±0.66%, but on a 3.3 V ADC its
   firmware's line reads 9% high, and a full battery's 3.55 V is off the scale. Only the field's gray
   placeholder and its tooltip say what a blank means.
2. **Should a click act on what was on show before a typed count took effect?** Type 1 as the count of
   100 kΩ, and click Star without pressing Enter. The click finishes the count, and stars the new best,
   47 kΩ + 1 kΩ over 150 kΩ + 22 kΩ. Clicking row 3 likewise brings up another divider than it listed.
3. **Should "Try your own" be there when nothing fits?** With a Drain limit of 0.5 and no star, there's
   no such button, so she can't check the divider that she has in mind until she loosens a limit.
4. **Should `10k, 25` and `4, 700` be refused?** Each adds two kinds, so a count or a thousands
   separator becomes a resistor that isn't there. Only the toast shows it, and only for a list of up to
   four values. `4,700` is refused, but with advice to put a space after the comma.
