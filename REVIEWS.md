# Reviews

## 2027-01-09, at 6e5c9a9

### What was tried

All of it was on the released page, in Chromium.

- **2,105 random circuits on drawers of up to five kinds,** against a separate model in exact
  fractions that tries every divider. The ranked rows, their errors, the starred row, the note for a
  refused star and the firmware's line all agreed.
- **About 2,800 timed circuits on E24, E96 and E192 drawers** of up to 192 kinds. None took over 3 s.
  Drawers of measured values did, which is the bug below.
- **Odd lists and counts,** the far ends of the fields, double clicks, sorting with a star, a divider
  of one's own while its resistors are removed, two tabs, full and damaged storage, and a phone.

### One bug

**A drawer of individually measured resistors freezes the page for over a minute, on an edit or a
reload.**

- **Input.** On a first visit, press "Empty the drawer", and leave the circuit as it is. Add a bag of
  200 measured 100 kΩ resistors, `99.00k 0.1% x1, 99.01k 0.1% x1, …, 100.99k 0.1% x1`. This prints the
  list: `python3 -c "print(', '.join(f'{99+i/100:.2f}k 0.1% x1' for i in range(200)))"`
- **The right answer** comes within a few seconds. The drawer takes 200 kinds, and README.md says that
  with a full one "an edit takes up to about a second, and odd values can take a few".
- **What it did.** The tab froze for 86 s on Add, for 82 s on changing Capacity to 1300, and for 76 s
  on a reload. The drawer is saved, so the next visit freezes too, before it can be emptied. The first
  150 of those values took 32 s, and the first 100 took 6 s. All 200 at 1% took 2 s, but 10 s with a
  Safe maximum of 3.6.

### For the owner to decide

These aren't counted as bugs, and all but the last are in README.md or the page's small print. Each
was tried, and could hurt a user.

1. **Should a refused star keep its row?** The ticket says that it stays in Suggestions through edits,
   and SPEC.md that no suggestion uses more than the drawer holds. Star the first screen's best and
   take one 100 kΩ away, and its row gives way to a note.
2. **Should an emptied drawer be recoverable for longer?** "Empty the drawer" doesn't ask, and after
   ten seconds or a reload, a drawer that was typed in by hand is gone for good.
3. **Should a useless divider be "Accepted"?** With the example drawer and a Resistance of 1k, the
   best is accepted at ±55%.
4. **Should "Worst error" cover the whole battery?** It's for a full one. With a Leakage of 1, the
   first divider says ±2.3%, but at 3.000 V it can read 2.918 V, which is 2.7% low.
5. **Should the voltage rating count leakage?** Take `1M x1, 47k x1`, 13S, Drain limit 100, Leakage 10
   and Voltage rating 52.3. It's accepted, and R1 says "52.2 V max", but can see 52.6 V.
6. **Should heat count tolerance?** `100 10% x2` at 7.07 V is accepted at 125 mW, which is the limit,
   but two 90 Ω parts take 139 mW each.
7. **Should `2 x 470` be refused?** It adds 470 resistors of 2 Ω, which only the toast points out.
8. **Should tabs know each other's Undos?** Add `47k x5` in one, remove it in another, and undo in that
   order. The five are back, though their addition was undone, and can be suggested.
9. **Should losing the star have an Undo?** A double click on Unstar at "Starred suggestion" takes the
   star off and then stars the best, so the old divider has to be put together from memory.
