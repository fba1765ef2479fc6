# Reviews

## 2027-01-09, at b9d8d87

There are two bugs, both in pasting, and one blemish in rounding. I found none in the target, the costs, the margin or Copy.

**Tried,** on the released page in Chromium:

- 400 random sheets, in both units and at each How sure, against a separate model. It agreed on every target, cost, worst head, forecast and note.
- About 50 pastes, odd text in the fields, and the largest and smallest figures that are allowed.
- The note after the slider, edits, Undo, a second tab and Back. Copy with the permission really denied, and with no clipboard API.
- Full storage, a saved sheet cut short, a phone's width, and the print styles.
- Large machines at 95%. A keystroke takes 0.05 s with 24 heads, and over 2 s with 72 heads on 2,000 steps and no setting.

### Bugs

Each starts from the example.

**1. Weights under "Head number 4" become head 3's, with no warning.**

- *Input:* paste the example's weights without head 2's, a column for each head, under "Head number 1", "Head number 3", "Head number 4", "Head number 5" and "Head number 6".
- *Right:* a refusal, as "Head no. 4" and "Head #4" get, or else heads 1, 3, 4, 5 and 6. README.md says that a paste is refused if it seems to number the heads otherwise.
- *Seen:* it's accepted as heads 1 to 5. The page says that adjusting head 3 saves $65,697 a year, and the operator's note says "Head 3 runs lightest, at about 429.40 g." Both are head 4, so a mechanic would work on a good head. "Head Nr. 4", "Head (4)" and "Head – 4" do the same. So do all six columns in reverse order.

**2. Heads' numbers are counted as cans.**

- *Input:* paste the example's weights, a row for each head, with "Head" and the number in separate cells: `Head⇥1⇥435.0⇥438.5…`, `Head⇥2⇥433.5…` and so on, where ⇥ is a tab. Or use no heading, and spaces or semicolons: `1 435.0 438.5…`, `2 433.5 433.4…`.
- *Right:* a refusal, or else eight cans a head and 434.0 g. README.md says that a paste is refused when bare numbers would be counted as cans.
- *Seen:* it's accepted with nine cans a head, which include cans of 1 g to 6 g. The page says "The cans aren't heavy enough even at the dial's highest step, 445.0 g." Each number is at least marked "Far from the rest, but still counted". Columns with "Nozzle" above 1 to 6 do the same.

**3. A half is rounded up at one setting and down at the next.** It's only 0.01 g.

- *Input:* a step of 0.1, and head 2 as "431.0 431.5 432.0 432.5 433.0 431.4 432.2 431.8", which averages 431.925 g. I had just one other head, "435 436 437 438 439", and no very light or overfull limit. Open the note, and try 437.0, 437.1 and 437.2.
- *Right:* 431.93, 432.03 and 432.13 g. The note rounds as the table of heads does, which shows 431.93 g.
- *Seen:* 431.93, 432.02 and 432.13 g.

### For the owner to decide

README.md allows each of these, but they could hurt.

1. **Should a copied note say that its setting breaks a limit?** The warning stays on the page. With a label of 440 g and a dial that ends at 437, there was no target and 98.56% of cans were light. The note still said "Set the dial to 437.0 g.", without the slider being touched.
2. **Should a head with next to no scatter get a warning?** Head 4 as "432 432 432 432 432.1" gives 430.5 g, where its real weights make 7.79% of the cans light. Choosing 95% only raises that to 432.0 g.
3. **Should the paste dialog warn about a row of averages?** Unlabeled, it's counted as cans. Four cans a head and their average pass for five, and got a final setting of 430.0 g.
4. **Should a heading such as "D 415.0 g" be refused, as "D 415.0" is?** Put before head 4's row, with A to F on the others, its can vanishes without a word, and the page advises 434.0 g. With that can counted, there's no setting.
5. **Should quotes round two rows that have no tabs be refused?** They make one head of 16 cans, and the heads after it move down by one. The page then names head 3 for head 4.
6. **Should the page say when a saved sheet can't be read?** It shows the example with no notice.

These are as you've already decided, and still hold: 427 typed for 437 advises 424.0 g, where 61% of cans are light. "Nozzle 4" can become head 3, and a column of can numbers shifts every head by one. Either now reaches the operator's note too. A step of 7 g names head 6, a saving can show beside $0 given away, and New sheet followed by a reload loses the old sheet.
