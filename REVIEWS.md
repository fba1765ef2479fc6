# Reviews

## 2027-01-09, at b9d8d87

There are two bugs, both in pasting, and one blemish in rounding. I found none in the target, the costs, the margin or Copy.

**Tried,** on the released page in Chromium:

- 400 random sheets, in both units and at each How sure, against a separate model. It agreed on every target, cost, worst head, forecast and note.
- About 50 pastes, odd text in the fields, and the largest and smallest figures that are allowed.
- The note after the slider, edits, Undo, a second tab and Back. Copy with the permission really denied, and with no clipboard API.
- Full storage, a saved sheet cut short, a phone's width, and the print styles.
- Large machines at 95%. A keystroke takes 0.05 s with 24 heads, and over 2 s with 72 heads on 2,000 steps and no setting.

### Bugs

Each starts from the example.

**1. Weights under "Head number 4" become head 3's, with no warning.**

- *Input:* paste the example's weights without head 2's, a column for each head, under "Head number 1", "Head number 3", "Head number 4", "Head number 5" and "Head number 6".
- *Right:* a refusal, as "Head no. 4" and "Head #4" get, or else heads 1, 3, 4, 5 and 6. README.md says that a paste is refused if it seems to number the heads otherwise.
- *Seen:* it's accepted as heads 1 to 5. The page says that adjusting head 3 saves $65,697 a year, and the operator's note says "Head 3 runs lightest, at about 429.40 g." Both are head 4, so a mechanic would work on a good head. "Head Nr. 4", "Head (4)" and "Head – 4" do the same. So do all six columns in reverse order.

**2. Heads' numbers are counted as cans.**

- *Input:* paste the example's weights, a row for each head, with "Head" and the number in separate cells: `Head⇥1⇥435.0⇥438.5…`, `Head⇥2⇥433.5…` and so on, where ⇥ is a tab. Or use no heading, and spaces or semicolons: `1 435.0 438.5…`, `2 433.5 433.4…`.
- *Right:* a refusal, or else eight cans a head and 434.0 g. README.md says that a paste is refused when bare numbers would be counted as cans.
- *Seen:* it's accepted with nine cans a head, which include cans of 1 g to 6 g. The page says "The cans aren't heavy enough even at the dial's highest step, 445.0 g." Each number is at least marked "Far from the rest, but still counted". Columns with "Nozzle" above 1 to 6 do the same.

**3. A half is rounded up at one setting and down at the next.** It's only 0.01 g.

- *Input:* a step of 0.1, and head 2 as "431.0 431.5 432.0 432.5 433.0 431.4 432.2 431.8", which averages 431.925 g. I had just one other head, "435 436 437 438 439", and no very light or overfull limit. Open the note, and try 437.0, 437.1 and 437.2.
- *Right:* 431.93, 432.03 and 432.13 g. The note rounds as the table of heads does, which shows 431.93 g.
- *Seen:* 431.93, 432.02 and 432.13 g.

### For the owner to decide

README.md allows each of these, but they could hurt.

1. **Should a copied note say that its setting breaks a limit?** The warning stays on the page. With a label of 440 g and a dial that ends at 437, there was no target and 98.56% of cans were light. The note still said "Set the dial to 437.0 g.", without the slider being touched.
2. **Should a head with next to no scatter get a warning?** Head 4 as "432 432 432 432 432.1" gives 430.5 g, where its real weights make 7.79% of the cans light. Choosing 95% only raises that to 432.0 g.
3. **Should the paste dialog warn about a row of averages?** Unlabeled, it's counted as cans. Four cans a head and their average pass for five, and got a final setting of 430.0 g.
4. **Should a heading such as "D 415.0 g" be refused, as "D 415.0" is?** Put before head 4's row, with A to F on the others, its can vanishes without a word, and the page advises 434.0 g. With that can counted, there's no setting.
5. **Should quotes round two rows that have no tabs be refused?** They make one head of 16 cans, and the heads after it move down by one. The page then names head 3 for head 4.
6. **Should the page say when a saved sheet can't be read?** It shows the example with no notice.

These are as you've already decided, and still hold: 427 typed for 437 advises 424.0 g, where 61% of cans are light. "Nozzle 4" can become head 3, and a column of can numbers shifts every head by one. Either now reaches the operator's note too. A step of 7 g names head 6, a saving can show beside $0 given away, and New sheet followed by a reload loses the old sheet.

## 2027-01-09, second review, at b279a20

There are three more bugs: one in the chart, one in reading numbers, and one in the printout. None of them gives a wrong target. The code hasn't changed since the review above, so its bugs still stand.

**Tried,** on the released page in Chromium, where that review didn't look:

- 1,200 random edits, pastes, removals, Undos and Redos, comparing the page with a fresh load of the saved sheet as they went. Nothing was stale, and nothing panicked.
- The chart against the samples, large cans in windows from 320 to 1,280 pixels wide, and printing to PDF, also from dark mode. With the print styles, the table had every head, up to 260.
- Whole tables as people keep them: with a summary column, a blank margin, a row for each can, two blocks, or the wrong layout.
- Real keystrokes in the middle of a field, an input method, a double click on Remove, a barcode among the weights, and numbers past 2⁵³.
- Undo through 300 changes, and after another tab wrote while this one was frozen or away. Two tabs that typed at once, every 80 ms or so, ended up alike, but lost one entry of 120. One person can't do that, so it isn't listed as a bug.

I also simulated README.md's formula for the margin, apart from the page, on three machines with 3, 5 and 8 cans a head. The target really met a 2% limit in at least 88% of studies at 90%, and at least 95% at 95%.

### Bugs

Each starts from the example.

**1. The chart leaves out the one can that breaks a limit, and doesn't say so.**

- *Input:* give head 4 head 1's eight weights four times over, and then one short fill of 420. That's 33 cans, about what a head has after she weighs 20 more, as the forecast suggests.
- *Right:* 33 dots for head 4, or a sign that one is off the chart. At the target of 430.0 g, that can would weigh 413 g, which is under the very light line of 418 g. The key says that a dot is "A sampled can, moved with the dial".
- *Seen:* 32 dots, all of them above the label. Nothing else points the can out, since it's within a tenth of the rest, and the very light limit shows as met at 0.0067%. So the chart hides the only sign that this head doesn't follow a bell curve.

**2. A number with many decimals is refused, for a reason that's untrue or isn't given.**

- *Input:* a price of 0.52163, which is $1.15/kg converted to $/lb. Or paste weights that a spreadsheet converted to ounces, such as 15.34417345.
- *Right:* use them, or say how many decimals are allowed. README.md gives no such limit on what's entered.
- *Seen:* "Enter a price above 0, such as 1.15, up to 10,000.", though it's within that, and there's no yearly cost. All 48 weights get "Can't read “15.34417345”" or the like, with no hint, and there's no target. A step of 0.0333333 gets "Enter a weight above 0, such as 12.5, up to 100,000."

**3. The printout cuts off a long product name.**

- *Input:* name the product "Sweet garden peas in brine, no added salt, 300x407, line 2, lot 27-009", and print on Letter paper.
- *Right:* the whole name. The printout is her filed record, and nothing else on it says what was weighed.
- *Seen:* "Sweet garden peas in brine, no added salt, 300x407,…", on page 5. The line and the lot are lost.

### For the owner to decide

README.md allows each of these, but they could hurt. The right answer for all the pastes is 434.0 g, with head 4 the worst.

1. **Should the page warn when a weighed can would be very light at the target?** In bug 1, that's 1 of 73 cans, where 1 in 10,000 is allowed. Drawing its dot wouldn't change the advice.
2. **Should a column headed "Average" be refused?** Beside "Head 1" to "Head 6" it is. Beside "Head 1 (g)" to "Head 6 (g)" it becomes head 7, and the page advises 433.5 g with no warning. There, 2.28% of cans are light, and 2% are allowed.
3. **Should headings such as "Can 1" to "Can 8" be refused?** They show that the heads are in rows, but the dialog always opens on columns, and takes them for eight heads. With no very light or overfull limit, the page then advises 433.5 g, and says to adjust head 5.
4. **Should a log with a row for each can be refused?** Under "Head" and "Weight", it becomes two heads of 48 cans. Remove the one that holds the heads' numbers, and the page advises 432.0 g, where 4.54% are light. That's the answer that your ticket about pasting complained of.
5. **Should an empty row be questioned, in a paste with no headings?** With columns, heads 1 to 3 above one and heads 4 to 6 below it become three heads of 16 cans, and the page names head 1. With rows, an empty first line becomes an unknown head 1. Remove that, and the page names head 5.
