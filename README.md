# Where to Set the Filler

This page is a calculator for a cannery's quality lead. From a few cans weighed off each head of a filler, it finds the lowest setting of the dial that keeps light cans rare. It also prices the vegetables that are given away, and shows what adjusting the worst head would save. It runs in the browser, with no server, and is written in Stet, whose pages are experimental.

## Finding a setting

Run `stet run --watch` in this folder, and open http://127.0.0.1:8080. The page opens with an example. For your own machine, choose **New sheet**, then **Start blank**.

1. Enter the label weight and the share of light cans that you allow, and choose how sure you need to be.
2. Type at least five net weights for each head, or paste them all from a spreadsheet.
3. Say where the dial stood for the samples, and give its step and its two ends.
4. If you like, add more limits, the cans a year and the cost of the vegetables.

The setting appears at the top as you type. The page calls it the *target*.

### A worked example

The example has a 425 g label, and allows 2% of the cans to be lighter than that. Eight cans were weighed from each of six heads, with the dial at 437 g. The line fills 12,000,000 cans a year, with peas at $1.15/kg.

1. The page says **Set the dial to 434.0 g**. There, 1.74% of the cans are light, nearly all of them from head 4.
2. Move **Try another setting** down one step, to 433.5 g. Now 2.28% are light, which breaks the limit. Press **Back to 434.0 g**.
3. The average can is still 8.78 g over its label, which gives away **$121,181 a year**. Turning the dial down from 437 g saves $41,400 a year, and adjusting head 4 would save $55,527 more.
4. Press **Note for the operator**, and then **Copy**, to hand this over:

       Example: garden peas, label 425 g
       Set the dial to 434.0 g.
       That's 3.0 g down from 437.0 g.
       Expect an average can of 433.78 g.
       Head 4 runs lightest, at about 428.90 g.

5. Change **Light cans allowed** to 1, and the target rises to 435.0 g.

## What is proved, and what is only tested

Stet proves the following for every input, by the claims in site/src/rules/ and site/src/plot.stet.

- **What you entered is what's used:** each head's number and weights, each limit that you began, the dial and How sure. Otherwise the page lists a field to put right. Nothing is worked out from samples that were taken off the dial.
- **The target is the lowest step of the dial that meets every limit,** as surely as you chose, and it's the setting that's priced. Shares are worked out head by head, from each head's own average and count of cans, and then combined as the rules below say.
- **There's no target while a head is unknown,** and a head is unknown for just the three reasons below.
- **The worst head is the one whose adjustment saves the most,** and it's named only if that beats leaving the machine alone.
- **The cost** is the overfill times the cans times the price, to the nearest whole unit of money.
- **The best-guess setting and the head to weigh more** are chosen as "How sure" says.
- **There's a note just when** every head is known and its setting meets every limit. Its figures are that setting's, and it names the lightest head.
- **An accepted paste makes each head from one column or row.** Weights under "Head 4" are head 4's, and any other heading holds its head's number. If no single cell is at fault, a paste is refused only for the reasons below.
- **Each can that the chart is given** gets a dot, or is counted at an edge.

Three more proofs assume that a head's share of cans beyond a limit never grows as its average moves to the good side, or as you ask to be less sure. That's true of bell curves, but here it's only tested. The target doesn't rest on it, since every step is tried.

- Asking to be surer never lowers the target, or passes a setting that a less sure choice fails.
- A limit's band on the dial covers just the steps that meet it.
- When there's no setting, the best guess has the cans too light below the step that's named, and heavy enough from there up.

**All the rest is only tested,** and the proofs rely on much of it.

- **Reading is only tested.** That covers turning text into numbers, most of the reasons for faulting a field, dividing a paste into cells, and recognizing a heading, its number or a cell that's at fault.
- **The bell curves are only tested,** against printed tables and a slow model. That covers each head's scatter, its shares, the size of each margin, and the scatter that an adjusted head is given. So "meets a limit" means by those figures, and isn't a promise about real cans.
- **The page is only tested,** against answers that were worked out separately. That covers which figures it hands to the rules, and all that it shows, prints or copies.
- **So are** the overfill and the savings, the units, the provisional figure, the warning about luck, the split of the variance, saving, Undo, and that no sum overflows.

## Known limits

These can mislead you, so check for them yourself.

**In a paste,** leave out averages, totals and can numbers, and read the preview.

- With the wrong layout, "Can 1" to "Can 8" become eight heads, just as nozzles would.
- An unlabeled row of averages counts as one more can from each head. With no headings, a column of averages or can numbers becomes a head.
- A head's number in one cell with its weights, as in `1 435.0 438.5`, is counted as a can, and pointed out. So is one that follows an accepted heading.
- Quotes round two rows without tabs make one head.
- With no headings, two blocks of columns with an empty row between them are joined. With a row for each head, an empty first row becomes an unknown head 1.
- A weight with its unit in an accepted heading, as in "Nozzle 1 at 415.0 g", isn't counted.

**In the figures:**

- A slip in the setting when sampled that lands on the dial, such as 427 for 437, moves the target by as much.
- A head with next to no scatter, such as `432 432 432 432 432.1`, is believed, with no warning.
- Only the chart shows that a weighed can would be very light at the target.
- A head's average that ends in an exact half can be rounded either way.
- Dozens of heads on a dial of 2,000 steps can take seconds for each keystroke.

**In saving:**

- A saved sheet that can't be read gives way to the example with no notice.
- New sheet doesn't ask first, and after a reload Undo can't bring the old sheet back.
- A browser that crashes can lose the last minute, and two tabs that are typed in at the same instant can lose an entry.

## The rules in detail

### The sheet

- **The dial** is marked in weight, and has up to 2,000 steps, which count from its lowest mark. The setting when sampled has to be from the lowest mark to the highest, but needn't be on a step. While a mark is missing or wrong, only the mark is faulted.
- **A light can** is one under the label weight. The weight for very light cans has to be below the label, and the one for overfull cans above it. A share has to be above 0% and below 100%.
- **A wrong field or a half-entered limit blocks the target,** even on a sheet that was saved that way. The fields about money don't.
- **A field is never rounded.** A weight allows six decimals, a share seven, the cost four and a count none. Further zeros after a weight, share or cost do no harm. A field with too many says how many it allows, unless it's out of range too.
- **A sample weight** may have any number of decimals. It's kept as written, and read to the nearest millionth, with a half going up. One that's over a tenth from its head's middle weight is pointed out, and still counted.
- **A weight is unreadable** if its exponent has no sign, as in "4e2", or if a comma may be inside it, as in "431,5" or "2.950,5". So commas alone divide whole numbers only if there are three or more, each within a tenth of the next. A space always divides weights, even in "2 950".
- **Changing the unit or the currency** converts no numbers.
- **The sheet is saved in the browser.** Undo goes back through every change, New sheet included, until a reload or a change in another tab. Typing in one field is one step, until it turns to erasing.

### The target and its cost

- **The model** is that each head's weights follow a bell curve, all heads fill the same number of cans, and turning the dial moves every head by that much. The machine's share of cans is the average of the heads' shares, rounded up to a part in a billion.
- **A head is unknown** if it has too few weights, an unreadable one, or weights that are all the same once they're read. Too few is under five, which you can change to as few as three. Weights that are all the same are given as the reason only if neither other one applies, and the page then asks for more cans or a finer scale.
- **While a head is unknown,** the page gives only a provisional figure for the others. There's no target, cost, comparison, best-guess setting, forecast or note. With no head known, there's no chart or table either.
- **Averages** are kept to a millionth, and each head's is rounded up, so an exact tie with the label passes. A limit's check rounds an average down and a share up.
- **Overfill** is the average can's weight above the label, or nothing if it's short. But a saving or an extra cost counts the whole change in weight, so one can show beside $0 given away. Without a price, these are given as a weight a can.
- **Adjusting a head** recenters it on the others' average, and steadies it by bringing a wider scatter down to theirs. It keeps its count of cans, and the machine is then judged at its own target.
- **The worst head** may run light, heavy or wide. It's the one that saves the most at whole steps of the dial, even $1 a year. So in the example a step of 7 g names head 6, and with two heads, rounding can pick either.

### How sure

A few cans may flatter a head, so **Best guess**, which is the default, can break a limit about half of the time. **90%** and **95%** add a margin for that luck. The percentage is approximate, is for each limit alone, and assumes bell curves and no drift.

- **Each head gets a margin.** Say it has n cans, and its average is z scatters on the good side of a limit, with z below zero on the bad side. Its *cautious share* is the tail beyond z − k·√(1/n + z²/(2n − 2)), where k is 1.282 for 90% and 1.645 for 95%. That judges "Light cans from one head".
- **The machine gets less than their sum.** A head's *rise* is its cautious share less its best guess, and the machine's share goes up by √(sum of rises²) ÷ heads. The average can is lowered by k·√(sum of scatter²/n) ÷ heads.
- **The cautious figures decide** the target, the bands, the provisional figure and the settings in the comparisons. Each limit's check shows both figures. The curves, their shares, the note's averages and the cost of a given setting stay best guesses.
- **The margin is priced** against the best-guess setting. If only the best guess has a setting, the samples are too few, and there's no target or cost. If it has none either, the reason is the best guess's. Either way, the slider starts where it would at Best guess.
- **Two forecasts say where to weigh more.** They suppose 20 more cans of the same average and scatter, from every head, and from the one head that gives the lowest setting, or the lowest-numbered on a tie. Each shows only if it lowers the target or makes one possible, and neither moves the target.
- **A worst head may be luck.** So at any choice, advice to adjust a head says to weigh again first, as does picking a head that would help, unless it clearly differs. With m the other heads' cans and w their pooled scatter, that's when its average is over 3·w·√(1/n + 1/m) from theirs, or its scatter is over w·(1 + 3/√(2n − 2)).

### The chart, the note and the printout

- **The chart** has a dot for each sampled can, moved with the dial, even for an unknown head. Equal weights share a spot. Cans beyond an edge are counted there, as in "← 1 can", on a phone and on paper too.
- **The slider** goes back to its start when the weights, the limits, the dial or How sure change.
- **The note** follows the slider, and counts its turn from the setting when sampled. It shows no money, and isn't saved, undone or printed. Its button also puts it away. While its setting breaks a limit, the page says so in its place, and there's nothing to copy.
- **The note's lines** round the average can down, and a head's average as the table does. The lightest head is the lowest-numbered on a tie, and is left out if it's the only head. With a blank product name, the first line is "Label 425 g".
- **Copy** takes just the lines that show, and says whether the browser let it, until the note changes. You can also select the text.
- **A printout** has the whole sheet, the product's whole name and every head. Its table is in the order that it was sorted in, with all of its pages.

### Pasting

A paste replaces all the sample weights. It has a *line* for each head, which is a column or a row, as you choose. A refused paste leaves the sheet as it was, and the preview gives way to the reason, which points to the first fault found, until it's put right.

**Only tabs divide cells.** Quoted text is one cell. These are refused:

- Quotes or ditto marks that enclose a tab, or that enclose a line break and open on a blank, a comma or a semicolon.
- In a column, a cell with several weights, or with one after a comma or a semicolon, as in `,433.5`. In a row, a cell may hold several.
- A heading that shares its cell with weights or a second head's name, as in `Head 1,435.0`. A number that directly follows a word belongs to the heading.
- A head's name among the weights, as happens under a title or with the wrong layout.

**The first cells are headings** if any names a head, or if most of those that are filled are words or small whole numbers, such as "4" and "4th". Empty cells before them do no harm. The heads are then numbered in one of three ways.

1. **If a heading names a head,** each head takes the number in its heading, and they're listed by number. A name is the word "Head" and a whole number from 1 up, in any case, with or without a space. Every line that isn't wholly empty has to name a different head. One with no weights is kept, and is unknown.
2. **Other headings** have to be alike but for one whole number, which runs 1, 2, 3 from the first, as in "Nozzle 1" and "Nozzle 2", "Head 1 (g)" and "Head 2 (g)", or just 1 and 2. Capitals and spaces don't matter. So "A" to "F" and "Lane 1.2" are refused, and so is any line with no heading, even an empty one between others. A heading is also refused if it means another head, as "Head 4 can 1" does, or ends in a number from half to twice one of its weights that isn't the head's own, as `Nozzle 1 at 435.0` does.
3. **With no headings,** the heads are numbered from 1. A slip such as "x35" or "n/a" is unreadable, and leaves its head unknown. But a word of three letters or more before weights, such as "Average", is refused. So is a whole number under half of its line's heaviest weight, if two lines begin with one, or the only line does.

## Working on the code

    stet test       # runs the tests, some of them in Chromium
    stet prove      # proves the claims; commit what it saves in proofs/
    stet release    # writes the site to site/dist

The code is in site/src/, and each file's tests are beside it. helpers.tests has what the page tests share.

- **worksheet.stet** saves the sheet as it was typed, and **history.stet** keeps it for Undo.
- **rules/** has no state. reading.stet turns the sheet into a `Study`, and findings.stet works out the `Findings` from that. pasting.stet lists the steps of a paste.
- **app.stet** hands the findings to **views/**. Only the views that edit the sheet read worksheet.stet. wording.stet and tally.stet put figures into words, and plot.stet has the charts' geometry.

The page uses Stet's look, extra/data_table, extra/undo, icons, dialog, menus and tooltips. Stet has no part for charts, so they're SVG. These parts were left:

- data_table's grid has fixed columns, and heads have different numbers of weights. Its clipboard reader is used for pasting.
- A toast that said "Copied" would outlast its note, and Undo already covers every change.
- A dialog for the note would block the slider, and be printed in place of the page.
- code_view is made for source code, and can't report a refused copy.
- range_slider has two thumbs, and trying a setting needs one.
