# Where to Set the Filler

A calculator for a cannery's quality lead. It finds the lowest setting of a filler's dial that keeps light cans rare, and prices the vegetables that an uneven machine gives away. It runs in the browser, with no server. It's written in Stet, whose pages are experimental.

    stet run --watch    # serves it at http://127.0.0.1:8080
    stet test           # checks the code and runs its tests, some of them in Chromium
    stet prove          # proves the claims; commit what it saves in proofs/
    stet release        # writes the site to site/dist

## Using it

The page opens with an example. Change any figure, or choose **New sheet**, then **Start blank**. New sheet doesn't ask first. Undo brings the old sheet back, but not after a reload or a change in another tab.

1. Enter the label weight and the share of light cans that you allow, and choose how sure you need to be.
2. Type a few net weights for each head, or paste them all from a spreadsheet.
3. Describe the dial: where it stood for the samples, its step, and its two ends.
4. If you like, add more limits, and the cans a year and the cost of the vegetables.

The page gives the target, how sure it is, and its yearly overfill, draws each head's curve against the limits, and has a slider to try other settings. Below that are what adjusting the worst head would save, and how much of the variation is between heads or within them. The sheet is saved in the browser, and Undo goes back through the changes made since the page was opened. Typing in one field is one step, until it turns to erasing.

In the chart, each sampled can is a dot, moved with the dial, whether its head is known or not. Cans of the same weight share a spot. Any that lie beyond the chart are counted at that edge of their head's row, as in "← 1 can", on a phone and on paper too. While no head is known there's no chart.

A printout has the product's whole name, on as many lines as it needs, and every head. Its table of heads is whole, whichever page of it is on screen, and is in the order that it was sorted in. While no head is known there's no table, and the heads are listed only on the sheet.

## A note for the operator

Move **Try another setting** to where you want to run, and press **Note for the operator**, below the limits' checks. Press **Copy** to put the note on the clipboard, or select its text yourself. The first button also puts it away.

    Example: garden peas, label 425 g
    Set the dial to 434.0 g.
    That's 3.0 g down from 437.0 g.
    Expect an average can of 433.78 g.
    Head 4 runs lightest, at about 428.90 g.

- **It follows the slider and the sheet,** and shows no cost or price. A change to the weights, the limits, the dial or How sure sends the slider back to where it starts, and the note with it. The note isn't saved, undone or printed.
- **Its figures** are best guesses at the slider's setting, whatever How sure says. The turn counts from the setting when sampled. The average can is rounded down as in its check, and the head's average is rounded as in the table of heads.
- **The lightest head** has the lowest average, or the lowest number on a tie. With only one head, that line is left out. With no product name, or one of only spaces, the first line is "Label 425 g".
- **Copy takes just the lines that show,** and says whether the browser let it. That message goes as soon as the note changes, since the clipboard then has the old one.
- **While a head is unknown, there's no note.** It would be a final setting, and that head could be the light one.
- **While the slider's setting breaks a limit, as surely as you chose, there's no note** and nothing to copy. The page says why in its place, and the note is back as soon as the setting meets every limit. So with no target, no setting has a note.

## How sure

A few cans may flatter a head, so a best guess can break a limit about half of the time. **How sure** is Best guess, 90% or 95%, and the last two add a margin for that luck. It's saved, printed and undone like any entry. The example, a blank sheet and a sheet that was saved before there was a choice have Best guess.

**The percentage is approximate. It's for each limit alone, and not for all of them at once. It assumes bell curves, and a machine that doesn't drift.**

- **The margin.** Each head is judged as if its samples had been lucky, and the more so the fewer they are. Say it has n cans, and its average is z scatters on the good side of a limit's weight, or below zero on the bad side. Its *cautious share* is the bell curve's tail beyond z − k·√(1/n + z²/(2n − 2)), where k is 1.282 for 90% and 1.645 for 95%. That judges "Light cans from one head".
- **Heads are seldom all unlucky together.** So for the light, very light and overfull limits, a head's *rise* is its cautious share less its best guess, and the machine's share goes up by √(sum of rises²) ÷ heads. The average can is lowered by k·√(sum of scatter²/n) ÷ heads.
- **The cautious figures decide** the target, the bands on the dial, the provisional figure and every setting in the comparisons. An adjusted head keeps its count of cans. Each limit's check shows both figures. The curves, the shares beside them and the cost of a given setting stay best guesses.
- **Its price.** The page also gives the best-guess setting, which has no margin, and what the margin costs. If only the best guess has a setting, the samples are too few to be that sure, and there's no target or cost. If it has none either, the reason is the best guess's. Either way, the slider starts where it would at Best guess.
- **Where to weigh more.** Each head in turn is tried with 20 more cans of the same average and scatter, and the one that gives the lowest setting is named, or the lowest-numbered on a tie. So are 20 more from every head. Each of the two is shown only if it lowers the target or makes one possible. They're forecasts, and never move the target. Without a price, savings and the margin's cost are a weight a can.
- **While a head is unknown,** there's no best-guess setting, price or forecast.
- **A worst head may be luck,** since even identical heads nearly always get one. So at any choice, advice to adjust a head says to weigh again first, unless the head clearly differs. With n its cans, m the other heads' cans and w their pooled scatter, that's when its average is more than 3·w·√(1/n + 1/m) from theirs, or its scatter is more than w·(1 + 3/√(2n − 2)). A head that you pick in the comparison gets the same warning, if adjusting it would save something or make a setting possible.

## Pasting

A paste replaces all the sample weights, and has a column or a row for each head. A refused paste leaves the sheet as it was. The reason shows in place of the preview, until the text or the layout is put right.

- **Only tabs divide cells.** With a column for each head, a paste is refused if a cell holds more than one weight, or a weight that begins after a comma or a semicolon, as in `,433.5`. With a row for each head, a cell may hold several.
- **Quotes or ditto marks that would join cells are refused,** in both layouts. That's when they enclose a tab, or enclose a line break and open on a blank, a comma or a semicolon. Any other quoted text is one cell, as a spreadsheet writes a cell of several lines.
- **A heading needs a cell to itself,** so a line such as `Head 1,435.0,438.5` is refused. A number that directly follows a word is taken as part of the heading, as in "Nozzle 3". But a heading that names no head is refused if it ends in a number from half to twice one of its weights, as `Nozzle 1 at 435.0` does, unless that's the head's own number.
- **A heading names a head** when it's the word "Head" and a whole number from 1 up, in any case, with or without a space. If any heading does, each head takes the number in its heading, and they're listed in order of number. A named head with no weights is kept, and is unknown.
- **In such a paste, only a wholly empty column is skipped.** It's refused if any other column doesn't name a head, or if two name the same one, and the refusal says which. The same goes for rows.
- **A head's name among the weights is refused,** as when a title stands above the headings, or the wrong layout is chosen. So is a heading with two heads' names in it. Empty cells before named headings do no harm.
- **If no heading names a head, they have to be all alike but for one number, which runs 1, 2, 3 from the first,** as in "Nozzle 1" and "Nozzle 2", "Head 1 (g)" and "Head 2 (g)", or just 1 and 2. A lone heading needs the number 1. Capitals and spaces don't matter, and "Lane 1.2" has no whole number in it. Any other headings are refused, even "A" to "F", and the refusal names the first that's at fault. So is a column or a row with no heading among them, even an empty one, and a heading such as "Head 4 can 1", which means another head.
- **With no headings,** the heads are numbered in order from 1. The paste is refused if two of them begin with a whole number under half of their heaviest weight, since those would be counted as cans.
- **The first cells are headings** if most of those that are filled are words, or small whole numbers as in "4" and "4th". Empty cells before them do no harm. Otherwise they're weights, and a slip among them, such as "x35" or "n/a", is unreadable and leaves its head unknown. But a word of three letters or more that stands before weights, such as "Average", is still a heading, and is refused.

## Known limits

These can mislead you, so check for them yourself.

**In a paste,** leave out averages, totals and can numbers, and read the preview.

- With the wrong layout, "Can 1" to "Can 8" become eight heads, just as nozzles would.
- An unlabeled row of averages counts as one more can from each head. With no headings, a column of averages or can numbers becomes a head.
- A head's number in one cell with its weights, as in `1 435.0 438.5`, is counted as a can, and pointed out. So is one that follows an accepted heading.
- Quotes round two rows without tabs make one head.
- With no headings, two blocks of columns with an empty row between them are joined. With a row for each head, an empty first row becomes an unknown head 1.
- A weight with its unit in an accepted heading, as in "Nozzle 1 at 415.0 g", isn't counted.

**In the figures:**

- A slip in the setting when sampled that lands on the dial, such as 427 for 437, moves the target by as much.
- A head with next to no scatter, such as `432 432 432 432 432.1`, is believed, with no warning.
- Only the chart shows that a weighed can would be very light at the target.
- A head's average that ends in an exact half can be rounded either way.
- Dozens of heads on a dial of 2,000 steps can take seconds for each keystroke.

**In saving:**

- A saved sheet that can't be read gives way to the example with no notice.
- New sheet doesn't ask first, and after a reload Undo can't bring the old sheet back.
- A browser that crashes can lose the last minute, and two tabs that are typed in at the same instant can lose an entry.

## The rules, and what's proved

The proofs are about the rules in site/src/rules/, and the chart's dots in site/src/plot.stet. They all stop at the same places, so **these are only tested, for every rule below:**

- **Reading what you type or paste.** That's turning text into numbers, dividing a paste into cells, and recognizing a heading and the head that it means.
- **Each head's bell curve.** That's its scatter, how it moves with the dial, and its share of cans beyond a weight, with or without a margin. They're tested against printed tables and a slow model. So "meets a limit" below means by those figures, and isn't a promise about real cans.
- **The page.** That's which figures it hands to the rules, and all that it shows or prints, with its words and rounding. Its tests compare it with answers that were worked out separately.
- **That no sum overflows.** The sheet's bounds on weights, cans and prices guard against that.

The split of the variance, saving the sheet and Undo are only tested too.

| Rule | Proved | Also only tested |
|-|-|-|
| What's entered is what's used. | Every head is used, with its own number and weights. So is every limit that you began, with its own weight and share, and no other. The dial and How sure are as you entered them. They're all used unless the page lists a field to put right. | Which entries are at fault, apart from the next rule. |
| No setting comes from samples that are said to be taken off the dial. | Nothing is worked out unless the setting when sampled is from the lowest mark to the highest. One that's within those marks isn't faulted for being off the dial. | |
| The target is the lowest whole step of the dial that meets every limit, as surely as you chose. | It's a step on the dial, it meets every limit, and no lower step does. Each head is judged by the number of cans that were really weighed. If no step will do, the samples are "too few" when the best guess has a setting, and otherwise there's "no setting". The setting that's priced is the target. | |
| The share of light cans is worked out head by head before combining. | Each head's curve is centered on its samples' average. The machine's share is the average of the heads' shares, rounded up to a part in a billion. At Best guess, that share alone decides whether a limit on it is met. | |
| At 90% or 95%, the cautious figures decide. | Each limit is met or broken by its cautious figure, with the heads combined as "How sure" says. | The size of the margin for each head and for the average can, and the values of k. |
| Asking to be surer never lowers the target, or passes a setting that a less sure choice fails. | All of it, **if the tails fall** (see below). | |
| The margin is priced against the best guess. | The best-guess setting is the lowest step that meets every limit with no margin. There's none while a head is unknown. | Taking one cost from the other. |
| The head to weigh is the one whose 20 more cans give the lowest setting. | No other head gives a lower setting, and a tie goes to the lower number. A forecast is given when it lowers the target or makes one possible, and only then. There's none at Best guess, or while a head is unknown. | Its saving. |
| Advice to adjust a head says that it may be luck, unless the head clearly differs. | | All of it. |
| A head with too few samples, or with no scatter in them, is unknown, and blocks a final recommendation. | A head is unknown if it has too few weights, an unreadable one, or weights that are all the same, and for no other reason. There's no target while any head is unknown, or if there are no heads. | That weights which differ give a scatter above zero. The provisional figure, and the reason that's given. |
| A band on the dial covers just the steps that meet its limits. | Both of its ends meet them, and no step outside it does. **If the tails fall,** every step inside it does. | |
| Every sampled can shows in the chart. | Each can that the chart is given gets a dot, or is counted at one of the edges. | That it's given all of a head's cans, where each one goes, and drawing them. |
| "No setting" gives the true reason. | By the best guess, the cans are too light below the step that it names, or at every step if it names none. **If the tails fall,** they're heavy enough from that step up, so it's the overfull limit that's broken there. | |
| The worst head is the one whose adjustment saves the most. | An adjusted head takes the others' average and is never made wider, and the others are left alone. Each adjusted machine is judged at its own target. No other head's adjustment leaves a lighter average can. A head is named when that beats leaving the machine alone, and only then. | The others' scatter, which the head is brought down to. |
| The cost is the overfill, times the cans, times the price. | It's that product, to the nearest whole unit of money, with the sheet's cans, price and unit. | The overfill itself, the grams in a kilogram and ounces in a pound, and the savings. |
| No note gives a setting that breaks a limit. | There's a note just when there are heads, all are known, and its setting meets every limit as surely as you chose. | The reason that's given in its place. |
| The operator's note is for the slider's setting, and names the lightest head. | Given a step, the note's setting, turn and averages are those of that step. It names the lightest head, or the lowest-numbered on a tie, unless there's only one. | That the step is the slider's, and that no cost shows. That Copy takes what's shown, and reports a refusal. |
| Weights that were pasted under "Head 4" are head 4's, or else the paste is refused. | If an accepted paste has a cell that's just "Head 4", the rest of that column or row is head 4, and nothing else is. Every other column or row then names a head too, or is empty. | Recognizing a cell as "Head 4". |
| A column or row with a heading becomes a head only if that heading holds the head's number. | If a paste has headings and none names a head, it's accepted only if they're alike but for one number, which runs 1, 2, 3. Each head then has the number that's in its heading. One that's recognized as head 4's, such as "Head 4 can 1", is never another head's. | Telling headings from first weights, and finding the numbers in a heading. That the refusal names the heading at fault. |
| Weights from different columns, or rows, are never counted as one head. | Each head is made of the cells of one column or row. With columns, a paste is refused if a cell other than a heading reads as two weights. | Spotting quotes or other dividers that put several heads' weights in one cell. Quotes round whole rows with no tabs do make one head. |
| A paste isn't refused for nothing. | Suppose that no single cell is at fault. If the headings all name different heads, the paste is accepted. If none names a head, it's refused for just four things: headings that are missing from some lines or don't run 1, 2, 3, a heading that means another head, a heading that ends in what seems a weight, and small numbers among the first weights. | Which cells are at fault. Small numbers are caught only in a first cell of their own, so **one after an accepted heading, or in a cell with weights, is counted as a can,** and is pointed out as far from the rest. |

**"If the tails fall"** marks a proof that assumes two things. Moving a head's average further to the good side of a limit never puts more cans beyond it, and asking to be less sure never does either. That's true of a bell curve that rests on three cans or more, but the prover can't follow the `erfc` that computes one, so it's only tested. The target doesn't rest on it, since every step is tried.

The types also check, as the page runs, that a machine has a head, that a curve rests on three cans or more, that a dial has a step above zero and no more than 2,000 of them, and that a share is from none to all of the cans. No rule in the table is left to such a check.

## Where the brief was silent

- **The model.** Each head's weights follow a bell curve, all heads fill the same number of cans, and turning the dial moves every head by that much. At Best guess, no margin is added for the smallness of a sample, which the page says.
- **The dial** is marked in weight. Its steps count from its lowest mark, and there can be 2,000 of them.
- **The setting when sampled** has to be from the lowest mark to the highest, as they were entered, and needn't be on a step. Otherwise its field is marked wrong and nothing is worked out, even on a sheet that was saved that way. While a mark is missing or wrong, only the mark is faulted.
- **Too few** is under five weights, which can be changed to as few as three. While a head is unknown, the page gives a provisional figure for the others, and no cost or comparison.
- **A head whose weights are all the same** is unknown too, and the page asks for more cans or a finer scale. Weights are compared as numbers, once they're rounded to a millionth, so 432 equals 432.0. One different weight makes the head known, however small the difference. If it also has too few weights or an unreadable one, that's the reason given.
- **A light can** is one under the label weight. A share of 0% is refused, since a bell curve never reaches it. A half-entered limit blocks the target, and a missing price doesn't.
- **Adjusting** a head moves its average to that of the others, and brings its scatter down to theirs. So a head that runs heavy can be the worst, too.
- **The worst head** is judged at whole steps of the dial. It's the one that saves the most there, even $1 a year. So a coarse step can change which is named: in the example, a step of 7 g names head 6, and not the light head 4. With two heads, rounding can pick either.
- **Overfill** is the average can's weight above the label. If the average is short, nothing is given away.
- **A saving,** or an extra cost, counts the whole change in weight, even below the label. So if the average can may be short, the page can show $0 given away, and still a saving.
- **A doubtful weight,** over a tenth from its head's middle weight, is pointed out and still counted.
- **Decimals.** A sample weight, typed or pasted, may have any number. It's read to the nearest millionth, with a half going up, and the sheet keeps it as it was written. The other fields are never rounded. The label, the limits' weights and the dial's four fields allow six decimals, a share allows seven, and the cost of vegetables allows four. Further zeros do no harm there. Cans a year and the fewest samples allow none. A field with too many says so, and how many it allows, unless it's out of range too.
- **Unreadable weights** include "4e2", since an exponent needs a sign, and any with a comma that may be inside one weight, as in "431,5" or "2.950,5". So commas alone divide whole numbers only if there are three or more, each within a tenth of the next. A space always divides weights, even in "2 950".
- **Averages** are kept to a millionth, and each head's is rounded up, so an exact tie with the label passes. In a limit's check, an average is shown rounded down and a share rounded up, and so are the cautious ones.
- **Changing the unit or the currency** converts no numbers.

## Stet's parts

The page uses the look, extra/data_table, extra/undo, icons, dialog, menus and tooltips. Stet has no part for charts, so they're SVG. These were left:

- data_table's grid, since heads have different numbers of weights, and its columns are a record's fields. Its clipboard reader is used for pasting.
- toasts, since the Undo button already covers every change, and a toast that said "Copied" would outlast the note that it was about.
- dialog, for the operator's note, since it would block the slider and be printed in place of the page.
- code_view, for that note, since it's made for source code, and its guide gives no way to hear that a copy was refused.
- range_slider, since trying a setting needs one thumb.
