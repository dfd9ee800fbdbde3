# Used Cars Fairly Priced

The cheapest car on a list is often just the oldest. This page ranks 2,000 made-up listings by how
far each falls below comparable cars, and shows the comparisons behind every verdict. It runs in the
browser, with no server. It's written in Stet, whose pages are experimental, and it has been tried
only in Chromium.

- **Search** by body, budget, age, mileage, model and damage, and sort by the gap in percent or in
  dollars. The search is kept in the address, so it can be bookmarked or shared.
- **Open a car** from its card, or from its dot on the chart, to see its comparisons plotted and
  each one's adjustment worked out. Marks that might cover each other are nudged sideways, and a
  line joins each to its true mileage. Their prices are never moved.
- **Strike out** a poor comparison by its dot or its row, and the estimate follows. Your strikes are
  kept in your browser, count in the ranking, and change only that one car's estimate.
- **Leave out** listings that shouldn't count for any car, by their seller's remark in "Your
  comparisons", or singly with "Leave out everywhere". The next closest cars take their places.
- **Look further** for a car with too few comparisons, to get a rougher estimate from listings up to
  4 years and 60,000 miles apart.

```sh
stet run --watch     # serves the page
stet prove           # proves the claims
stet test            # runs the tests, some of them in Chromium
stet test --scripts  # also runs those in test/, which need python3 and chromium on the PATH
stet release         # writes the site to site/dist
```

A host has to serve the site at its top, and answer addresses such as `/cars/49` with index.html.

## How a verdict is reached

The brief leaves these numbers open. The rate for trim is the owner's, and the rest are our choices.

1. A car's comparisons are the closest 12 listings of the same model, within 3 years and 30,000
   miles. A year apart counts as 12,000 miles apart, and ties go to the earlier listing. Trim plays
   no part in this. They're chosen as though the listings that are left out weren't there. A
   buyer can widen the limits for a car with too few, as "Looking further" says below.
2. Each one's price goes up by 7% for every year that it's older, 3% for every 10,000 miles more
   that it has done, and 5% for every level that its trim is lower: Base, Comfort, Premium. It goes
   down as much if it's newer, less driven or of a higher trim. All three adjustments are shares of
   its own asking price, and each drops its cents, so +$699.93 is +$699 and −$699.93 is −$699. Two
   levels of trim are one adjustment of 10%.
3. The usual price is the average of those that aren't struck out, to the nearest dollar, and half a
   dollar goes up. A struck car isn't replaced.
4. The gap is a share of the usual price, to the nearest whole percent, so 4.5% either way is 5%. A
   price is *good* from 5% below usual and *great* from 12%, *high* from 5% above and *overpriced*
   from 12%, and otherwise *fair*.

Structural and flood damage are serious, and a cosmetic repair isn't. The two serious kinds are
compared with each other, since parting them would leave more cars with no verdict. Nothing is
adjusted for a seller's remark. Ages are counted from 2027.

One odd price can pull an average, so a car's screen says when its verdict hangs on a single
comparison. Its card warns when more than half of the adjusted prices that count are below a good or
great price ("But 7 of these 12 are cheaper"), or above a high or overpriced one ("But 6 of these 11
cost more"). An equal price is on neither side. The warning changes no verdict and no ranking.

## Leaving out, and striking out

| | Strike out | Leave out |
|-|-|-|
| Changes | one car's estimate | every estimate that the listing was part of |
| Its place | stays empty | goes to the next closest car, within the same limits |
| Undone by | Restore, or Restore all | unticking its remark, Bring back, or Bring all back |

- A listing is left out while its remark is ticked, or while it's left out singly. Undoing one leaves
  the other, and "Bring all back" clears both. Nothing is left out at first.
- These choices are kept in the browser, as strikes are, and tabs share them. They aren't in the
  address, and the filters' Reset leaves them.
- "Your comparisons" lists the cars left out singly in the order that they were.
- A left-out listing stays in the results with its own verdict, and says "Left out of comparisons".
  Its screen says why. One that's left out by its remark can still be left out singly there.
- A listing is *passed over* for a car if it's left out, and would be among that car's comparisons
  were it alone brought back. So a car can have more than 12. Its screen lists them under "Left out",
  closest first, doesn't plot them, and gives the price "With nothing left out or struck out". They
  are the N in "you left out N", and with too few cars they make the wording "similar cars left".
- A strike stays with its two cars, whatever their row, and leaving out or bringing back never
  changes it. While the struck car isn't among the comparisons, the strike is neither shown nor
  counted. The price "before you struck out" is from the present comparisons.
- "Restore all" clears that car's hidden strikes too, and brings no listing back. It's disabled while
  no row is struck, since a hidden strike isn't shown.
- When a press removes its own row, the focus goes to the row that's now in its place, or else to the
  nearest one. A double click acts once, and leaves the focus there.

## Looking further

- A car with fewer than 5 comparisons within the usual limits, counting struck ones, has a "Look
  further" button above its table. That fills the table up to 8 rows with the closest other listings
  of the same model, within 4 years and 60,000 miles, inclusive. They follow the usual rows, closest
  first, with closeness and ties as in step 1. If there are none, it says "Nothing further was found."
- **Only the years and the miles are widened.** The ticket says that any listing of the model will
  do, but the brief says that cars with serious damage are compared only with each other, and that
  still holds. Nor is a car its own comparison, and a listing that's left out stays out.
- Each new row is marked "Further away", and is adjusted, plotted, averaged, struck out and left out
  like any other. Its price may move by up to 56%. A verdict still needs 5, and counts in the ranking.
- With any such row, a verdict comes with "This is a rough estimate, since you looked further."
- "Stop looking further" removes those rows. Their strikes are hidden, and return with them, unless
  "Restore all" has cleared them meanwhile. A double click acts once, and the button keeps the focus.
- The choice is that one car's. It's kept in the browser as strikes are, and only that button clears
  it. While the car has 5 comparisons within the usual limits, the choice does nothing and there's no
  button. So leaving listings out can bring the button, and bringing them back can take it away.
- While a buyer looks further, a left-out listing that would be a "Further away" row is passed over
  too. The price "With nothing left out or struck out" keeps the choice to look further.

## The filters and the charts

- The budget goes to $60,000 in steps of $1,000, and then to Any.
- A negative budget, age or mileage in the address counts as Any. Zero is a limit.
- With bodies chosen, the Model list offers Any and their models alone. A model that's already
  chosen stays chosen and listed, so that the buyer sees why nothing is found.
- "Furthest below usual", "Cheapest" and the chart's callout add "you struck out N" for a car with
  strikes, then "you left out N" for one with listings passed over, and last "you looked further"
  for one with a "Further away" row. So does a card that has a verdict.
- A plot's dots may partly overlap, and a wide screen gets a phone's nudges.
- The labels across a chart never touch. Where there's no room, a year with few cars loses its
  label, and so does every second price or mileage. Each year that's shown is under its own cars.

## The rules, and what's proved

These are proved for any listings, strikes and filters, whatever is left out and whether or not the
buyer looks further, for calls that return.

| Rule | Claims in site/src |
|-|-|
| A car is never among its own comparisons. | appraisals.stet |
| Cars with serious damage are compared only with each other. | appraisals.stet |
| With fewer than 5 comparisons left there's no estimate, and so no verdict. With 5 or more there's always one. | appraisals.stet |
| Filtering and sorting never alter an estimate. That the screens appraise against the whole market is only tested. | search.stet |
| Adding a car's own listing to the market doesn't change its estimate. Nor does adding a wreck for a sound car, or a sound car for a wreck. | fairness.stet |
| The comparisons are just those of step 1, closest first, and a tie goes to the earlier listing. If there are fewer than 5 and the buyer looks further, the closest others within 4 years and 60,000 miles follow in the same way, up to 8 in all. | similarity.stet |
| Looking further keeps every comparison that the car had, with its place, its sums and its strike. Just the added ones count as further away. That their rows say so is only tested. | presses.stet, appraisals.stet |
| Looking further, or stopping, changes no other car's choice or estimate. Before it and after stopping, a car has step 1's comparisons alone, and their estimate. | presses.stet, looked_further.stet, similarity.stet |
| A car can look further just when it has fewer than 5 comparisons within the usual limits, struck or not. With 5, the choice changes nothing. That the button follows this is only tested. | presses.stet |
| A left-out listing is among no car's comparisons, and every estimate is what it would be if that listing didn't exist. With nothing left out, the comparisons are chosen from the whole market. | appraisals.stet, fairness.stet |
| A listing is left out just while its remark is ticked or it's left out singly. Changing one remark or one listing leaves the other choices alone. "Bring all back" is only tested. | left_out.stet |
| The listings passed over are just the left-out ones that would be comparisons were each alone brought back, closest first. With none passed over, a car's comparisons are those it has with nothing left out. Both need the listings' ids to differ. | passing_over.stet, appraisals.stet |
| No listing counts twice among a car's comparisons, so long as the listings' ids differ. The page's 2,000 do. | similarity.stet, made_up.stet |
| Each price is adjusted to the car that's being appraised, at the rates and with the rounding of step 2. It's the asking price plus the three adjustments. | comparisons.stet, appraisals.stet |
| An adjustment never goes the wrong way, and the three together move a price by at most 40%, or 56% for one that's further away. | comparisons.stet |
| The usual price is the average of the adjusted prices that count, rounded as in step 3. | appraisals.stet |
| No price is called good or great unless a comparison that counts is dearer once adjusted, nor high or overpriced unless one is cheaper. | appraisals.stet |
| A car gets a warning just when more than half of the prices that count are against its verdict, with the right counts and side. That its card shows it is only tested. | words.stet |
| The gap is worded with the right dollars, percentage and side, and the verdicts begin at the percentages of step 4. Their names and colors are only tested. | verdicts.stet, words.stet |
| The results have each listing that the filters allow once, and no other. A car is hidden just when it breaks a filter. | search.stet |
| The models on offer are just the chosen bodies' and the chosen model, or all of them with no body chosen. | search.stet |
| The results are in order, and ties keep the listings' order. By gap, those with no verdict come last, and shares are compared to a millionth. | search.stet |
| Striking out or restoring a comparison leaves the other strikes alone, and every other car's estimate. | strikes.stet, presses.stet |
| A comparison is struck just when its own car was struck out, whatever its row, and a strike on any other car doesn't count. That leaving out and bringing back don't touch the saved strikes is only tested. | appraisals.stet |
| A press gives the price that was foretold for it, or no verdict if that was foretold. This supposes that no other tab changes the strikes or what's left out in between. Which car is foretold is only tested. | presses.stet, words.stet |
| The price "before you struck out" is the one with no strikes and the same listings left out, and Restore all brings it back. | presses.stet, words.stet |
| The check for a close call warns just when one more strike could change the verdict or take it away. Its wording, and that it's listed, are only tested. | cautions.stet |
| By mileage, nudging leaves any two marks at least 16 pixels apart, across or up. Placing cars on whole pixels for it, how far they move, and that this clears a dot are only tested. | crowding.stet |

## What's only tested

The proofs stop at the values and phrases that the views are given. No claim covers what the page
draws or saves, which car a control passes to the rules, or how `dollars` writes an amount.

- Page tests read back the cards, pages, counts, sums and charts, and compare them with figures
  worked out separately from the raw listings. They also try reloads, two tabs, full or unreadable
  storage, edited addresses, narrow screens and random presses.
- All 2,000 estimates, and those of generated markets, are compared with a plain version of the
  method in fairness.tests. With listings left out, so are three models' estimates and listings
  passed over, and those of generated markets. All three are compared while looking further too.
- The counts in "you left out N", the price "With nothing left out or struck out" and the reasons'
  wording are read back. So is where the focus goes when a row is removed, and that a double click
  acts once, on a laptop and at 320 pixels.
- The warning of a rough estimate, "you looked further" and "Nothing further was found." are read
  back, and so is the choice after Reset, "Restore all" and "Bring all back".
- Plots of six and of twelve comparisons are read back, and each dot of a crowded one is pressed, on
  a laptop and on a phone 320 pixels wide. plot_layout.tests checks all 2,000 layouts, by mileage
  and by year, with nothing left out, with Customized and with all six remarks, and each again
  where the car can look further. Dots may overlap, but in those none covers another's middle or is
  nudged over 32 pixels.
  Those are pixels at the usual size of text, and test/text_size.py tries four other sizes.
- A chart's labels are measured in Chromium, for a sample of cars, searches and widths. A row's five
  sums are measured at seven widths, from 320 pixels up.
- On a car's screen, a strike moves neither the plot nor the rows, the control that has the focus is
  in view, and the foretold price is for the car that the pointer or the keyboard came to last.
- test/crash.py kills the browser three seconds after each kind of press, and finds the change kept.

Nothing is proved never to panic. Indexes, sums and ranges that the compiler couldn't prove safe are
checked as the page runs.

## The code

In site/src, the rules are in the files above, which have no vars or views. made_up.stet makes the
listings from a fixed seed. A change there changes the tests' figures, and which cars people's saved
strikes and other choices name. market.stet has the shared state, and app.stet frames the two
screens, search_screen.stet and car_screen.stet. A view's styles and tests are beside it.

The page uses Stet's look, icons, dialog and sheet, data table and pagination. It leaves these parts:

- **range_slider**, since each filter is only a ceiling, and needs one thumb.
- **combobox**, since 15 models fit in a plain select.
- **tooltips** and **zoomable** on the charts. The overview's dots are paths, with no element to hang
  a tooltip on, and the filters already rescale it.
- **tabs** for the plot's axis, which rearranges one picture, so it's the look's segmented control.
- **toasts**, since a strike is undone by the button that made it, and a comparison that's left out
  is listed under the table, with "Bring back".
- **data_table** for the results, which are picture cards in a proved order. The comparisons do use
  it, but with our own layout on a phone, where its cards were too tall.
