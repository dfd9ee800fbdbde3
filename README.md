# Used Cars Fairly Priced

The cheapest car on a list is often just the oldest. This page helps a buyer to find a car that's
cheap for what it is. It works out a usual price for each of 2,000 made-up listings from similar
cars, ranks them by how far they fall below it, and shows the comparisons behind every verdict. A
buyer who thinks that a comparison is a poor one can strike it out, and watch the estimate change.

The page runs in the browser, with no server. It's written in Stet, whose pages are experimental,
and it has been tried only in Chromium.

## Running it

You need `stet`, and node 22.15 or later. The tests also need chromium and python3 on the PATH.

```sh
stet run --watch     # serves the page, and follows your edits
stet prove           # proves the claims
stet test            # runs the tests, which takes several minutes
stet test --scripts  # also runs the scripts in test/
stet release         # proves, tests, and writes the site to site/dist
```

A host has to serve the site at its top, and answer addresses such as `/cars/49` with index.html.

## An example

1. Run `stet run --watch` in this folder, and open http://127.0.0.1:8080. The page lists 2,000 cars.
2. In the filters, set Model to "Arlo Pip". The first card is a 2021 Arlo Pip at $7,300.
3. Press that card. The car is a "Great price", at "$2,394 (25%) below the usual price". Its usual
   price is $9,694, which is the average of the 12 adjusted prices in the table.
4. Row 9 has Premium trim, and this car has only Base. Press that row's "Strike out". The usual
   price falls to $9,639, and the line under it says "$9,694 before you struck out 1".
5. Your browser keeps the strike, so press "Restore all" to return to $9,694.

## The rules

### How a verdict is reached

1. **Find similar cars.** A car's comparisons are the closest 12 other listings of the same model,
   within 3 years and 30,000 miles, closest first. A year apart counts as 12,000 miles apart, ties
   go to the earlier listing, and trim plays no part. Cars with serious damage are compared only
   with each other. Structural and flood damage both count as serious, since parting them would
   leave more cars with no verdict. A cosmetic repair doesn't.
2. **Adjust their prices.** Each one's price goes up by 7% for every year that it's older, 3% for
   every 10,000 miles more that it has done, and 5% for every level that its trim is lower. It goes
   down as much if it's newer, less driven or of a higher trim. The levels are Base, Comfort and
   Premium, and two levels are one adjustment of 10%. All three adjustments are shares of its own
   asking price, and each drops its cents, so +$699.93 is +$699 and −$699.93 is −$699. Nothing is
   adjusted for a seller's remark.
3. **Take the average.** The usual price is the average of the adjusted prices that aren't struck
   out, to the nearest dollar, and half a dollar goes up. With fewer than 5, there's no verdict.
4. **Measure the gap.** The gap is a share of the usual price, to the nearest whole percent, so 4.5%
   either way is 5%. A price is *good* from 5% below usual and *great* from 12%. It's *high* from 5%
   above and *overpriced* from 12%. Any other price is *fair*.

One odd price can pull an average, so a car's screen gives a caution when one more strike could
change its verdict or take it away. Its card gives a warning when more than half of the adjusted
prices that count are below a good or great price ("But 7 of these 12 are cheaper"), or above a high
or overpriced one ("But 6 of these 11 cost more"). An equal price is on neither side. The warning
changes no verdict and no ranking.

### Searching

- A buyer can filter by body, budget, age, mileage, model and damage, which never alters an
  estimate. Ages are counted from 2027. The budget goes to $60,000 in steps of $1,000, then to Any.
- The results can be sorted by the gap in percent or in dollars, or by price, age or mileage. Ties
  keep the listings' order. By gap, cars with no verdict come last.
- The search is kept in the address, so it can be bookmarked or shared. A negative budget, age or
  mileage there counts as Any, and zero is a limit.
- With bodies chosen, the Model list offers Any and their models alone. A model that's already
  chosen stays chosen and listed, so that the buyer sees why nothing is found.
- "Furthest below usual", "Cheapest" and the chart's callout tell of the buyer's choices, and so
  does a card that has a verdict. They say "you struck out N" for a car with strikes, then "you left
  out N" for one with listings passed over, and last "you looked further" for one with a "Further
  away" row.

### Changing the comparisons

A buyer has three ways to change a car's comparisons, and each counts in the ranking. These choices
are kept in the browser, and its tabs share them. They aren't in the address, and the filters' Reset
leaves them alone.

**Striking out** a comparison, by its dot or its row, changes just that one car's estimate. Nothing
takes its place. "Restore" undoes one strike, and "Restore all" undoes all of that car's.

- Pointing at a comparison foretells the price that a press would give. That's for the comparison
  that the pointer or the keyboard came to last.
- A strike stays with its two cars, whatever their row. Leaving out, bringing back and looking
  further never change it. While the struck car isn't among the comparisons, the strike is *hidden*.
  It's neither shown nor counted, and it returns with that car.
- "Restore all" clears hidden strikes too, and brings no listing back. It's disabled while no row is
  struck.
- The price "before you struck out" is what the present comparisons give with no strikes.

**Leaving out** a listing changes every estimate that it was part of. Comparisons are then chosen as
though it weren't listed, so the next closest car within the same limits takes its place.

- A listing is left out while its seller's remark is ticked in "Your comparisons", or while it's
  left out singly with "Leave out everywhere". Unticking undoes the first, "Bring back" undoes the
  second, and each leaves the other. "Bring all back" clears both. Nothing is left out at first.
- "Your comparisons" lists the cars left out singly in the order that they were.
- A left-out listing stays in the results with its own verdict, and says "Left out of comparisons".
  Its screen says why. One that's left out by its remark can still be left out singly there.
- A listing is *passed over* for a car if it's left out, and would be among that car's comparisons
  were it alone brought back, even as a "Further away" row. So a car can have more than 12. Its
  screen lists them under "Left out", closest first, and doesn't plot them. If it has too few cars
  for a verdict, the wording becomes "similar cars left".
- Such a screen also gives the price "With nothing left out or struck out", which keeps any choice
  to look further.

**Looking further** gives a rougher estimate for one car that has too few comparisons.

- A car with fewer than 5 comparisons within the limits of step 1, counting struck ones, has a "Look
  further" button above its table. That fills the table up to 8 rows with the closest other listings
  within 4 years and 60,000 miles, inclusive. They follow the usual rows, closest first. If there
  are none, it says "Nothing further was found."
- Only the years and the miles are widened. The rest of step 1 still holds, a listing that's left
  out stays out, and a verdict still needs 5.
- Each new row is marked "Further away", and is adjusted, plotted, averaged, struck out and left out
  like any other. With any such row, a verdict comes with "This is a rough estimate, since you
  looked further."
- "Stop looking further" removes those rows, and nothing else clears the choice. While the car has 5
  comparisons within the usual limits, the choice does nothing and there's no button. So leaving
  listings out can bring the button, and bringing them back can take it away.

### The charts

- A car can be opened from its card, or from its dot on the search's chart. While the chart's
  callout shows, a click opens the car that it names. A tap opens the nearest dot's.
- The callout stays inside the window's width, from 320 pixels up. It's beside its dot, or over or
  under it where the chart is narrow.
- A car's screen plots its comparisons, and works out each one's adjustments. Marks that might cover
  each other are nudged sideways, and a line joins each to its true mileage. Their prices are never
  moved. Dots may still partly overlap, and a wide screen gets a phone's nudges.
- The labels across a chart never touch. Where there's no room, a year with few cars loses its
  label, and so does every second price or mileage. Each year that's shown is under its own cars.
- In a high-contrast theme, a car's plot, the chosen bodies and the sliders' bars take the theme's
  colors. A struck dot is hollow, and the bars past a limit are fainter.

### Presses and the focus

- When a press removes its own row, the focus goes to the row that's now in its place, or else to
  the nearest one. "Look further" and a car's own "Leave out everywhere" keep the focus as they
  change.
- On a car's screen, the control that has the focus is in view, and a strike moves neither the plot
  nor the rows.
- A double click or tap acts once if it removes its row, leaves out or brings back the car on the
  screen, or starts or stops looking further. The focus stays where its first half put it.
- One on a link, or on anything else that leads to another screen, acts once too. Its second half
  presses nothing, selects nothing and leaves the focus alone, and one Back returns.
- The browser says which clicks are a pair. Two taps are also a pair if they're within half a second
  and 30 pixels of each other. Any other press acts, however soon it comes.
- A swipe that scrolls changes no filter, even if it begins on a slider. A finger sets a slider once
  it moves sideways, or when it's lifted from a tap on the track.

## Known limits

- With the browser's text set to "Large" or more on a laptop, the "Strike out" buttons are cut off.
- In a window 320 pixels wide with a scroll bar, a strike can move the rows.
- A tap that only stops a coasting page sets a slider if it lands on one.
- A two-finger swipe that begins on a slider may set it, and not scroll.
- The page needs a window at least 20 rem wide. In a narrower one, a callout may spill its words.

## What's proved

Stet proves these for any listings, any filters and any of the buyer's choices. The proofs cover the
calculations, and not the screens that use them. Nor do they show that a calculation never stops
with an error, since indexes, sums and ranges that couldn't be proved safe are checked as it runs.

| Comparisons and verdicts | Claims in site/src |
|-|-|
| The comparisons are exactly those of step 1, in its order. So a car is never among its own, and cars with serious damage are compared only with each other. | similarity.stet, appraisals.stet |
| A car's own listing can't sway its estimate. Nor can a wreck sway a sound car's, or a sound car a wreck's. | fairness.stet |
| No listing counts twice for one car. This needs the listings' ids to differ, and the page's 2,000 do. | similarity.stet, made_up.stet |
| Each price is adjusted as step 2 says. An adjustment never goes the wrong way, and together they move a price by at most 40%, or 56% for a "Further away" row. | comparisons.stet, appraisals.stet |
| The usual price is the average of step 3, and is missing only when that step says so. | appraisals.stet |
| The gap has the right dollars and percentage, above or below, and the verdicts begin where step 4 says. | verdicts.stet, words.stet |
| A good or great price is below at least one of the adjusted prices that count. A high or overpriced one is above at least one. | appraisals.stet |
| A card's warning comes exactly when it should, with the right counts. So does a screen's caution, though which comparison it names is only tested. | words.stet, cautions.stet |

| Searching and plotting | Claims in site/src |
|-|-|
| Whatever the filters and the order, a car has the estimate that the whole market gives it. | search.stet |
| The results have every listing that passes the filters, once, and no other. They're in the chosen order, ties included. | search.stet |
| The Model list has just the models that it should. | search.stet |
| By mileage, nudging puts the numbered dots and the car's diamond at least 16 pixels apart, across or up. The rings for asking prices aren't nudged, and can be hidden. Where the dots start, and how far they move, are only tested. | crowding.stet |

| The buyer's choices | Claims in site/src |
|-|-|
| A row is struck exactly when the buyer has struck that listing out for that car. | appraisals.stet |
| Striking out or restoring changes no other strike, and no other car's estimate. | strikes.stet, choice_proofs.stet |
| It gives the price that was foretold, or no verdict if that was foretold, unless another tab changes something in between. | choice_proofs.stet, words.stet |
| The price "before you struck out" is right, and "Restore all" brings it back. | choice_proofs.stet, words.stet |
| Either reason leaves a listing out, and nothing else does. Changing one remark or one single listing leaves the others alone. | left_out.stet |
| A left-out listing is among no car's comparisons, and sways no estimate. With nothing left out, the whole market is used. | appraisals.stet, fairness.stet |
| A car's "Left out" list has exactly the listings that are passed over, in order. If it's empty, leaving out hasn't changed that car's comparisons. This too needs the ids to differ. | passing_over.stet, passing_over_proofs.stet, appraisals.stet |
| Only a car with too few comparisons can look further, and every such car can. For any other, the choice changes nothing. | choice_proofs.stet |
| Looking further adds exactly the rows that it should, and only those count as "Further away". It keeps every row that the car had, with its place, its sums and its strike. | similarity.stet, appraisals.stet, choice_proofs.stet |
| Looking further, or stopping, changes no other car's choice or estimate. Until a buyer looks further, and once they stop, the estimate comes from step 1's comparisons alone. | choice_proofs.stet, looked_further.stet, similarity.stet |

## What's only tested

Every other rule is only tested, on the cases that the tests try. This is what they give you.

- **The screens show the right answers.** They use the whole market with the buyer's own filters and
  choices, and each button acts on the right car. Their amounts, verdicts and wording match figures
  that were worked out separately. All 2,000 estimates match a second, plain version of the method.
- **The buyer's choices are kept.** They outlast a reload, and a browser that's killed three seconds
  later. Two tabs don't lose each other's, and the page works when storage is full or unreadable.
  It's also only tested that "Bring all back" clears everything that's left out, and that the other
  choices never change a saved strike.
- **The page fits, and can be read.** That's measured on sample screens from 320 pixels up, at five
  sizes of text and in both high-contrast themes. On all 2,000 plots, no dot covers another's middle
  or is nudged over 32 pixels, at the usual size of text. That's tried with nothing left out, with
  "Customized" ticked and with all six remarks, and again while looking further.
- **Presses, swipes and the focus follow their rules,** by mouse, finger and keyboard. The fingers
  and the themes are Chromium's emulated ones, and no real phone was tried.

## The code

The code is in site/src, and a file's styles and tests are beside it.

| To find | Look in |
|-|-|
| the listings | made_up.stet, which makes them from a fixed seed |
| how an estimate is made | appraisals.stet, which calls selection.stet to pick the comparisons and comparisons.stet to adjust them |
| what the buyer has chosen | choices.stet, and market.stet for where it's saved |
| the screens | search_screen.stet and car_screen.stet, inside app.stet's frame |
| how presses are handled | double_clicks.stet, row_focus.stet and finger.stet |

A change to made_up.stet changes the tests' figures, and which cars people's saved choices name.
The rules' files have no vars or views, and only double_clicks.stet uses the browser's own API.

Spec functions, the numbers spelled out in claims, and plain_method.tests repeat the rules on
purpose. Keep them apart from the code that they check, so that one slip can't change both.

The page uses Stet's look, icons, dialog and sheet, data table and pagination. It leaves these parts:

- **range_slider** isn't used, since each filter is only a ceiling, and needs one thumb.
- **combobox** isn't needed, since 15 models fit in a plain select.
- **tooltips** and **zoomable** don't suit the charts. The search's dots are paths, with no element
  to hang a tooltip on, and the filters already rescale it.
- **tabs** would be wrong for the plot's axis, which rearranges one picture. That's the look's
  segmented control.
- **toasts** aren't needed, since a strike is undone by the button that made it, and a comparison
  that's left out is listed under the table, with "Bring back".
- **data_table** isn't used for the results, which are picture cards in a proved order. The
  comparisons do use it, but with our own layout on a phone, where its cards were too tall.
