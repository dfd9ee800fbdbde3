# Used Cars Fairly Priced

The cheapest car on a list is often just the oldest. This page ranks 2,000 made-up listings by how
far each falls below comparable cars, and shows the comparisons behind every verdict. It runs in the
browser, with no server. It's written in Stet, whose pages are experimental, and it has been tried
only in Chromium.

- **Search** by body, budget, age, mileage, model and damage, and sort by the gap in percent or in
  dollars. The search is kept in the address, so it can be bookmarked or shared.
- **Open a car** from its card, or from its dot on the chart, to see its comparisons plotted and
  each one's adjustment worked out. Marks that might cover each other are nudged sideways, and a
  line joins each to its true mileage. Their prices are never moved.
- **Strike out** a poor comparison by its dot or its row, and the estimate follows. Your strikes are
  kept in your browser, count in the ranking, and change only that one car's estimate.
- **Leave out** listings that shouldn't count for any car, by their seller's remark in "Your
  comparisons", or singly with "Leave out everywhere". The next closest cars take their places.
- **Look further** for a car with too few comparisons, to get a rougher estimate from listings up to
  4 years and 60,000 miles apart.

```sh
stet run --watch     # serves the page
stet prove           # proves the claims
stet test            # runs the tests, some of them in Chromium
stet test --scripts  # also runs those in test/, which need python3 and chromium on the PATH
stet release         # writes the site to site/dist
```

A host has to serve the site at its top, and answer addresses such as `/cars/49` with index.html.

## How a verdict is reached

The brief leaves these numbers open. The rate for trim is the owner's, and the rest are our choices.

1. A car's comparisons are the closest 12 listings of the same model, within 3 years and 30,000
   miles. A year apart counts as 12,000 miles apart, and ties go to the earlier listing. Trim plays
   no part in this. They're chosen as though the listings that are left out weren't there. A
   buyer can widen the limits for a car with too few, as "Looking further" says below.
2. Each one's price goes up by 7% for every year that it's older, 3% for every 10,000 miles more
   that it has done, and 5% for every level that its trim is lower: Base, Comfort, Premium. It goes
   down as much if it's newer, less driven or of a higher trim. All three adjustments are shares of
   its own asking price, and each drops its cents, so +$699.93 is +$699 and −$699.93 is −$699. Two
   levels of trim are one adjustment of 10%.
3. The usual price is the average of those that aren't struck out, to the nearest dollar, and half a
   dollar goes up. A struck car isn't replaced.
4. The gap is a share of the usual price, to the nearest whole percent, so 4.5% either way is 5%. A
   price is *good* from 5% below usual and *great* from 12%, *high* from 5% above and *overpriced*
   from 12%, and otherwise *fair*.

Structural and flood damage are serious, and a cosmetic repair isn't. The two serious kinds are
compared with each other, since parting them would leave more cars with no verdict. Nothing is
adjusted for a seller's remark. Ages are counted from 2027.

One odd price can pull an average, so a car's screen says when its verdict hangs on a single
comparison. Its card warns when more than half of the adjusted prices that count are below a good or
great price ("But 7 of these 12 are cheaper"), or above a high or overpriced one ("But 6 of these 11
cost more"). An equal price is on neither side. The warning changes no verdict and no ranking.

## Leaving out, and striking out

| | Strike out | Leave out |
|-|-|-|
| Changes | one car's estimate | every estimate that the listing was part of |
| Its place | stays empty | goes to the next closest car, within the same limits |
| Undone by | Restore, or Restore all | unticking its remark, Bring back, or Bring all back |

- A listing is left out while its remark is ticked, or while it's left out singly. Undoing one leaves
  the other, and "Bring all back" clears both. Nothing is left out at first.
- These choices are kept in the browser, as strikes are, and tabs share them. They aren't in the
  address, and the filters' Reset leaves them.
- "Your comparisons" lists the cars left out singly in the order that they were.
- A left-out listing stays in the results with its own verdict, and says "Left out of comparisons".
  Its screen says why. One that's left out by its remark can still be left out singly there.
- A listing is *passed over* for a car if it's left out, and would be among that car's comparisons
  were it alone brought back. So a car can have more than 12. Its screen lists them under "Left out",
  closest first, doesn't plot them, and gives the price "With nothing left out or struck out". They
  are the N in "you left out N", and with too few cars they make the wording "similar cars left".
- A strike stays with its two cars, whatever their row, and leaving out or bringing back never
  changes it. While the struck car isn't among the comparisons, the strike is neither shown nor
  counted. The price "before you struck out" is from the present comparisons.
- "Restore all" clears that car's hidden strikes too, and brings no listing back. It's disabled while
  no row is struck, since a hidden strike isn't shown.
- When a press removes its own row, the focus goes to the row that's now in its place, or else to the
  nearest one. A double click acts once, and leaves the focus there.

## Looking further

- A car with fewer than 5 comparisons within the usual limits, counting struck ones, has a "Look
  further" button above its table. That fills the table up to 8 rows with the closest other listings
  of the same model, within 4 years and 60,000 miles, inclusive. They follow the usual rows, closest
  first, with closeness and ties as in step 1. If there are none, it says "Nothing further was found."
- **Only the years and the miles are widened.** Cars with serious damage are still compared only with
  each other. Nor is a car its own comparison, and a listing that's left out stays out.
- Each new row is marked "Further away", and is adjusted, plotted, averaged, struck out and left out
  like any other. Its price may move by up to 56%. A verdict still needs 5, and counts in the ranking.
- With any such row, a verdict comes with "This is a rough estimate, since you looked further."
- "Stop looking further" removes those rows. Their strikes are hidden, and return with them, unless
  "Restore all" has cleared them meanwhile. A double click acts once, and the button keeps the focus.
- The choice is that one car's. It's kept in the browser as strikes are, and only that button clears
  it. While the car has 5 comparisons within the usual limits, the choice does nothing and there's no
  button. So leaving listings out can bring the button, and bringing them back can take it away.
- While a buyer looks further, a left-out listing that would be a "Further away" row is passed over
  too. The price "With nothing left out or struck out" keeps the choice to look further.

## The filters and the charts

- The budget goes to $60,000 in steps of $1,000, and then to Any.
- A swipe that scrolls changes no filter, even if it begins on a slider. A finger sets a slider once
  it moves sideways, or when it's lifted from a tap on the track.
- A negative budget, age or mileage in the address counts as Any. Zero is a limit.
- With bodies chosen, the Model list offers Any and their models alone. A model that's already
  chosen stays chosen and listed, so that the buyer sees why nothing is found.
- "Furthest below usual", "Cheapest" and the chart's callout add "you struck out N" for a car with
  strikes, then "you left out N" for one with listings passed over, and last "you looked further"
  for one with a "Further away" row. So does a card that has a verdict.
- While the chart's callout shows, a click opens the car that it names. A tap opens the nearest dot's.
- The callout stays inside the window's width, from 320 pixels up. It's beside its dot, or over or
  under it where the chart is narrow.
- A plot's dots may partly overlap, and a wide screen gets a phone's nudges.
- The labels across a chart never touch. Where there's no room, a year with few cars loses its
  label, and so does every second price or mileage. Each year that's shown is under its own cars.
- In a high-contrast theme, a car's plot, the chosen bodies and the sliders' bars take the theme's
  colors. A struck dot is hollow, and the bars past a limit are fainter.

## Double clicks

- A double click or tap on a link, or on anything else that leads to another screen, acts once. Its
  second half presses nothing, selects nothing and leaves the focus alone, and one Back returns.
- The browser says which clicks are a pair. Two taps are also a pair if they're within half a second
  and 30 pixels of each other. Any other press acts, however soon it comes.

## Known limits

- With the browser's text set to "Large" or more on a laptop, the "Strike out" buttons are cut off.
- In a window 320 pixels wide with a scroll bar, a strike can move the rows.
- A tap that only stops a coasting page sets a slider if it lands on one.
- A two-finger swipe that begins on a slider may set it, and not scroll.
- The page needs a window at least 20 rem wide. In a narrower one, a callout may spill its words.

## The rules, and what's proved

These rules are proved for any listings, filters and strikes, whatever is left out and whether or not
the buyer looks further. The proofs cover the calculations, and not the screens that use them. So it's
only tested that:

- each screen uses the whole market, with the buyer's own filters and saved choices;
- each button acts on the right car, and the browser keeps the change;
- the answers are shown correctly, including amounts, verdicts' names and colors, and warnings.

Nor is it proved that a calculation never stops with an error. Indexes, sums and ranges that the
compiler couldn't prove safe are checked as the page runs.

| Choosing the comparisons | Claims in site/src |
|-|-|
| A car is never among its own comparisons. | appraisals.stet |
| Cars with serious damage are compared only with each other. | appraisals.stet |
| A car's own listing can't sway its estimate. Nor can a wreck sway a sound car's, or a sound car a wreck's. | fairness.stet |
| The comparisons are exactly those of step 1, closest first, and a tie goes to the earlier listing. | similarity.stet |
| No listing counts twice for one car. This needs the listings' ids to differ, and the page's 2,000 do. | similarity.stet, made_up.stet |

| Prices and verdicts | Claims in site/src |
|-|-|
| Each comparison's price is adjusted for year, mileage and trim, as in step 2. | comparisons.stet, appraisals.stet |
| An adjustment never goes the wrong way. Together they move a price by at most 40%, or 56% for a "Further away" row. | comparisons.stet |
| The usual price is the average of the adjusted prices that aren't struck out, rounded as in step 3. | appraisals.stet |
| There's a verdict if 5 or more comparisons aren't struck out, and none with fewer. | appraisals.stet |
| The gap has the right dollars and percentage, above or below. The verdicts begin at the percentages of step 4. | verdicts.stet, words.stet |
| A good or great price is below at least one of the adjusted prices that count. A high or overpriced one is above at least one. | appraisals.stet |
| A car gets a warning, with the right counts, exactly when more than half of those prices are against its verdict. | words.stet |
| A car gets a caution exactly when one more strike could change its verdict or take it away. Which comparison it names is only tested. | cautions.stet |

| Searching and plotting | Claims in site/src |
|-|-|
| Filtering and sorting never alter an estimate. | search.stet |
| The results have every listing that passes the filters, once, and no other. | search.stet |
| The results are in the chosen order, and ties keep the listings' order. By gap, cars with no verdict come last. | search.stet |
| The Model list has the chosen bodies' models and the chosen model. With no body chosen, it has them all. | search.stet |
| By mileage, nudging puts the numbered dots and the car's diamond at least 16 pixels apart, across or up. The rings for asking prices aren't nudged, and can be hidden. Where the dots start, and how far they move, are only tested. | crowding.stet |

| Striking out | Claims in site/src |
|-|-|
| Striking out or restoring a comparison changes no other strike, and no other car's estimate. | strikes.stet, choice_proofs.stet |
| A strike stays with the listing that was struck, whichever row it moves to. | appraisals.stet |
| Striking out or restoring gives the price that was foretold, or no verdict if that was foretold, unless another tab changes something in between. | choice_proofs.stet, words.stet |
| The price "before you struck out" is what the present comparisons give with no strikes. "Restore all" brings it back. | choice_proofs.stet, words.stet |

| Leaving out | Claims in site/src |
|-|-|
| A listing is left out exactly while its remark is ticked or it's left out singly. Changing one such choice leaves the others alone. | left_out.stet |
| A left-out listing is among no car's comparisons, and every estimate is as though it weren't listed. With nothing left out, the whole market is used. | appraisals.stet, fairness.stet |
| A car's "Left out" list has exactly the left-out listings that would be its comparisons if brought back alone, closest first. If that list is empty, leaving out hasn't changed its comparisons. This too needs the ids to differ. | passing_over_proofs.stet, appraisals.stet |

That "Bring all back" clears every choice, and that leaving out and bringing back never change a
saved strike, are only tested.

| Looking further | Claims in site/src |
|-|-|
| A car can look further exactly when it has fewer than 5 comparisons within the usual limits, counting struck ones. With 5 or more, the choice changes nothing. | choice_proofs.stet |
| It fills the table up to 8 rows with the closest other listings within 4 years and 60,000 miles, and widens no other rule. Only the added rows count as "Further away". | similarity.stet, appraisals.stet |
| It keeps every comparison that the car had, with its place, its sums and its strike. | choice_proofs.stet |
| Looking further, or stopping, changes no other car's choice or estimate. | choice_proofs.stet, looked_further.stet |
| Until a buyer looks further, and once they stop, the estimate comes from step 1's comparisons alone. | choice_proofs.stet, similarity.stet |

## What's only tested

- Page tests read back the cards, pages, counts, sums and charts, and compare them with figures
  worked out separately from the raw listings. They also try reloads, two tabs, full or unreadable
  storage, edited addresses, narrow screens and random presses.
- All 2,000 estimates, and those of generated markets, are compared with a plain version of the
  method in plain_method.tests. With listings left out, so are three models' estimates and listings
  passed over, and those of generated markets. All three are compared while looking further too.
- The counts in "you left out N", the price "With nothing left out or struck out" and the reasons'
  wording are read back. So is where the focus goes when a row is removed, and that a double click
  acts once, on a laptop and at 320 pixels.
- The warning of a rough estimate, "you looked further" and "Nothing further was found." are read
  back, and so is the choice after Reset, "Restore all" and "Bring all back".
- Plots of six and of twelve comparisons are read back, and each dot of a crowded one is pressed, on
  a laptop and on a phone 320 pixels wide. plot_layout.tests checks all 2,000 layouts, by mileage
  and by year, with nothing left out, with Customized and with all six remarks, and each again
  where the car can look further. Dots may overlap, but in those none covers another's middle or is
  nudged over 32 pixels.
  Those are pixels at the usual size of text, and test/text_size.py tries four other sizes.
- A chart's labels are measured in Chromium, for a sample of cars, searches and widths. A row's five
  sums are measured at seven widths, from 320 pixels up.
- On a car's screen, a strike moves neither the plot nor the rows, apart from the known limit above.
  The control that has the focus is in view, and the foretold price is for the car that the pointer
  or the keyboard came to last.
- Clicks among the chart's dots open the callout's car, at five densities. test/double_press.py tries
  each way to open a car, by mouse and by finger, and aims a second half at each kind of control.
- Swipes that begin on each slider, straight or slanting, leave the search alone. The fingers are
  Chromium's emulated ones, and no real phone was tried.
- test/callouts.py measures every dot's callout at 320 and 390 pixels, and a sample in wider windows.
- test/forced_colors.py measures the contrast of the marks and the words, in pictures of Chromium's
  light and dark high-contrast themes.
- test/crash.py kills the browser three seconds after each kind of press, and finds the change kept.

## The code

In site/src, the rules are in the files above, which have no vars or views. made_up.stet makes the
listings from a fixed seed. A change there changes the tests' figures, and which cars people's saved
strikes and other choices name. market.stet has the shared state, and app.stet frames the two
screens, search_screen.stet and car_screen.stet. A view's styles and tests are beside it.
double_clicks.stet is the only file that uses the browser's own API, to hear a press before the
control under it does.

The page uses Stet's look, icons, dialog and sheet, data table and pagination. It leaves these parts:

- **range_slider**, since each filter is only a ceiling, and needs one thumb.
- **combobox**, since 15 models fit in a plain select.
- **tooltips** and **zoomable** on the charts. The overview's dots are paths, with no element to hang
  a tooltip on, and the filters already rescale it.
- **tabs** for the plot's axis, which rearranges one picture, so it's the look's segmented control.
- **toasts**, since a strike is undone by the button that made it, and a comparison that's left out
  is listed under the table, with "Bring back".
- **data_table** for the results, which are picture cards in a proved order. The comparisons do use
  it, but with our own layout on a phone, where its cards were too tall.
