# Used Cars Fairly Priced

The cheapest car on a list is often just the oldest. This page ranks 2,000 made-up listings by how
far each falls below comparable cars, and shows the comparisons behind every verdict. It runs in the
browser, with no server. It's written in Stet, whose pages are experimental, and it has been tried
only in Chromium.

- **Search** by body, budget, age, mileage, model and damage, and sort by the gap in percent or in
  dollars. The search is kept in the address, so it can be bookmarked or shared.
- **Open a car** from its card, or from its dot on the chart, to see its comparisons plotted and
  each one's adjustment worked out.
- **Strike out** a poor comparison by its dot or its row, and the estimate follows. Your strikes are
  kept in your browser, count in the ranking, and change only that one car's estimate.

```sh
stet run --watch    # serves the page
stet prove          # proves the claims
stet test           # runs the tests, some of them in Chromium
stet release        # writes the site to site/dist
```

A host has to serve the site at its top, and answer addresses such as `/cars/49` with index.html.

## How a verdict is reached

The brief leaves these numbers open, so they're our choices.

1. A car's comparisons are the closest 12 listings of the same model, within 3 years and 30,000
   miles. A year apart counts as 12,000 miles apart, and ties go to the earlier listing.
2. Each one's price goes up by 7% for every year that it's older, and 3% for every 10,000 miles more
   that it has done. It goes down as much if it's newer or less driven. Both adjustments are shares
   of its own asking price, and each drops its cents, so +$699.93 is +$699 and −$699.93 is −$699.
3. The usual price is the average of those that aren't struck out. A struck car isn't replaced.
4. The gap is rounded to a whole percent. A price is *good* from 5% below usual and *great* from
   12%, *high* from 5% above and *overpriced* from 12%, and otherwise *fair*.

Structural and flood damage are serious, and a cosmetic repair isn't. Nothing is adjusted for trim
or for a seller's remark. One odd price can pull an average, so a car's screen says when its verdict
hangs on a single comparison. Ages are counted from 2027.

## The rules, and what's proved

These are proved for any listings, strikes and filters, for calls that return.

| Rule | Claims in site/src |
|-|-|
| A car is never among its own comparisons. | appraisals.stet |
| Cars with serious damage are compared only with each other. | appraisals.stet |
| With fewer than 5 comparisons left there's no estimate, and so no verdict. With 5 or more there's always one. | appraisals.stet |
| Filtering and sorting never alter an estimate. That the screens appraise against the whole market is only tested. | search.stet |
| Adding a car's own listing to the market doesn't change its estimate. Nor does adding a wreck for a sound car, or a sound car for a wreck. | fairness.stet |
| The usual price is the average of the adjusted prices that count, to the nearest dollar. | appraisals.stet |
| No price is called good or great unless a comparison that counts is dearer once adjusted, nor high or overpriced unless one is cheaper. | appraisals.stet |
| The verdicts begin at the percentages above. | verdicts.stet |
| An adjustment never goes the wrong way, and together they move a price by at most 30%. The exact rates are only tested. | comparisons.stet |
| No comparable car is passed over for one that's less alike. What's comparable, and how likeness is measured, are only tested. | similarity.stet |
| The results have each car that the filters allow once, in order. By gap, those with no verdict come last. What a filter allows is only tested. | search.stet |
| Striking out or restoring a comparison leaves the other strikes alone. | strikes.stet |

## What's only tested

No claim covers what the page draws or saves. Page tests read back the cards, counts, sums and
charts, and compare them with figures worked out separately from the raw listings. They also try
reloads, two tabs, full or unreadable storage, edited addresses, narrow screens and random presses.
All 2,000 estimates, and those of generated markets, are compared with a plain version of the method
in fairness.tests.

## The code

In site/src, the rules are in the files above, which have no vars or views. made_up.stet makes the
listings from a fixed seed. A change there changes the tests' figures, and which cars people's saved
strikes name. market.stet has the shared state, and app.stet frames the two screens,
search_screen.stet and car_screen.stet. A view's styles and tests are beside it.

The page uses Stet's look, icons, dialog, data table and pagination. It leaves these parts:

- **range_slider**, since each filter is only a ceiling, and needs one thumb.
- **combobox**, since 15 models fit in a plain select.
- **tooltips** and **zoomable** on the charts. The overview's dots are paths, with no element to hang
  a tooltip on, and the filters already rescale it.
- **tabs** for the plot's axis, which rearranges one picture, so it's the look's segmented control.
- **toasts**, since a strike is undone by the button that made it.
- **data_table** for the results, which are picture cards in a proved order. The comparisons do use
  it, but with our own layout on a phone, where its cards were too tall.
