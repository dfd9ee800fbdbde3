# Reviews

## 2027-01-08, of bb672b0

No wrong price, verdict or ranking was found, and nothing saved was lost. There are three small bugs
in how the page behaves under a mouse.

### Bugs, worst first

1. **A double click on a card can open a different car.**
   - Input: with nothing saved, open `/` at 1280 × 800. Double-click the first card's picture at
     (600, 535), which is just over the car's roof. Gaps of 80, 150 and 300 ms all do it.
   - Right answer: /cars/1069, the 2021 Arlo Pip at $7,300, a "Great price". That's the card that was
     pressed, and README.md says "Open a car from its card".
   - What it did: it ended on /cars/1972, a 2021 Arlo Pip at $11,000, a "High price". That's row 3 of
     car 1069's comparisons. The heading is the same, so the buyer may not see that it's another car.
     It happens where a comparison's link comes under the pointer, as it did in 1 of 70 double clicks
     at random places on cards.
2. **In a narrow window, the chart's callout runs off the screen.** This is with a mouse.
   - Input: open `/` in a window 320 pixels wide, and point at a dot near $21,000 on the "Usual" line.
   - Right answer: the whole callout can be read. The ticket has it tell of looking further, and says
     "It works at 320 pixels."
   - What it did: it read "2021 Dunmore Ric", with the price cut off, and the page grew a sideways
     scroll bar. Just right of the chart's middle, the callout runs 25 pixels off the left edge. At 390
     pixels it still runs off the right, and at 500 it fits.
3. **In a window 320 pixels wide with a scroll bar, a strike can move the rows.**
   - Input: open /cars/837 at 320 × 800 with a mouse, and scroll so that row 1 and the words under the
     plot are both in view. Click the middle of row 1's "Strike out", and a second later click in the
     same place.
   - Right answer: the row stays put, and the second click restores it. README.md says "a strike
     moves neither the plot nor the rows".
   - What it did: the rows dropped by 20 pixels, the second click missed, and row 1 stayed struck.
     The rows move on /cars/123 too. They didn't at 335 pixels, or on a phone, whose scroll bar takes
     no room.

### For the owner to decide

- **Should looking further compare wrecks with sound cars?** The ticket says "Any will do", and the
  brief says that cars with serious damage are compared only with each other. The page follows the
  brief, which is the safer reading. Of the 96 cars with no verdict, 73 are wrecks, and 32 of the 96
  still have none after looking further.
- **Should "Restore all" clear the hidden strikes of further rows?** The ticket says that those
  strikes "return with them". If a buyer stops looking further, and then presses "Restore all" to undo
  a strike that they can see, the hidden ones go too, with no word of it. README.md says so, and it
  matches the rule for left-out listings.

### What was tried

All of it was on the built site, in Chromium, against a separate model written in Python.

- About 1,070 random presses, by mouse at 1280 and 900 pixels and by touch at 320. They mixed strikes,
  leaving out, bringing back, remarks, looking further and sorted tables. The rows, sums, verdict and
  listings passed over matched after each. After each of the three runs, all 2,000 cards matched in
  both orders by gap.
- 100 foretold prices, 12 searches with each limit exactly on a car, "Bring all back", and 21 odd
  addresses.
- About 1,200 double clicks and taps on "Look further", "Stop looking further", "Leave out everywhere"
  and "Bring back", at four widths. Each acted once. Double clicks on cards, the chart's dots and
  "Done" saved nothing by mistake.
- Two tabs, a frozen tab, a tab brought back by Back, and a browser killed twice. Every choice was kept.
- All 2,000 listings left out, and saved ids that repeat or name no car. The search opened within a
  second.
