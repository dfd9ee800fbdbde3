# Reviews

## 2027-01-08, of bb672b0

No wrong price, verdict or ranking was found, and nothing saved was lost. There are three small bugs
in how the page behaves under a mouse.

### Bugs, worst first

1. **A double click on a card can open a different car.**
   - Input: with nothing saved, open `/` at 1280 × 800. Double-click the first card's picture at
     (600, 535), which is just over the car's roof. Gaps of 80, 150 and 300 ms all do it.
   - Right answer: /cars/1069, the 2021 Arlo Pip at $7,300, a "Great price". That's the card that was
     pressed, and README.md says "Open a car from its card".
   - What it did: it ended on /cars/1972, a 2021 Arlo Pip at $11,000, a "High price". That's row 3 of
     car 1069's comparisons. The heading is the same, so the buyer may not see that it's another car.
     It happens where a comparison's link comes under the pointer, as it did in 1 of 70 double clicks
     at random places on cards.
2. **In a narrow window, the chart's callout runs off the screen.** This is with a mouse.
   - Input: open `/` in a window 320 pixels wide, and point at a dot near $21,000 on the "Usual" line.
   - Right answer: the whole callout can be read. The ticket has it tell of looking further, and says
     "It works at 320 pixels."
   - What it did: it read "2021 Dunmore Ric", with the price cut off, and the page grew a sideways
     scroll bar. Just right of the chart's middle, the callout runs 25 pixels off the left edge. At 390
     pixels it still runs off the right, and at 500 it fits.
3. **In a window 320 pixels wide with a scroll bar, a strike can move the rows.**
   - Input: open /cars/837 at 320 × 800 with a mouse, and scroll so that row 1 and the words under the
     plot are both in view. Click the middle of row 1's "Strike out", and a second later click in the
     same place.
   - Right answer: the row stays put, and the second click restores it. README.md says "a strike
     moves neither the plot nor the rows".
   - What it did: the rows dropped by 20 pixels, the second click missed, and row 1 stayed struck.
     The rows move on /cars/123 too. They didn't at 335 pixels, or on a phone, whose scroll bar takes
     no room.

### For the owner to decide

- **Should looking further compare wrecks with sound cars?** The ticket says "Any will do", and the
  brief says that cars with serious damage are compared only with each other. The page follows the
  brief, which is the safer reading. Of the 96 cars with no verdict, 73 are wrecks, and 32 of the 96
  still have none after looking further.
- **Should "Restore all" clear the hidden strikes of further rows?** The ticket says that those
  strikes "return with them". If a buyer stops looking further, and then presses "Restore all" to undo
  a strike that they can see, the hidden ones go too, with no word of it. README.md says so, and it
  matches the rule for left-out listings.

### What was tried

All of it was on the built site, in Chromium, against a separate model written in Python.

- About 1,070 random presses, by mouse at 1280 and 900 pixels and by touch at 320. They mixed strikes,
  leaving out, bringing back, remarks, looking further and sorted tables. The rows, sums, verdict and
  listings passed over matched after each. After each of the three runs, all 2,000 cards matched in
  both orders by gap.
- 100 foretold prices, 12 searches with each limit exactly on a car, "Bring all back", and 21 odd
  addresses.
- About 1,200 double clicks and taps on "Look further", "Stop looking further", "Leave out everywhere"
  and "Bring back", at four widths. Each acted once. Double clicks on cards, the chart's dots and
  "Done" saved nothing by mistake.
- Two tabs, a frozen tab, a tab brought back by Back, and a browser killed twice. Every choice was kept.
- All 2,000 listings left out, and saved ids that repeat or name no car. The search opened within a
  second.

## 2027-01-08, second review, of efcbf0c

The code is the same as above, so this review looked where that one didn't, and didn't work the prices
out again. It found four more bugs. Two open the wrong car, and two hide part of the page under a
reader's own display settings. None changes an estimate or anything saved. The three above are still open.

### Bugs, worst first

1. **On a high-density screen, a click on the chart can open a different car from the one its callout
   names.**
   - Input: start Chromium with `--force-device-scale-factor=2`, and open `/` at 1280 × 800 with nothing
     saved. Rest the mouse at (516.5, 289.5), which is a whole pixel of that screen. The callout says
     "2019 Kessa Finch, $9,450", with no damage. Click once, without moving.
   - Right answer: that Finch. README.md says "Open a car from its card, or from its dot on the chart".
   - What it did: it opened /cars/320, a 2018 Dunmore Ridge at $9,350, with structural damage. Of 100
     clicks within 2 pixels of a random dot, 14 opened the wrong car at a scale of 2, and 25 at 1.5.
     None did at a scale of 1.
2. **A double click on a comparison's link usually opens a different car.** It's like the first review's
   bug 1, but it's on a car's screen, and far more frequent.
   - Input: with nothing saved, open /cars/1069 at 1280 × 800. Without scrolling, double-click row 1's
     link, "2021 · 76,478 mi". Gaps of 80, 150 and 300 ms all do it.
   - Right answer: /cars/273, the 2021 Arlo Pip at $8,650, a "Great price". That's the link that was
     pressed.
   - What it did: it ended on /cars/676, a 2021 Arlo Pip at $10,050, a "Fair price", under the same
     heading. On row 2's link it ends back on /cars/1069, so the link seems dead. On random cars, 49 of
     60 double clicks on one of the first five links ended on the wrong car.
3. **In a high-contrast theme, the car is missing from its own plot.**
   - Input: turn on forced colors, as Windows' contrast themes do. DevTools can emulate
     `forced-colors: active`. Open /cars/1069, and then `/?body=suv`.
   - Right answer: the plot shows the car at $7,300 among its comparisons, since that gap is what the
     plot is for, and the chosen body's name can be read.
   - What it did: in both the light and the dark theme, the car's diamond can't be seen, on the plot or
     in the legend. Nor can the lines that join asking prices to adjusted ones. On the search, "SUV" is
     white on pale green, or black on dark green. In the light theme, the sliders' bars were gone too.
4. **With larger text on a laptop, every "Strike out" button is cut off.**
   - Input: set Chromium's font size to "Very large" (`--blink-settings=defaultFontSize=24`), and open
     /cars/1069 in a window 1280 or 1920 pixels wide.
   - Right answer: the whole button shows, as it does at the usual size.
   - What it did: each button ends partway through "out", and nothing scrolls to the rest. At "Large"
     (20 pixels) its right end is cut, but the words can be read. It was so on all 49 cars tried.

### For the owner to decide

- **Should scrolling over a slider change the search?** On a phone with the filters open, a swipe up
  that began on the middle of the Budget slider scrolled the page, and also set the budget from Any to
  $31,000. The slider does show the new limit, but a buyer who is scrolling past may not see it.

### What was tried

All of it was on the built site, in Chromium.

- All 2,000 cars' screens on a phone 320 pixels wide, and 286 at each of 390, 768 and 1170, looking
  further wherever that's offered. Every dot, ring, diamond and usual line agreed with the axes and the
  table, and nothing spilled. Striking out every row, on about 1,500 of those screens, moved nothing.
  With a mouse at 320 pixels, the first review's bug 3 showed on 14 of 23 cars.
- Back, reloads, links in "Your comparisons", 400 moves of a dragged slider, and the keyboard on the
  filters, the pages and a car's screen. The search was kept, and a held Enter acted once.
- 65 taps on dots, each of which struck out its own car. Double clicks and taps on "Back to results",
  the page buttons and "Show all cars" each acted once.
- Storage that's blocked, or full and then freed, and a network that's slow, cut or failing. The page
  said when it couldn't save or load, and caught up once there was room or a connection.
- A browser killed 0, 0.2 and 1 second after a strike. Only the kill at 0 lost that strike. After a
  crash, saved strikes return about 0.15 seconds after the page is drawn. A strike made by a script in
  that moment was lost and the older ones kept, but that's too quick for a person.
- Dark mode, forced colors, printing, larger text, scaled screens and a phone on its side.
