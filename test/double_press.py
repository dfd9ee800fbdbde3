#!/usr/bin/env python3
"""A double click or tap that opens a car, or goes back, leaves the page just as a single one does."""
import itertools
import time

from support.chromium import exists, matches, open_browser

# All that a stray press could change. The readout and the marks only follow the pointer.
STATE = """({
  address: location.pathname + location.search,
  history: navigation.currentEntry.index,
  words: document.body.innerText.replace(document.querySelector('#readout')?.innerText, ''),
  selected: getSelection().toString(),
  focus: document.activeElement.tagName,
})"""

# The middle of one control of each kind, and of some words.
LANDINGS = """Object.fromEntries(
  [...document.querySelectorAll('a, button, h1, .sum')].map(it => {
    const box = it.getBoundingClientRect()
    const kind = `${it.closest('main') ? 'main' : 'header'} ${it.tagName} ${it.className}`
    return [kind, [box.x + box.width / 2, box.y + box.height / 2]]
  }).reverse()
)"""

# With this, the first card's link is everywhere, so that a second half can be aimed at anything.
STRETCH = """(sheet => {
  sheet.replaceSync('.car:first-child a::after { position: fixed !important; z-index: 9 !important }')
  document.adoptedStyleSheets = [sheet]
})(new CSSStyleSheet())"""

ONLY_CAR_1069 = "/?budget=8000&age=6&model=pip&damage=hide"

# Each way to open a car: where it starts, the buttons that lead to it, and what's pressed.
OPENERS = [
    ("/", [], ".car"),
    ("/", [], ".pick"),
    ("/?model=pip", [], ".scatter svg"),
    ("/cars/1069", [], "tbody a"),
    ("/cars/557", [], "#passed-over a"),
    ("/cars/557", ["Your comparisons"], "#singles a"),
    ("/cars/374", ["Your comparisons"], "#singles a"),
]


class Hand:
    """Each press is stamped with its time, so that a busy machine can't stretch a pause."""

    def __init__(self, browser, is_finger):
        self.browser, self.is_finger = browser, is_finger
        self.clock = 0

    def press(self, x, y, pause=None):
        """With a pause, in seconds, this is the second half of a double press."""
        self.clock = self.clock + pause if pause else max(self.clock + 1, time.time())
        if self.is_finger:
            # A finger never lands on quite the same place.
            point = {"x": x + (3 if pause else 0), "y": y}
            self.send("Input.dispatchTouchEvent", type="touchStart", touchPoints=[point])
            self.send("Input.dispatchTouchEvent", type="touchEnd", touchPoints=[])
        else:
            self.send("Input.dispatchMouseEvent", type="mouseMoved", x=x, y=y)
            button = {"x": x, "y": y, "button": "left", "clickCount": 2 if pause else 1}
            self.send("Input.dispatchMouseEvent", type="mousePressed", **button)
            self.send("Input.dispatchMouseEvent", type="mouseReleased", **button)
        self.browser.draw()

    def send(self, method, **params):
        self.browser.call(method, timestamp=self.clock, **params)


def middle_of(browser, selector):
    return browser.evaluate(f"""(it => {{
      document.getAnimations().forEach(animation => animation.finish())
      it.scrollIntoView({{ block: 'center' }})
      const box = it.getBoundingClientRect()
      return [box.x + box.width / 2, box.y + box.height / 2]
    }})({matches(selector)}[0])""")


def changed_by_second_half(hand, place, pause):
    hand.press(*place)
    hand.browser.wait_for(exists("body:has(#usual):not(:has(dialog))"))
    once = hand.browser.evaluate(STATE)
    hand.press(*place, pause)
    twice = hand.browser.evaluate(STATE)
    return [part for part in once if once[part] != twice[part]]


def after_going_back_twice(hand, pause):
    """Opens a car from a search's second page, and presses "Back to results" twice."""
    browser = hand.browser
    browser.visit("/?body=suv")
    browser.click("Next page")
    browser.wait_for(exists(".car:first-child [href^='/cars/564?']"))
    hand.press(*middle_of(browser, ".car"))
    browser.wait_for(exists(".back"))
    place = middle_of(browser, ".back")
    hand.press(*place)
    browser.wait_for(exists(".car"))
    hand.press(*place, pause)
    state = browser.evaluate(STATE)
    return state["address"], state["selected"]


wrong = []

# Chromium doesn't count taps 0.45 seconds apart as a pair, and some browsers count no taps at all.
for name, width, pauses in [("click", 1280, [0.08, 0.15, 0.3, 0.8]), ("tap", 390, [0.08, 0.3, 0.45])]:
    with open_browser() as browser:
        hand = Hand(browser, is_finger=name == "tap")
        browser.call("Emulation.setTouchEmulationEnabled", enabled=hand.is_finger)
        browser.resize(width, 800)
        browser.visit("/cars/374")
        browser.click("Leave out everywhere")
        for (address, labels, opener), pause in zip(OPENERS, itertools.cycle(pauses)):
            browser.visit(address)
            for label in labels:
                browser.click(label)
            browser.wait_for(exists(opener))
            if changed := changed_by_second_half(hand, middle_of(browser, opener), pause):
                wrong.append(f"a double {name} on {opener} at {address} changed {changed}")

        if (found := after_going_back_twice(hand, pauses[0])) != ("/?body=suv&page=2", ""):
            wrong.append(f"a double {name} on Back to results left {found}")

        browser.resize(width, 2000)
        browser.visit("/cars/1069")
        landings = browser.evaluate(LANDINGS)
        for (kind, place), pause in zip(landings.items(), itertools.cycle(pauses)):
            browser.visit(ONLY_CAR_1069)
            browser.evaluate(STRETCH)
            if changed := changed_by_second_half(hand, place, pause):
                wrong.append(f"a second {name} that landed on {kind} changed {changed}")

assert not wrong, "\n".join(wrong)
