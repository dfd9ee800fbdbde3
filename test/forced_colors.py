#!/usr/bin/env python3
"""In a high-contrast theme, light or dark, the marks show and the words can be read."""
from support.chromium import matches, open_browser

# WCAG's least ratios of contrast, for a mark and for words.
SHOWS = 3
READABLE = 4.5

# These measure pictures of the window, inside the page, which can decode them.
MEASURES = """
window.pictures = {}

window.keep = async (name, png) => {
  const bitmap = await createImageBitmap(new Blob([Uint8Array.from(atob(png), it => it.charCodeAt())]))
  pictures[name] = new OffscreenCanvas(bitmap.width, bitmap.height).getContext('2d')
  pictures[name].drawImage(bitmap, 0, 0)
}

window.luminances = (name, { x, y, width, height }) => {
  const { data } = pictures[name].getImageData(x, y, Math.ceil(width), Math.ceil(height))
  const linear = i => data[i] < 11 ? data[i] / 3294.6 : ((data[i] / 255 + 0.055) / 1.055) ** 2.4
  return Array.from({ length: data.length / 4 }, (_, n) =>
    0.2126 * linear(4 * n) + 0.7152 * linear(4 * n + 1) + 0.0722 * linear(4 * n + 2))
}

window.contrast = (a, b) => (Math.max(a, b) + 0.05) / (Math.min(a, b) + 0.05)

// The highest score of any pixel in an element or just round it, by how it was before and after.
window.highest = (element, score) => {
  const { x, y, width, height } = element.getBoundingClientRect()
  const box = { x: x - 1, y: y - 1, width: width + 2, height: height + 2 }
  const after = luminances('after', box)
  return luminances('before', box).reduce((most, it, i) => Math.max(most, score(it, after[i])), 1)
}

// A mark that has the page's own color doesn't show, even though it hides a bit of a grid line.
window.ink = (shown, hidden) => contrast(shown, paper) / contrast(hidden, paper)

// The contrast of some words with what's behind them, which is most of their box.
window.legibility = node => {
  const range = new Range()
  range.selectNodeContents(node)
  const found = luminances('before', range.getClientRects()[0]).sort((a, b) => a - b)
  const behind = found[found.length >> 1]
  return Math.max(contrast(behind, found[0]), contrast(behind, found.at(-1)))
}
"""

# A selector for each kind of mark, which is an element with no words that has a background.
MARKS = """[...new Set([...document.querySelectorAll('body :not(svg *, input):empty')]
  .filter(it => it.offsetWidth && it.offsetHeight && it.getBoundingClientRect().bottom < innerHeight)
  .filter(it => !/^rgba.*, 0[)]$/.test(getComputedStyle(it).backgroundColor))
  .map(it => `${it.tagName}${it.className ? `[class='${it.className}']` : ':not([class])'}:empty`))]"""

# The words in the window that are too faint, apart from those that are dimmed on purpose.
FAINT_WORDS = f"""[...(document.querySelector('dialog') ?? document.body).querySelectorAll('*')]
  .filter(it => it.checkVisibility() && !it.closest(':disabled, option, .sr-only, .struck .index'))
  .filter(it => it.getBoundingClientRect().bottom < innerHeight)
  .flatMap(it => [...it.childNodes].filter(node => node instanceof Text && /\\w/.test(node.data)))
  .filter(node => legibility(node) < {READABLE})
  .map(node => node.data)"""

# Each screen, with the presses that bring out its other states.
SCREENS = [
    ("/?body=suv&body=coupe&budget=20000&age=9", []),
    ("/cars/49", ["Restore all", "Strike out car 2", "By year"]),
    ("/cars/158", []),
    ("/cars/158", ["Your comparisons"]),
]

HIDE = "it.style.visibility = it.style.visibility ? '' : 'hidden'"
FLIP = "it.ariaPressed = it.ariaPressed != 'true'"


def toggling(name):
    return f"it.classList.toggle('{name}')"


def take_picture(browser, name):
    browser.evaluate("document.getAnimations().forEach(animation => animation.finish())")
    png = browser.call("Page.captureScreenshot", optimizeForSpeed=True)["data"]
    browser.evaluate(f"keep('{name}', '{png}')")


def show(browser, address, scheme, labels=()):
    features = {"forced-colors": "active", "prefers-color-scheme": scheme}
    browser.call(
        "Emulation.setEmulatedMedia",
        features=[{"name": name, "value": value} for name, value in features.items()],
    )
    browser.visit(address)
    for label in labels:
        browser.click(label)
    browser.draw()
    browser.evaluate(MEASURES)
    take_picture(browser, "before")
    browser.evaluate("window.paper = luminances('before', { x: 1, y: 400, width: 1, height: 1 })[0]")


def difference(browser, selector, toggle, score="contrast"):
    """How strongly the page changes when `toggle` is run on each match. Running it again undoes it."""
    elements = matches(selector)
    assert browser.evaluate(f"{elements}.length"), f"Nothing matches {selector}"
    browser.evaluate(f"{elements}.forEach(it => {toggle})")
    take_picture(browser, "after")
    browser.evaluate(f"{elements}.forEach(it => {toggle})")
    return browser.evaluate(f"Math.max(...{elements}.map(it => highest(it, {score})))")


def visibility(browser, selector):
    return difference(browser, selector, HIDE, score="ink")


wrong = []
with open_browser() as browser:
    browser.resize(1280, 1300)
    for scheme in ["light", "dark"]:
        show(browser, "/cars/1069", scheme, ["Restore all", "Strike out car 1"])
        marks = [".mark.diamond", ".stem:not(.gap)", ".legend .diamond", ".legend .ring", ".legend .disc"]
        for mark in marks:
            if visibility(browser, mark) < SHOWS:
                wrong.append(f"{scheme}: {mark} doesn't show")
        if difference(browser, "[aria-label^='Strike car 1,']", FLIP) < SHOWS:
            wrong.append(f"{scheme}: a struck dot looks like the others")

        show(browser, "/?body=suv&budget=20000", scheme)
        name = "[...document.querySelector('[aria-label=SUV]').childNodes].find(it => it.data == 'SUV')"
        if browser.evaluate(f"legibility({name})") < READABLE:
            wrong.append(f"{scheme}: SUV can't be read")
        if difference(browser, "[aria-label=SUV]", FLIP) < SHOWS:
            wrong.append(f"{scheme}: SUV doesn't look chosen")
        for bars in [".bars .within", ".bars :not(.within)"]:
            if visibility(browser, bars) < SHOWS:
                wrong.append(f"{scheme}: {bars} doesn't show")
        if difference(browser, ".bars span", toggling("within")) < SHOWS:
            wrong.append(f"{scheme}: the bars within a limit look like the rest")

        for address, labels in SCREENS:
            show(browser, address, scheme, labels)
            place = f"{scheme}, at {address}"
            for words in browser.evaluate(FAINT_WORDS):
                wrong.append(f"{place}: {words} can't be read")
            if "Your comparisons" in labels:
                continue
            for mark in browser.evaluate(MARKS):
                if visibility(browser, mark) < SHOWS:
                    wrong.append(f"{place}: {mark} doesn't show")

        # The pointer marks a comparison in both the plot and the table.
        show(browser, "/cars/158", scheme)
        if difference(browser, ".mark.disc", toggling("pointed")) < SHOWS:
            wrong.append(f"{scheme}: the dot that's pointed at isn't marked")
        if difference(browser, "tr .index", "it.closest('tr').classList.toggle('pointed')") < SHOWS:
            wrong.append(f"{scheme}: the row that's pointed at isn't marked")

assert not wrong, "\n".join(wrong)
