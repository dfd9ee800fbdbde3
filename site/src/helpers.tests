// Helpers for the page's tests.
import test_tabs { BoundingBox, BrowserTab, css, open_tab }
import ./cars { Remark }
import ./made_up
import ./verdicts { Verdict }

// This search hides all of that car's comparisons too.
pub const only_car_1069 = "/?budget=8000&age=6&model=pip&damage=hide"

// The usual price, the verdict and the gap on a car's screen.
pub fn verdict(tab: BrowserTab) -> List<Text> { tab.texts(css("#usual, .outcome .verdict, #gap")) }

// How many dots the overview has for each verdict, from great to overpriced.
pub fn dot_counts(tab: BrowserTab) -> List<Int> {
  paths = Verdict.all.map(it => tab.attribute(css("path[data-verdict={it.name}]"), "d") else "")
  paths.map(path => path.bytes.count(byte => byte == 'M'))
}

// Reads a percentage such as `left` from an element's style, to the nearest whole one.
pub fn percent_of(tab: BrowserTab, selector: Str, property: Str) -> Int {
  style = tab.attribute(css(selector), "style") else panic("it has no style")

  // The space tells `left` from `margin-left`.
  spaced = " {style}"
  rest = spaced.cut_text(" {property}: ").1 else panic("its style lacks the property")
  percent = rest.cut('%').0.to_float() else panic("that isn't a percentage")
  percent.round().to_int() else panic("that isn't finite")
}

pub fn place_of(tab: BrowserTab, selector: Str) -> (Int, Int) {
  (percent_of(tab, selector, "left"), percent_of(tab, selector, "bottom"))
}

pub fn middle(box: BoundingBox) -> F64 { box.x + box.width / 2.0 }

// Ticks or unticks these boxes in "Your comparisons".
pub fn toggle_remarks(tab: BrowserTab, remarks: [Remark]) {
  tab.click("Your comparisons")
  for remark in remarks { tab.click(css("[name={remark.name}]")) }
  tab.click("Done")
}

pub fn bring_all_back(tab: BrowserTab) {
  tab.click("Your comparisons")
  tab.click("Bring all back")
  tab.click("Done")
}

// The address of a search whose limits only just let this car in.
pub fn narrow_search(id: Int) -> Text {
  car = made_up.listings()[id - 1]
  "/?model={car.model.name}&age={car.age()}&miles={car.miles}&budget={car.price}"
}

// A selector for a car's card, in a search that has a query.
pub fn card_of(id: Int) -> Text { ".car:has(a[href^='/cars/{id}?'])" }

// Searches for a car, and returns a selector for its card.
pub fn search_for(tab: BrowserTab, id: Int) -> Text {
  tab.visit(narrow_search(id))
  card_of(id)
}

// Opens a tab in which these listings have been left out singly.
pub fn open_without(singles: [Int], address: Str) -> BrowserTab {
  tab = open_tab(address)
  tab.store(:unsent, "left-out", `{"singles":[` + singles.map(id => "{id}").join(",") + "]}")
  tab
}

// Opens a car's screen, and looks further.
pub fn open_further(id: Int) -> BrowserTab {
  tab = open_tab("/cars/{id}")
  tab.click("Look further")
  tab
}

// Returns the cars that a list's or a table's rows link to.
pub fn linked_ids(tab: BrowserTab, rows: Str) -> List<Int> {
  List.filled_by(tab.count(css(rows)), i => {
    href = tab.attribute(css("{rows}:nth-child({i + 1}) a"), "href") else panic("it has no link")
    href["/cars/".size..].cut('?').0.to_int() else panic("that isn't a car's address")
  })
}

// True if all of it is between these two heights of the window.
pub fn is_in_view(tab: BrowserTab, target: Str, top: F64, bottom: F64) -> Bool {
  box = tab.bounding_box(target)
  top - 1.0 < box.y and box.y + box.height < bottom + 1.0
}

// True if what has the focus on a car's screen is in the window, and not under the verdict.
pub fn is_focus_in_view(tab: BrowserTab, height: Int) -> Bool {
  verdict = tab.bounding_box(css("[aria-label=Verdict]"))
  is_in_view(tab, css(":focus"), 0.0, F64(height))
    and not tab.bounding_box(css(":focus")).overlaps(verdict)
}
