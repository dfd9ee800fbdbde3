// Listings that are left out, each with its reasons.
import ./addresses
import ./cars { Car }
import ./market
import ./row_focus
import ./words

// `on.brought_back` is given the place of the row whose "Bring back" was pressed.
pub view LeftOutList(cars: [Car], on.brought_back: Int, on.open) {
  <ul>
    for place, car in cars key car.id {
      <li>
        <div>
          <a href={addresses.of_car(car)} on.click={on.open()}>{car.title()}</a>
          <span>"{words.miles(car.miles)} · "<b class="price">{words.dollars(car.price)}</b></span>
          for reason in words.reasons(car, market.left_out) {
            <small class="reason">{reason}</small>
          }
        </div>
        if market.left_out.singles.has(car.id) {
          <button
            class="small"
            aria-label="Bring back {car.title()}, {words.miles(car.miles)}"
            on.click={
              market.set_single(car, false)
              on.brought_back(place)
            }
          >
            "Bring back"
          </button>
        }
      </li>
    }
  </ul>
}

// These two move the focus within the list that's in the element with this id. A row that has no
// "Bring back" takes the focus on its link.
pub fn focus_near(id: Str, place: Int, rows_left: Int) -> Bool {
  row_focus.move_near(place, "#{id} :is(button, li:not(:has(button)) a)", rows_left)
}

pub fn focus_first_link(id: Str) { Window.focus_match("#{id} a", 0) }
