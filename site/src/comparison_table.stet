// A car's comparisons, with the sums that adjust each one's price.
import fields
import icons { Icon }
import extra/data_table { column }
import ./addresses
import ./appraisals { Appraisal }
import ./badges { Notes }
import ./cars { Car }
import ./comparisons { Comparison }
import ./further_choice { FurtherChoice }
import ./market
import ./pointing
import ./row_focus
import ./similarity {
  further_miles_apart, further_table_size, further_years_apart, max_miles_apart, max_years_apart,
}
import ./words

// What the table sorts by. Comparisons are numbered from 1, closest first.
data Row {
  id: Int,
  number: Int,
  asking: Int,
  for_year: Int,
  for_miles: Int,
  for_trim: Int,
  adjusted: Int,
}

pub Row is fields.Fields

fn row_for(number: Int, other: Comparison) -> Row {
  Row {
    id: other.car.id,
    number,
    asking: other.car.price,
    for_year: other.for_year,
    for_miles: other.for_miles,
    for_trim: other.for_trim,
    adjusted: other.adjusted,
  }
}

const columns = [
  column("number", "Car", cell_class: "wrap"),
  column("asking", "Asking"),
  column("for_year", "For year", sortable: false),
  column("for_miles", "For miles", sortable: false),
  column("for_trim", "For trim", sortable: false),
  column("adjusted", "Adjusted"),
  data_table.actions_column("Strike out or restore", width: 104),
]

pub view ComparisonTable(appraisal: Appraisal, edit pointed: Int?, on.emptied) {
  live compared = appraisal.comparisons
  live rows = List.filled_by(@compared.size, i => row_for(i + 1, @compared[i]))

  // The rows are keyed by car, so that a double click acts once (see double_clicks.stet).
  live table = data_table.table(@rows, row => "{row.id}", columns, default_sort: "number")

  // `place` counts the rows as they're drawn, which may be sorted.
  fn leave_out(other: Car, place: Int) {
    market.set_single(other, true)
    pointing.leave(edit @pointed, other.id)
    rows_left = market.appraisal_of(appraisal.car).comparisons.size
    if not row_focus.move_near(place, "td .leave-out", rows_left) { on.emptied() }
  }

  <section class="panel">
    <header>
      <h2>"The comparisons"</h2>
      <button
        class="ghost small"
        disabled={appraisal.struck_count() == 0}
        on.click={market.restore_all(appraisal.car)}
      >
        <Icon name={icons.rotate_ccw}/>"Restore all"
      </button>
      <p id="scope">{scope(appraisal)}</p>
      <p>
        "Striking out changes only this estimate. Leaving out applies to every car's, and brings "
        "in the next closest."
      </p>
      <FurtherChoice appraisal={appraisal}/>
    </header>
    <data_table.Table table={@table} label="Comparisons" cards={false} empty={why_empty(appraisal)}>
      view row(index, row) {
        other = @compared[row.record.number - 1]
        <data_table.TableRow
          table={@table}
          index={index}
          row={row}
          class.pointed={@pointed == other.car.id}
          on.pointermove={@pointed = other.car.id}
          on.pointerleave={pointing.leave(edit @pointed, other.car.id)}
          on.focusin={@pointed = other.car.id}
          on.focusout={pointing.leave(edit @pointed, other.car.id)}
        >
          view cell(shown, field) {
            match field {
              "number" => <CarCell
                number={shown.number}
                car={other.car}
                is_further={other.is_further}
                class.struck={other.is_struck}
                on.leave_out={leave_out(other.car, index)}
              />
              "asking" => <span class="sum asking">{words.dollars(shown.asking)}</span>
              "for_year" => <span class="sum for-year">{words.signed_dollars(shown.for_year)}</span>
              "for_miles" => <span class="sum for-miles">
                {words.signed_dollars(shown.for_miles)}
              </span>
              "for_trim" => <span class="sum for-trim">{words.signed_dollars(shown.for_trim)}</span>
              "adjusted" => <b class="sum adjusted">{words.dollars(shown.adjusted)}</b>
              else => <StrikeButton number={shown.number} car={appraisal.car} other={other}/>
            }
          }
        </data_table.TableRow>
      }
    </data_table.Table>
  </section>
}

// The focus goes to the last row's link.
pub fn take_focus(car: Car) {
  Window.focus_match("tbody a", market.appraisal_of(car).comparisons.size - 1)
}

fn scope(appraisal: Appraisal) -> Text {
  car = appraisal.car
  damage = if car.damage.is_serious { "that also have" } else { "without" }
  further = "Looking further fills the table up to {further_table_size} rows, within "
    + "{words.years(further_years_apart)} and {words.miles(further_miles_apart)}. "
  "The closest {car.model.label} listings {damage} serious damage, within "
    + "{words.years(max_years_apart)} and {words.miles(max_miles_apart)}. "
    + (if appraisal.can_look_further() { further } else { "" })
    + "Each price is adjusted to a {car.year} with {words.miles(car.miles)} and {car.trim.label} trim."
}

fn why_empty(appraisal: Appraisal) -> Str {
  if appraisal.passed_over.is_empty() {
    "No listed car is close enough to compare."
  } else {
    "Every listed car that's close enough is left out."
  }
}

view StrikeButton(number: Int, car: Car, other: Comparison) {
  live verb = if other.is_struck { "Restore" } else { "Strike out" }

  <button
    class="toggle small"
    aria-label="{@verb} car {number}"
    on.click={market.toggle(car, other)}
  >
    {@verb}
  </button>
}

view CarCell(number: Int, car: Car, is_further: Bool, on.leave_out, ...div) {
  <div class="other" ...>
    <span class="index">{number}</span>
    <div>
      <a href={addresses.of_car(car)}>{words.year_and_miles(car)}</a>
      <div class="notes">
        <small>{car.trim.label}</small>
        if is_further { <span class="badge warning further">"Further away"</span> }
        <Notes car={car}/>
      </div>
      <button
        class="leave-out link"
        aria-label="Leave out everywhere: car {number}"
        on.click={on.leave_out()}
      >
        "Leave out everywhere"
      </button>
    </div>
  </div>
}
