// Where a car and its comparisons go on their plot. Pixels here are sixteenths of a rem.
import ./appraisals { Appraisal }
import ./cars { Car }
import ./crowding { Spot }
import ./scales { Scale, Tick }
import ./words

// The plot is at least this many pixels each way, on a screen that's 320 wide.
const least_width = 160
const least_height = 255

pub table Across | label: Str {
  miles          | "By mileage"
  year           | "By year"
}

// `cars` are in order of year. Most share one, so by year each car has a column to itself.
pub type PlotLayout {
  across: Across,
  cars: List<Car>,
  miles: Scale,
  pub readonly prices: Scale,
  nudges: Map<Int, Int>,
}

// Struck comparisons count here too, so that no dot moves when one is pressed.
pub fn PlotLayout.new(appraisal: Appraisal, across: Across) -> PlotLayout {
  var cars = appraisal.comparisons.map(other => other.car) + [appraisal.car]
  cars.sort_by(car => (car.year, -car.miles))
  adjusted = appraisal.comparisons.map(other => other.adjusted)
  prices = Scale.covering(cars.map(car => Int(car.price)) + adjusted)
  miles = Scale.covering(cars.map(car => Int(car.miles)))
  nudges = if across is :miles { nudges_by_id(appraisal, miles, prices) } else { Map<Int, Int>() }
  PlotLayout { across, cars, miles, prices, nudges }
}

// Comparable cars are often alike in both mileage and price, and one's mark would hide another's.
fn nudges_by_id(appraisal: Appraisal, miles: Scale, prices: Scale) -> Map<Int, Int> {
  var marks = appraisal.comparisons.map(other => (other.car, Int(other.adjusted)))
  marks.push((appraisal.car, appraisal.car.price))
  marks.sort_by(((car, _)) => car.miles)
  spots = marks.map(((car, price)) => Spot {
    x: miles.pixel(car.miles, least_width),
    y: prices.pixel(price, least_height),
  })

  var nudges = Map<Int, Int>()
  for i, nudge in crowding.nudges(spots) { nudges[marks[i].0.id] = nudge }
  nudges
}

// How many pixels a car's dot or diamond is drawn to the right of its true place.
pub fn PlotLayout.nudge(self, car: Car) -> Int { @nudges.get(car.id) else 0 }

pub fn PlotLayout.left(self, car: Car) -> F64 {
  match @across {
    :miles => @miles.position(car.miles)
    :year => @column_width() * (F64(@cars.find(car) else panic("the car isn't plotted")) + 0.5)
  }
}

// A year's tick is at the left edge of its first column, and its label has that year's columns to
// fit in. Nothing follows the last year's, so it can run on.
pub fn PlotLayout.ticks(self) -> List<Tick> {
  if @across is :miles { return @miles.ticks(words.thousands) }
  var ticks = List<Tick>()
  for i, car in @cars {
    if i > 0 and @cars[i - 1].year == car.year { continue }
    columns = @cars.count(other => other.year == car.year)
    ticks.push(Tick {
      position: @column_width() * F64(i),
      room: if i + columns == @cars.size { 100.0 } else { @column_width() * F64(columns) },
      label: "’{(car.year % 100).zero_pad(2)}",
    })
  }

  ticks
}

fn PlotLayout.column_width(self) -> F64 { 100.0 / F64(@cars.size) }
