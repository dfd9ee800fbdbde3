// Where a car and its comparisons go on their plot.
import ./appraisals { Appraisal }
import ./cars { Car }
import ./scales { Scale, Tick }
import ./words

pub table Across | label: Str {
  miles          | "By mileage"
  year           | "By year"
}

// `cars` are in order of year. Most share one, so by year each car has a column to itself.
pub type PlotLayout { across: Across, cars: List<Car>, miles: Scale, pub readonly prices: Scale }

// Struck comparisons count here too, so that no dot moves when one is pressed.
pub fn PlotLayout.new(appraisal: Appraisal, across: Across) -> PlotLayout {
  var cars = appraisal.comparisons.map(other => other.car) + [appraisal.car]
  cars.sort_by(car => (car.year, -car.miles))
  adjusted = appraisal.comparisons.map(other => other.adjusted)
  prices = Scale.covering(cars.map(car => Int(car.price)) + adjusted)
  miles = Scale.covering(cars.map(car => Int(car.miles)))
  PlotLayout { across, cars, miles, prices }
}

pub fn PlotLayout.left(self, car: Car) -> F64 {
  match @across {
    :miles => @miles.position(car.miles)
    :year => @column_width() * (F64(@cars.find(car) else panic("the car isn't plotted")) + 0.5)
  }
}

// A year's tick is at the left edge of its first column.
pub fn PlotLayout.ticks(self) -> List<Tick> {
  if @across is :miles { return @miles.ticks(words.thousands) }
  var ticks = List<Tick>()
  for i, car in @cars {
    if i > 0 and @cars[i - 1].year == car.year { continue }
    ticks.push(Tick {
      position: @column_width() * F64(i),
      label: "’{(car.year % 100).zero_pad(2)}",
    })
  }

  ticks
}

fn PlotLayout.column_width(self) -> F64 { 100.0 / F64(@cars.size) }
