// Plots a car among its comparisons. Pressing one strikes it out.
import ./appraisals { Appraisal }
import ./chart { Chart }
import ./comparisons { Comparison }
import ./market
import ./plot_layout { Across, PlotLayout }
import ./pointing
import ./words

// `pointed` is the id of the comparison that the pointer or the focus is on.
pub view ComparisonPlot(appraisal: Appraisal, edit pointed: Int?) {
  var across = Across.miles
  live layout = PlotLayout(appraisal, @across)

  <section class="panel" aria-label="Plot of the comparisons">
    <header>
      <Legend/>
      <div class="segmented">
        for choice in Across.all {
          <button class="small" aria-pressed={choice == @across} on.click={@across = choice}>
            {choice.label}
          </button>
        }
      </div>
    </header>
    <Chart
      class="plot by-{@across.name}"
      across={@layout.ticks()}
      up={@layout.prices.ticks(words.dollars)}
    >
      <ThisCar appraisal={appraisal} layout={@layout}/>
      for i, other in appraisal.comparisons key other.car.id {
        <Dot
          number={i + 1}
          other={other}
          layout={@layout}
          class.pointed={@pointed == other.car.id}
          on.click={market.toggle(appraisal.car, other)}
          on.pointermove={@pointed = other.car.id}
          on.pointerleave={pointing.leave(edit @pointed, other.car.id)}
          on.focus={@pointed = other.car.id}
          on.blur={pointing.leave(edit @pointed, other.car.id)}
        />
      }
    </Chart>
    <p id="readout">{readout(appraisal, @pointed)}</p>
  </section>
}

view Legend() {
  <p class="legend">
    <span><i class="diamond"></i>"This car"</span>
    <span><i class="ring"></i>"Asking"</span>
    <span><i class="disc"></i>"Adjusted"</span>
  </p>
}

view ThisCar(appraisal: Appraisal, layout: PlotLayout) {
  live left = layout.left(appraisal.car)
  live nudge = layout.nudge(appraisal.car)
  live asking = layout.prices.position(appraisal.car.price)

  if appraisal.estimate is some(estimate) {
    usual = layout.prices.position(estimate.usual)
    <div class="usual-line" style.bottom="{usual}%"><span>"Usual"</span></div>
    <Stem class="gap" left={@left} from={@asking} to={usual}/>
  }
  <Tether left={@left} bottom={@asking} nudge={@nudge}/>
  <i
    class="mark diamond"
    style.left="{@left}%"
    style.bottom="{@asking}%"
    style.margin-left="{rems(@nudge)}rem"
  ></i>
}

view Dot(number: Int, other: Comparison, layout: PlotLayout, ...button) {
  live left = layout.left(other.car)
  live nudge = layout.nudge(other.car)
  live asking = layout.prices.position(other.car.price)
  live adjusted = layout.prices.position(other.adjusted)

  <Tether left={@left} bottom={@adjusted} nudge={@nudge}/>
  <Stem left={@left} from={@asking} to={@adjusted}/>
  <i class="mark ring" data-number={number} style.left="{@left}%" style.bottom="{@asking}%"></i>
  <button
    class="plain mark disc"
    style.left="{@left}%"
    style.bottom="{@adjusted}%"
    style.margin-left="{rems(@nudge)}rem"
    aria-label="Strike car {number}, at {words.dollars(other.adjusted)}"
    aria-pressed={other.is_struck}
    ...
  >
    {number}
  </button>
}

view Stem(left: F64, from: F64, to: F64, ...i) {
  <i
    class="stem"
    style.left="{left}%"
    style.bottom="{min(from, to)}%"
    style.height="{(to - from).abs()}%"
    ...
  ></i>
}

// Joins a mark that was nudged aside to its true place.
view Tether(left: F64, bottom: F64, nudge: Int) {
  <i
    class="tether"
    style.left="{left}%"
    style.bottom="{bottom}%"
    style.margin-left="{rems(min(nudge, 0))}rem"
    style.width="{rems(nudge.abs())}rem"
  ></i>
}

// The marks grow with the reader's text, so the room between them has to as well.
fn rems(pixels: Int) -> F64 { F64(pixels) / 16.0 }

fn readout(appraisal: Appraisal, pointed: Int?) -> Text {
  other = appraisal.comparisons.first_where(it => pointed == it.car.id)
    else return "Is one of these a poor comparison? Press its dot to strike it out."
  change = if other.is_struck { "Restoring it" } else { "Striking it out" }
  outcome = words.foretell(appraisal, other.car.id)
  "{words.year_and_miles(other.car)} · {other.car.trim.label}. {change} {outcome}."
}
