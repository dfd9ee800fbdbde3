// All the cars that were found, at a glance.
import router
import ./addresses
import ./appraisals { Appraisal }
import ./badges { SeriousDamage }
import ./chart { Chart }
import ./cloud { Cloud, Pixel, Point }
import ./search { Filters }
import ./verdicts { Verdict }
import ./words

pub view Overview(found: [Appraisal]) {
  live cloud = Cloud(found)
  live by_gap = search.find(found, Filters {}, :percent)

  if @cloud.points.is_empty() { return }
  <div class="overview panel">
    <Scatter cloud={@cloud}/>
    <div class="picks">
      if @by_gap.first() is some(best) and (best.estimate?.saving() else 0) > 0 {
        <Pick label="Furthest below usual" appraisal={best}/>
      }
      if @by_gap.min_by(it => it.car.price) is some(cheapest) {
        <Pick label="Cheapest" appraisal={cheapest}/>
      }
    </div>
  </div>
}

view Pick(label: Str, appraisal: Appraisal) {
  <a
    class="pick"
    href={addresses.of_car(appraisal.car)}
    data-verdict={badges.tone(appraisal.estimate)}
  >
    <small>{label}</small>
    <b>"{appraisal.car.title()}, {words.dollars(appraisal.car.price)}"</b>
    <span>{appraisal.estimate.map(it => "{words.gap(it)} usual") else "No verdict"}</span>
    for note in words.changes(appraisal) {
      <small>{note}</small>
    }
    <SeriousDamage car={appraisal.car}/>
  </a>
}

view Scatter(cloud: Cloud) {
  // The pointer's place is kept, and not its car, which a change of filter might take away.
  var pointer: Pixel? = none
  live pointed = if @pointer is some(pixel) { cloud.near(pixel) } else { none }

  // A click's place is rounded to a whole pixel, which may be nearer to another dot. So it only
  // counts where there's no callout to go by, as for a finger.
  fn open(event: PointerEvent) {
    named = if event.touch { none } else { @pointed }
    point = named else cloud.near(pixel_of(event)) else return
    router.push(addresses.of_car(point.car))
  }

  <figure>
    <figcaption>
      "Each dot is a car with a verdict. Higher is better value, and left is cheaper."
    </figcaption>
    <Chart
      class="scatter"
      across={cloud.prices.ticks(price => "${words.thousands(price)}")}
      up={cloud.gaps.ticks(gap_label)}
    >
      // The dots are a shortcut for the pointer. Each car has a link in the results too.
      <svg
        viewBox="0 0 100 100"
        preserveAspectRatio="none"
        role="presentation"
        class.sparse={cloud.points.size < 200}
        class.pointing={@pointed is not none}
        on.pointermove={@pointer = pixel_of(event)}
        on.pointerleave={@pointer = none}
        on.click={open(event)}
      >
        for verdict in Verdict.all {
          <path data-verdict={verdict.name} d={cloud.path(verdict)}/>
        }
      </svg>
      if @pointed is some(point) { <Callout point={point}/> }
    </Chart>
  </figure>
}

fn pixel_of(event: PointerEvent) -> Pixel {
  Pixel { x: event.x, y: event.y, width: event.width, height: event.height }
}

fn gap_label(per_mille_below: Int) -> Text {
  if per_mille_below == 0 { return "Usual" }
  "{per_mille_below.abs() / 10}% {if per_mille_below > 0 { "below" } else { "above" }}"
}

view Callout(point: Point) {
  <div class="callout" style.left="{point.left}%" style.bottom="{point.bottom}%">
    <p
      class.leftward={point.left > 50.0}
      class.downward={point.bottom > 50.0}
      style.--across="{point.left / 100.0}"
    >
      <b>"{point.car.title()}, {words.dollars(point.car.price)}"</b>
      <span>"{words.gap(point.estimate)} usual"</span>
      for note in point.changes { <span>{note}</span> }
      <SeriousDamage car={point.car}/>
    </p>
  </div>
}
