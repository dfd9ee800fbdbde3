// A slider for an upper limit, under bars that show how many cars each stop would let in.
import ./histogram { Stops }
import ./search { Limit }

// The browser moves a slider as soon as a finger lands on it, though the finger may be about to
// scroll. So the stop that it asks for is held until the finger goes sideways, or is lifted.
data Landing { x: F64, y: F64, is_sideways: Bool = false, held: Int? = none }
type Finger = free | landed(Landing) | scrolling

pub view LimitSlider(
  label: Str,
  limit: Limit?,
  stops: Stops,
  amounts: [Int],
  describe: fn(Int) -> Text,
  on.change: Limit?,
) {
  var finger = Finger.free
  live counts = stops.tally(amounts)
  live tallest = max(1, @counts.max() else 0)
  live position = limit else stops.last()
  live wording = limit.map(most => "Up to {describe(most)}") else "Any"

  fn set(stop: Int) {
    on.change(if stop < stops.last() { stop } else { none })
  }

  fn land(event: PointerEvent) {
    landing = Landing { x: event.client_x, y: event.client_y }
    @finger = if event.touch or event.pen { :landed(landing) } else { :free }
  }

  fn follow(event: PointerEvent) {
    if edit @finger is :landed(landing) {
      landing.is_sideways = (event.client_x - landing.x).abs() > (event.client_y - landing.y).abs()
    }
  }

  fn slide(stop: Int) {
    match @finger {
      :scrolling => {}
      :landed(landing) if not landing.is_sideways =>
        @finger = :landed(Landing { ..landing, held: stop })
      else => {
        @finger = :free
        set(stop)
      }
    }
  }

  fn lift() {
    if @finger is :landed(landing) and landing.held is some(stop) { set(stop) }
    @finger = :free
  }

  <div class="limit" on.pointermove={follow(event)}>
    <p><b>{label}</b><span class="wording">{@wording}</span></p>
    <div class="bars" aria-hidden="true">
      for i, count in @counts key i {
        <span
          class.within={(i + 1) * stops.step <= @position}
          style.height="{(count * 100).ceil_div(@tallest)}%"
        ></span>
      }
    </div>
    <input
      type="range"
      aria-label={label}
      aria-valuetext={@wording}
      min={stops.step}
      max={stops.last()}
      step={stops.step}
      value={@position}
      on.input={slide(value)}
      on.pointerdown={land(event)}
      on.pointerup={lift()}
      on.pointercancel={if @finger is :landed(_) { @finger = :scrolling }}
      // A scroll stops the pointer's events, even those of another finger that lands meanwhile.
      on.touchstart={if @finger is :free { @finger = :scrolling }}
      on.touchend={@finger = :free}
      on.touchcancel={@finger = :free}
    />
  </div>
}
