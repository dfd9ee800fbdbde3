// A slider for an upper limit, under bars that show how many cars each stop would let in.
import ./finger { Finger }
import ./histogram { Stops }
import ./search { Limit }

pub view LimitSlider(
  label: Str,
  limit: Limit?,
  stops: Stops,
  amounts: [Int],
  describe: fn(Int) -> Text,
  on.change: Limit?,
) {
  live counts = stops.tally(amounts)
  live tallest = max(1, @counts.max() else 0)
  live position = limit else stops.last()
  live wording = limit.map(most => "Up to {describe(most)}") else "Any"

  <Slider
    label={label}
    wording={@wording}
    stops={stops}
    position={@position}
    on.change={on.change(if value < stops.last() { value } else { none })}
  >
    <p><b>{label}</b><span class="wording">{@wording}</span></p>
    <div class="bars" aria-hidden="true">
      for i, count in @counts key i {
        <span
          class.within={(i + 1) * stops.step <= @position}
          style.height="{(count * 100).ceil_div(@tallest)}%"
        ></span>
      }
    </div>
  </Slider>
}

// A range input, under its `children`, that a scrolling finger doesn't set. finger.stet says how.
view Slider(
  label: Str,
  wording: Str,
  stops: Stops,
  position: Int,
  children: view(),
  on.change: Int,
) {
  var finger = Finger.free

  fn set(stop: Int?) {
    if stop is some(reached) { on.change(reached) }
  }

  // Stet captures the pointer for an element that hears both pointerdown and pointermove. Hearing
  // the moves out here leaves the input's dragging to the browser.
  <div class="limit" on.pointermove={@finger.move_to(event.client_x, event.client_y)}>
    children()
    <input
      type="range"
      aria-label={label}
      aria-valuetext={wording}
      min={stops.step}
      max={stops.last()}
      step={stops.step}
      value={position}
      on.input={set(@finger.slide(value))}
      on.pointerdown={@finger.land(event.client_x, event.client_y, not (event.touch or event.pen))}
      on.pointerup={set(@finger.lift())}
      on.pointercancel={@finger.cancel()}
      on.touchstart={@finger.begin_touch()}
      on.touchend={@finger.end_touch()}
      on.touchcancel={@finger.end_touch()}
    />
  </div>
}
