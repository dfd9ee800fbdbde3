// A slider for an upper limit, under bars that show how many cars each stop would let in.
import ./histogram { Stops }
import ./search { Limit }

pub view LimitSlider(
  label: Str,
  limit: Limit?,
  stops: Stops,
  amounts: [Int],
  describe: fn(Int) -> Text,
  on.change: Limit?,
) {
  live counts = stops.tally(amounts)
  live tallest = max(1, @counts.max() else 0)
  live position = limit else stops.last()
  live wording = limit.map(most => "Up to {describe(most)}") else "Any"

  <div class="limit">
    <p><b>{label}</b><span class="wording">{@wording}</span></p>
    <div class="bars" aria-hidden="true">
      for i, count in @counts key i {
        <span
          class.within={(i + 1) * stops.step <= @position}
          style.height="{(count * 100).ceil_div(@tallest)}%"
        ></span>
      }
    </div>
    <input
      type="range"
      aria-label={label}
      aria-valuetext={@wording}
      min={stops.step}
      max={stops.last()}
      step={stops.step}
      value={@position}
      on.input={on.change(if value < stops.last() { value } else { none })}
    />
  </div>
}
