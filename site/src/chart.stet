// The frame of a chart. It's HTML, so that its text and its dots keep their size on a phone.
import ./scales { Tick }

// The children place themselves by `left` and `bottom`, in percent.
pub view Chart(across: [Tick], up: [Tick], children: view(), ...div) {
  live longest_label = across.map(tick => tick.label.char_count()).max() else 1

  <div class="chart" ...>
    for tick in up {
      <div class="y-tick" style.bottom="{tick.position}%" aria-hidden="true">
        <span>{tick.label}</span>
      </div>
    }
    for tick in across {
      <div
        class="x-tick"
        style.left="{tick.position}%"
        style.width="{tick.room / F64(@longest_label)}%"
        aria-hidden="true"
      >
        <span>{tick.label}</span>
      </div>
    }
    children()
  </div>
}
