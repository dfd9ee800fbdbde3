// Where the buyer says which listings count for no car.
import widgets/dialog
import ./cars { Remark }
import ./left_out { LeftOut }
import ./left_out_list { LeftOutList }
import ./market

// A sheet is as tall as the window, so its controls stay put when its list changes.
pub view YourComparisons(on.close) {
  fn bring_all_back() {
    market.bring_all_back()

    // The button that was pressed is now disabled.
    Window.focus("done")
  }

  <dialog.Sheet side={:right} class="choices" aria-label="Your comparisons" on.close={on.close()}>
    <div class="sections">
      <hgroup>
        <h2 tabindex="-1" autofocus>"Your comparisons"</h2>
        <p>
          "A listing that you leave out counts toward no car's usual price, and the next closest "
          "takes its place. It stays in the results."
        </p>
      </hgroup>
      <fieldset>
        <legend>"Leave out by seller's remark"</legend>
        for remark in Remark.all { <RemarkBox remark={remark}/> }
      </fieldset>
      <Singles on.open={on.close()}/>
    </div>
    <footer>
      <button disabled={market.left_out == LeftOut {}} on.click={bring_all_back()}>
        "Bring all back"
      </button>
      <button id="done" class="primary" on.click={on.close()}>"Done"</button>
    </footer>
  </dialog.Sheet>
}

view RemarkBox(remark: Remark) {
  live count = market.listings.count(car => car.remark == remark)

  <label>
    <input
      type="checkbox"
      name={remark.name}
      checked={market.left_out.remarks.has(remark)}
      on.change={market.set_remark(remark, checked)}
    />
    <span>{remark.label}</span>
    <small>{@count.with_noun("listing", "listings")}</small>
  </label>
}

view Singles(on.open) {
  // A saved id that names no listing has no row.
  live cars =
    market.left_out.singles.filter_map(id => market.listings.first_where(it => it.id == id))

  fn refocus(place: Int) {
    if not left_out_list.focus_near("singles", place, @cars.size) { Window.focus("singles") }
  }

  <section id="singles" tabindex="-1" aria-label="Left out singly">
    <h3>"Left out singly"</h3>
    if @cars.is_empty() {
      <p>"None. Press “Leave out everywhere” on a car's screen, or on one of its comparisons."</p>
    } else {
      <LeftOutList cars={@cars} on.brought_back={refocus(value)} on.open={on.open()}/>
    }
  </section>
}
