// The search. Its choices are in the address, so they survive a reload and can be shared.
import ./app { Layout }
import ./filter_panel { FilterPanel }
import ./market
import ./models { Body, Model }
import ./overview { Overview }
import ./results { Results }
import ./search { DamageChoice, Filters, Limit, Order }

view SearchScreen(
  edit body: List<Body> = [],
  edit model: Model? = none,
  edit age: Limit? = none,
  edit miles: Limit? = none,
  edit budget: Limit? = none,
  edit damage: DamageChoice = :include,
  edit sort: Order = :percent,
  edit page: Int = 1,
) at "/" in Layout {
  live filters = Filters {
    bodies: @body,
    model: @model,
    max_age: @age,
    max_miles: @miles,
    budget: @budget,
    damage: @damage,
  }

  live found = search.find(market.appraised, @filters, @sort)

  fn set_filters(next: Filters) {
    (@body, @model, @damage) = (next.bodies, next.model, next.damage)
    (@age, @miles, @budget) = (next.max_age, next.max_miles, next.budget)
    @page = 1
  }

  <title>"Used Cars Fairly Priced"</title>
  <hgroup>
    <h1>"The cheapest car is often just the oldest."</h1>
    <p>
      "So we rank each one by how far it falls below cars like it, and show you the comparisons."
    </p>
  </hgroup>
  <div class="search">
    <FilterPanel cars={market.listings} filters={@filters} on.change={set_filters(value)}/>
    <section class="found">
      <Overview found={@found}/>
      <header>
        <h2 id="result-count" tabindex="-1" aria-live="polite">
          "{@found.size.with_commas()} {if @found.size == 1 { "car" } else { "cars" }}"
        </h2>
        <p class="key" aria-hidden="true">
          <span>"◆ Asking price"</span>
          <span>"┃ Usual price"</span>
          <span>"● Similar cars, adjusted"</span>
        </p>
        <label>
          "Sort by"
          <select value={edit @sort} on.change={@page = 1}>
            for order in Order.all { <option value={order.name}>{order.label}</option> }
          </select>
        </label>
      </header>
      if @found.is_empty() {
        <div class="empty panel">
          <h3>"No car fits all of these filters."</h3>
          <p>"Try a larger budget, more miles or another body."</p>
          <button on.click={set_filters(Filters {})}>"Show all cars"</button>
        </div>
      } else {
        <Results found={@found} page={edit @page}/>
      }
    </section>
  </div>
}
