// The search. Its choices are in the address, so they survive a reload and can be shared.
import ./app { Layout }
import ./market
import ./results { Results }
import ./search { Filters, Order }

view SearchScreen(edit sort: Order = :percent, edit page: Int = 1) at "/" in Layout {
  live found = search.find(market.appraised, Filters {}, @sort)

  <title>"Used Cars Fairly Priced"</title>
  <hgroup>
    <h1>"The cheapest car is often just the oldest."</h1>
    <p>
      "So we rank each one by how far it falls below cars like it, and show you the comparisons."
    </p>
  </hgroup>
  <div class="search">
    <section class="found">
      <header>
        <h2 id="result-count" tabindex="-1" aria-live="polite">
          "{@found.size.with_commas()} {if @found.size == 1 { "car" } else { "cars" }}"
        </h2>
        <label>
          "Sort by"
          <select value={edit @sort} on.change={@page = 1}>
            for order in Order.all { <option value={order.name}>{order.label}</option> }
          </select>
        </label>
      </header>
      <Results found={@found} page={edit @page}/>
    </section>
  </div>
}
