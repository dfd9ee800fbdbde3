// The frame around every screen.
import icons { Icon }
import ./car_screen
import ./double_clicks { DoubleClickGuard }
import ./method { Method }
import ./search_screen
import ./your_comparisons { YourComparisons }

pub view Layout(children: view()) {
  var is_choosing = false
  var is_explaining = false

  <header>
    <div class="page">
      <a href="/"><Icon name={icons.scale}/>"Used Cars Fairly Priced"</a>
      <div class="buttons">
        <button class="ghost small" on.click={@is_choosing = true}>"Your comparisons"</button>
        <button class="ghost small" on.click={@is_explaining = true}>"How it works"</button>
      </div>
    </div>
  </header>
  <DoubleClickGuard>
    if @is_choosing { <YourComparisons on.close={@is_choosing = false}/> }
    if @is_explaining { <Method on.close={@is_explaining = false}/> }
    <main class="page">children()</main>
    <footer class="page">"Every car, make and price here is made up. Nothing is for sale."</footer>
  </DoubleClickGuard>
}

view UnknownAddress() at else in Layout { <NotFound/> }

pub view NotFound() {
  <title>"Not found · Used Cars Fairly Priced"</title>
  <div class="empty">
    <h1>"There's no car here."</h1>
    <a class="button primary" href="/">"Browse all cars"</a>
  </div>
}
