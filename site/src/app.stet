// The frame around every screen.
import icons { Icon }
import ./car_screen
import ./search_screen

pub view Layout(children: view()) {
  <header>
    <div class="page">
      <a href="/"><Icon name={icons.scale}/>"Used Cars Fairly Priced"</a>
    </div>
  </header>
  <main class="page">children()</main>
  <footer class="page">"Every car, make and price here is made up. Nothing is for sale."</footer>
}

view UnknownAddress() at else in Layout { <NotFound/> }

pub view NotFound() {
  <title>"Not found · Used Cars Fairly Priced"</title>
  <div class="empty">
    <h1>"There's no car here."</h1>
    <a class="button primary" href="/">"Browse all cars"</a>
  </div>
}
