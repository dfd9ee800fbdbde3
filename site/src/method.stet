// Explains how a verdict is reached, with the same constants that the rules use.
import widgets/dialog
import ./cars { listing_year }
import ./comparisons { percent_per_10k_miles, percent_per_trim_level, percent_per_year }
import ./similarity {
  further_miles_apart, further_table_size, further_years_apart, max_comparables, max_miles_apart,
  max_years_apart, min_comparisons,
}
import ./verdicts { large_percent, notable_percent }
import ./words

pub view Method(on.close) {
  <dialog.Dialog class="method" aria-label="How a verdict is reached" on.close={on.close()}>
    <h2 tabindex="-1" autofocus>"How a verdict is reached"</h2>
    <ol>
      <li>
        <b>"Find similar cars. "</b>
        "We take up to {max_comparables} of the closest listings of the same model, within "
        "{words.years(max_years_apart)} and {words.miles(max_miles_apart)}. A car is never one "
        "of its own comparisons, and cars with serious damage are compared only with each other."
      </li>
      <li>
        <b>"Adjust their prices. "</b>
        "Each one's price goes up {percent_per_year}% for every year that it's older, and "
        "{percent_per_10k_miles}% for every 10,000 miles more that it has done. It goes down as "
        "much if it's newer or less driven. It also goes up {percent_per_trim_level}% for every "
        "level that its trim is lower, and down as much for every level higher. The levels are "
        "Base, Comfort and Premium."
      </li>
      <li>
        <b>"Take the average. "</b>
        "That's the usual price. It doesn't count a car that you strike out, and with fewer than "
        "{min_comparisons} left there's no verdict. Your filters never change it."
      </li>
      <li>
        <b>"Measure the gap. "</b>
        "A price is good from {notable_percent}% below usual, and great from {large_percent}%. "
        "It's high from {notable_percent}% above, and overpriced from {large_percent}%. "
        "Anything closer is fair."
      </li>
    </ol>
    <h3>"If a comparison is a poor one"</h3>
    <ul>
      <li>
        <b>"Strike it out, for one car. "</b>
        "That changes only this car's estimate, and nothing takes its place."
      </li>
      <li>
        <b>"Leave it out, for every car. "</b>
        "Press “Leave out everywhere”, or tick a seller's remark in “Your comparisons”. Every "
        "estimate is then made as though it weren't listed, so the next closest takes its place. "
        "It stays in the results, with its own verdict, and bringing it back keeps your strikes."
      </li>
    </ul>
    <h3>"If there are too few"</h3>
    <ul>
      <li>
        <b>"Look further, for one car. "</b>
        "With fewer than {min_comparisons} comparisons, “Look further” fills its table up to "
        "{further_table_size} rows, with the closest other listings of the same model within "
        "{words.years(further_years_apart)} and {words.miles(further_miles_apart)}. They're marked "
        "“Further away” and count like any other, so the estimate is rougher. Cars with serious "
        "damage are still compared only with each other, and those that you left out stay out."
      </li>
    </ul>
    <p class="muted">
      "These are asking prices, and not what anyone paid. Nothing is adjusted for condition, "
      "so read the comparisons. Ages are counted from {listing_year}."
    </p>
    <footer><button class="primary" on.click={on.close()}>"Got it"</button></footer>
  </dialog.Dialog>
}
