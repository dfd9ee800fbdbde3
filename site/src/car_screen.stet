// One car, with the comparisons behind its verdict.
import icons { Icon }
import router
import ./addresses
import ./app { Layout, NotFound }
import ./badges { Notes }
import ./car_picture { CarPicture }
import ./cars { Car }
import ./caution_list { CautionList }
import ./comparison_plot { ComparisonPlot }
import ./comparison_table { ComparisonTable }
import ./market
import ./own_choice { OwnChoice }
import ./passed_over_panel { PassedOverPanel }
import ./verdict_panel { VerdictPanel }
import ./words

view CarScreen(id: Int) at "/cars/{id}" in Layout {
  if market.listings.first_where(listed => listed.id == id) is some(car) {
    <Heading car={car}/>
    <OwnChoice car={car}/>
    <Workings car={car}/>
  } else {
    <NotFound/>
  }
}

view Heading(car: Car) {
  <title>"{car.title()} · Used Cars Fairly Priced"</title>

  <button class="back link" on.click={router.return_to(addresses.of_results())}>
    <Icon name={icons.arrow_left}/>"Back to results"
  </button>
  <header>
    <div class="picture"><CarPicture body={car.model.body} paint={car.paint.color}/></div>
    <div>
      <h1>{car.title()}</h1>
      <p class="about"><span class="facts">{words.facts(car)}</span><Notes car={car}/></p>
    </div>
  </header>
}

view Workings(car: Car) {
  var pointed: Int? = none
  live appraisal = market.appraisal_of(car)

  <div class="workings" data-verdict={badges.tone(@appraisal.estimate)}>
    <div class="summary">
      <VerdictPanel appraisal={@appraisal}/>
      if not @appraisal.comparisons.is_empty() {
        <ComparisonPlot appraisal={@appraisal} pointed={edit @pointed}/>
      }
      <CautionList appraisal={@appraisal}/>
    </div>
    <div class="evidence">
      // When a press takes the last row from either of these, the other takes the focus.
      <ComparisonTable
        appraisal={@appraisal}
        pointed={edit @pointed}
        on.emptied={passed_over_panel.take_focus()}
      />
      <PassedOverPanel appraisal={@appraisal} on.emptied={comparison_table.take_focus(car)}/>
    </div>
  </div>
}
