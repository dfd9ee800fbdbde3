// The controls that narrow the search.
import icons { Icon }
import ./car_picture { CarPicture }
import ./cars { Car }
import ./histogram { Stops }
import ./limit_slider { LimitSlider }
import ./made_up { oldest_age }
import ./models { Body }
import ./search { DamageChoice, Filters }
import ./words

// Each control counts the cars that the other filters allow, to show what changing it would find.
pub view FilterPanel(cars: [Car], filters: Filters, on.change: Filters) {
  // Only a narrow screen folds the panel away.
  var is_open = false

  <aside class="panel" class.open={@is_open} aria-label="Filters">
    <header>
      <h2>"Filters"</h2>
      <button class="fold ghost" aria-expanded={@is_open} on.click={@is_open = not @is_open}>
        <Icon name={icons.sliders_horizontal}/>
        if @is_open { "Hide filters" } else { "Show filters" }
      </button>
      <button class="ghost small" disabled={filters == Filters {}} on.click={on.change(Filters {})}>
        "Reset"
      </button>
    </header>
    <div class="controls">
      <BodyPicker
        cars={Filters { ..filters, bodies: [] }.select(cars)}
        chosen={filters.bodies}
        on.change={on.change(Filters { ..filters, bodies: value })}
      />
      <Limits cars={cars} filters={filters} on.change={on.change(value)}/>
      <label>
        "Model"
        <select value={filters.model} on.change={on.change(Filters { ..filters, model: value })}>
          <option value="">"Any"</option>
          for model in filters.offered_models().sorted_by(it => it.label) {
            <option value={model.name}>{model.label}</option>
          }
        </select>
      </label>
      <label>
        "Serious damage"
        <select value={filters.damage} on.change={on.change(Filters { ..filters, damage: value })}>
          for choice in DamageChoice.all { <option value={choice.name}>{choice.label}</option> }
        </select>
      </label>
    </div>
  </aside>
}

view BodyPicker(cars: [Car], chosen: [Body], on.change: List<Body>) {
  fn toggle(body: Body) {
    on.change(Body.all.filter(it => if it == body { not chosen.has(it) } else { chosen.has(it) }))
  }

  <div class="bodies" role="group" aria-label="Body">
    for body in Body.all {
      <button
        class="plain"
        aria-label={body.label}
        aria-pressed={chosen.has(body)}
        on.click={toggle(body)}
      >
        <CarPicture body={body} paint="var(--swatch)"/>
        {body.label}
        <small>{cars.count(car => car.model.body == body).with_commas()}</small>
      </button>
    }
  </div>
}

view Limits(cars: [Car], filters: Filters, on.change: Filters) {
  <LimitSlider
    label="Budget"
    limit={filters.budget}
    stops={Stops { step: 1000, count: 61 }}
    amounts={Filters { ..filters, budget: none }.select(cars).map(car => Int(car.price))}
    describe={words.dollars}
    on.change={on.change(Filters { ..filters, budget: value })}
  />
  <LimitSlider
    label="Age"
    limit={filters.max_age}
    stops={Stops { step: 1, count: oldest_age }}
    amounts={Filters { ..filters, max_age: none }.select(cars).map(car => car.age())}
    describe={words.years}
    on.change={on.change(Filters { ..filters, max_age: value })}
  />
  <LimitSlider
    label="Mileage"
    limit={filters.max_miles}
    stops={Stops { step: 10_000, count: 20 }}
    amounts={Filters { ..filters, max_miles: none }.select(cars).map(car => Int(car.miles))}
    describe={words.miles}
    on.change={on.change(Filters { ..filters, max_miles: value })}
  />
}
