// The small labels that go with a car.
import icons { Icon }
import ./cars { Car }
import ./verdicts { Estimate }

// The value for `data-verdict`, by which the style sheet sets `--tone`.
pub fn tone(estimate: Estimate?) -> Str { estimate?.verdict().name else "none" }

pub view VerdictBadge(estimate: Estimate?) {
  <span class="verdict" data-verdict={tone(estimate)}>
    {estimate?.verdict().label else "No verdict"}
  </span>
}

// This goes wherever a verdict does, so that a wreck is never taken for an ordinary bargain.
pub view SeriousDamage(car: Car) {
  if car.damage.is_serious { <span class="badge danger">{car.damage.label}</span> }
}

// A car's damage and its seller's remark, either of which may explain its price.
pub view Notes(car: Car) {
  <SeriousDamage car={car}/>
  if car.damage is :cosmetic { <span class="badge">{car.damage.label}</span> }
  if car.remark is some(remark) {
    <span class="badge" class.warning={remark.is_drawback}>{remark.label}</span>
  }
}

pub view LeftOutBadge() {
  <span class="badge left-out"><Icon name={icons.eye_off}/>"Left out of comparisons"</span>
}
