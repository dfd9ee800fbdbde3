// The small labels that go with a car.
import ./cars { Car }
import ./verdicts { Estimate }

// The value for `data-verdict`, by which the style sheet sets `--tone`.
pub fn tone(estimate: Estimate?) -> Str { estimate?.verdict().name else "none" }

pub view VerdictBadge(estimate: Estimate?) {
  <span class="verdict" data-verdict={tone(estimate)}>
    {estimate?.verdict().label else "No verdict"}
  </span>
}

// A car's damage and its seller's remark, either of which may explain its price.
pub view Notes(car: Car) {
  if car.damage is not :clean {
    <span class="badge" class.danger={car.damage.is_serious}>{car.damage.label}</span>
  }
  if car.remark is some(remark) {
    <span class="badge" class.warning={remark.is_drawback}>{remark.label}</span>
  }
}
