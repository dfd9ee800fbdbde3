// What a buyer should know before trusting a verdict.
import ./appraisals { Appraisal }

pub data Caution { key text: Text, is_warning: Bool = true }

pub fn cautions_for(appraisal: Appraisal) -> List<Caution> {
  [damage(appraisal), standing(appraisal), firmness(appraisal), drawback(appraisal)].filter_map(
    caution => caution
  )
}

fn damage(appraisal: Appraisal) -> Caution? {
  if not appraisal.car.damage.is_serious { return none }
  Caution {
    text: "This car has serious damage on record, so it's compared only with others that do.",
  }
}

fn standing(appraisal: Appraisal) -> Caution? {
  estimate = try appraisal.estimate
  prices = appraisal.prices()
  dearer = prices.count(price => price > estimate.asking)
  Caution {
    text: "{dearer} of the {prices.size} adjusted prices {if dearer == 1 { "is" } else { "are" }} above this car's.",
    is_warning: false,
  }
}

// One odd price can pull an average, so this looks for a car that the verdict hangs on.
fn firmness(appraisal: Appraisal) -> Caution? {
  claim (result is none) == (appraisal.estimate is none)

  // It warns just when one more strike could change the verdict, or take it away.
  claim if result is some(caution) {
    caution.is_warning == any other in appraisal.comparisons {
      not other.is_struck
        and appraisal.if_toggled(other.car.id)?.verdict() != appraisal.estimate?.verdict()
    }
  }

  verdict = (try appraisal.estimate).verdict()
  for i, other in appraisal.comparisons {
    if other.is_struck { continue }
    without = appraisal.if_toggled(other.car.id)
      else return Caution { text: "There are only just enough comparisons for a verdict." }
    if without.verdict() != verdict {
      return Caution {
        text: "It's a close call. Without car {i + 1}, it would be “{without.verdict().label}”.",
      }
    }
  }

  Caution { text: "The verdict holds whichever one car you strike out next.", is_warning: false }
}

fn drawback(appraisal: Appraisal) -> Caution? {
  remark = try appraisal.car.remark
  if not remark.is_drawback or appraisal.estimate is none { return none }
  Caution { text: "The listing says “{remark.label}”, which the estimate doesn't allow for." }
}
