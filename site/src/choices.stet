// All that the buyer has chosen about comparisons. An estimate depends on the listings and on these
// alone, so a car's card and its screen agree.
import ./left_out { LeftOut }
import ./looked_further { LookedFurther }
import ./strikes { Strikes }

pub data Choices {
  strikes: Strikes = Strikes {},
  left_out: LeftOut = LeftOut {},
  looked_further: LookedFurther = LookedFurther {},
}
