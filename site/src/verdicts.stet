// How an asking price stands against a usual price.
import ./cars { Price }

pub const notable_percent = 5
pub const large_percent = 12

pub table Verdict | label: Str {
  great           | "Great price"
  good            | "Good price"
  fair            | "Fair price"
  high            | "High price"
  steep           | "Overpriced"
}

pub type UsualPrice = Int where it >= 1

pub data Estimate { asking: Price, usual: UsualPrice }

// This is negative for a car that costs more than usual.
pub fn Estimate.saving(self) -> Int { @usual - @asking }

// The saving as a share of the usual price, to the nearest whole percent.
pub fn Estimate.percent_below(self) -> Int {
  // It's off by at most half a percent, and a half goes away from zero.
  spec twice_over = 2 * (result * @usual - 100 * (@usual - @asking))
  claim if @asking <= @usual { -@usual < twice_over <= @usual }
  claim if @asking >= @usual { -@usual <= twice_over < @usual }

  percent = (@saving().abs() * 200 + @usual) / (2 * @usual)
  if @saving() < 0 { -percent } else { percent }
}

// The verdict goes by the rounded percentage, so that the two never disagree on the page.
pub fn Estimate.verdict(self) -> Verdict {
  claim (result is :great | :good) == (@asking * 1000 <= @usual * 955)
  claim (result is :high | :steep) == (@asking * 1000 >= @usual * 1045)
  claim (result is :great) == (@asking * 1000 <= @usual * 885)
  claim (result is :steep) == (@asking * 1000 >= @usual * 1115)
  claim (result is :fair) == (@percent_below().abs() < 5)
  claim (result is :great | :steep) == (@percent_below().abs() >= 12)

  below = @percent_below()
  if below >= large_percent { return :great }
  if below >= notable_percent { return :good }
  if below <= -large_percent { return :steep }
  if below <= -notable_percent { return :high }
  :fair
}
