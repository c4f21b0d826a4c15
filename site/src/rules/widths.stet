// Chooses a few widths to stand for a whole range of gaps. all_gaps.stet calls this as the page is
// built, so none of it is worked out in the browser.
import math { pi }

// A width, and how many of the whole widths it stands for.
pub data StandIn { width: F64, weight: F64 }

// This many catch the narrowest peak that a study's offspring can make, as all_gaps.tests checks.
const stand_in_count = 16

// This is Gauss's quadrature for the whole numbers in the range, to four decimals. A polynomial of
// degree 31 or less has the same weighted sum over these as its plain sum over the range.
pub fn stand_ins_for(narrowest: Int, widest: Int) -> List<StandIn> {
  size = widest - narrowest + 1
  middle = F64(narrowest + widest) / 2.0
  var stand_ins = List<StandIn>()

  // The widths are the roots of the last polynomial. No two are between the same whole numbers.
  for whole in narrowest..widest {
    root = root_between(F64(whole) - middle, F64(whole + 1) - middle, size) else continue
    weight = F64(size) / gram_polynomials(root, size)[..stand_in_count].sum(it => it * it)
    stand_ins.push(StandIn { width: four_decimals(middle + root), weight: four_decimals(weight) })
  }

  if stand_ins.size != stand_in_count { panic("so narrow a range needs fewer stand-ins") }
  stand_ins
}

// The values at x of the polynomials of degree 0 to stand_in_count that are orthonormal over this
// many whole steps, centered on 0. Each follows from the two before it.
fn gram_polynomials(x: F64, size: Int) -> List<F64> {
  var values: List<F64> = [1.0], earlier = 0.0
  for degree in 0..stand_in_count {
    latest = values[degree]
    values.push((x * latest - earlier) / gram_factor(degree + 1, size))
    earlier = latest * gram_factor(degree + 1, size)
  }

  values
}

fn gram_factor(degree: Int, size: Int) -> F64 {
  square = F64(degree * degree)
  (square * (F64(size * size) - square) / (4.0 * (4.0 * square - 1.0))).sqrt()
}

// Closes in on where the last polynomial changes its sign, if it does.
fn root_between(from: F64, to: F64, size: Int) -> F64? {
  starts_positive = is_positive(from, size)
  if is_positive(to, size) == starts_positive { return none }
  var low = from, high = to
  for _ in 0..50 {
    halfway = (low + high) / 2.0
    if is_positive(halfway, size) == starts_positive { low = halfway } else { high = halfway }
  }

  low
}

fn is_positive(x: F64, size: Int) -> Bool { gram_polynomials(x, size)[stand_in_count] > 0.0 }

fn four_decimals(number: F64) -> F64 { (number * 10_000.0).round() / 10_000.0 }

// This many whole widths, which crowd toward both ends so that a curve through them doesn't swing.
// They're Chebyshev's points between the log odds of the two ends.
pub fn widths_to_try(narrowest: Int, widest: Int, count: Int) -> List<F64> {
  (low, high) = (log_odds(F64(narrowest)), log_odds(F64(widest)))
  var widths = List<F64>()
  for i in 0..count {
    along = (1.0 - (pi * F64(i) / F64(count - 1)).cos()) / 2.0
    odds = (low + along * (high - low)).exp()
    width = (100.0 * odds / (1.0 + odds)).round()
    if widths.has(width) { panic("this range can't take so many whole widths") }
    widths.push(width)
  }

  widths
}

// The logarithm of the odds of a crossover in a gap of this width.
pub fn log_odds(width: F64) -> F64 { (width / (100.0 - width)).ln() }
