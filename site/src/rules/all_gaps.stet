// Adds up a likelihood over every whole width of each of the three gaps.
//
// There are 46,656 such maps for each order, which is too many to work out at each step of a
// parade. Nor can a handful stand for the rest, since a likelihood can have a narrow peak between
// them. But its logarithm bends gently, so that's worked out for a few widths, and filled in for
// enough others to catch any peak.

// These are Gauss's quadrature points for the whole numbers from 5 to 40. Each is a width, and how
// many of those 36 it stands for.
const stand_ins: List<(F64, F64)> = [
  (5.0025, 1.0123), (6.0817, 1.1982), (7.4965, 1.6583), (9.4087, 2.1589),
  (11.7912, 2.5919), (14.5613, 2.9315), (17.6188, 3.1650), (20.8531, 3.2839),
  (24.1469, 3.2839), (27.3812, 3.1650), (30.4387, 2.9315), (33.2088, 2.5919),
  (35.5913, 2.1589), (37.5035, 1.6583), (38.9183, 1.1982), (39.9975, 1.0123),
]

// The widths that are tried. For each stand-in, `blends` has the share that it takes of each.
pub type Sampling { widths: List<F64>, blends: List<List<F64>> }

// The widths crowd toward the ends, as Chebyshev's points do, which keeps the curve from swinging.
pub const fine = Sampling([5.0, 6.0, 11.0, 22.0, 34.0, 40.0])
pub const coarse = Sampling([5.0, 9.0, 26.0, 40.0])

fn Sampling.new(widths: [F64]) -> Sampling {
  blends = stand_ins.map(((wanted, _)) => widths.map(tried => share_of(tried, widths, wanted)))
  Sampling { widths, blends }
}

// This is Lagrange's interpolation, by log odds, in which a log likelihood is nearly straight.
fn share_of(tried: F64, all_tried: [F64], wanted: F64) -> F64 {
  var share = 1.0
  for other in all_tried {
    if other == tried { continue }
    share *= (log_odds(wanted) - log_odds(other)) / (log_odds(tried) - log_odds(other))
  }

  share
}

fn log_odds(width: F64) -> F64 { (width / (100.0 - width)).ln() }

// Gives the sum's logarithm. `log_likelihood` is given the chance of a crossover in each gap.
pub fn Sampling.log_total(self, log_likelihood: fn([F64]) -> F64) -> F64 {
  rates = @widths.map(width => width / 100.0)
  var grid = List<F64>()
  for left in rates {
    for middle in rates {
      for right in rates { grid.push(log_likelihood([left, middle, right])) }
    }
  }

  for _ in 0..3 { grid = @fill_in_last_gap(grid) }
  log_sum(grid)
}

// Turns the widths that were tried for the grid's last gap into its stand-ins, each with its
// weight. That gap becomes the grid's first, so three calls fill in each gap once.
fn Sampling.fill_in_last_gap(self, grid: [F64]) -> List<F64> {
  var filled = List<F64>()
  for place, blend in @blends {
    log_weight = stand_ins[place].1.ln()
    for row in 0..grid.size by blend.size {
      var log = log_weight
      for i, share in blend { log += share * grid[row + i] }
      filled.push(log)
    }
  }

  filled
}

// Adds numbers that are given as logarithms, since the numbers themselves may be too small to hold.
pub fn log_sum(logs: [F64]) -> F64 {
  largest = logs.max() else panic("there's nothing to add up")
  largest + logs.sum(it => (it - largest).exp()).ln()
}
