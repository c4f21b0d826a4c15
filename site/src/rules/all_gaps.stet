// Adds up a likelihood over every whole width of each of the three gaps.
//
// Each order has tens of thousands of such maps, which is too many to work out at each step of a
// parade. Nor can a handful stand for the rest, since a likelihood can have a narrow peak between
// them. But its logarithm bends gently, so that's worked out for a few widths, and filled in for
// enough others to catch any peak.
import ./gene_map { narrowest_gap, widest_gap }
import ./widths { log_odds, stand_ins_for, widths_to_try }

const stand_ins = stand_ins_for(narrowest_gap, widest_gap)

// The widths that are tried. For each stand-in, `blends` has the share that it takes of each.
pub type Sampling { widths: List<F64>, blends: List<List<F64>> }

// Each gap is tried at this many widths, so the work grows as its cube.
pub const fine = Sampling(6)
pub const coarse = Sampling(4)

fn Sampling.new(count: Int) -> Sampling {
  widths = widths_to_try(narrowest_gap, widest_gap, count)
  blends = stand_ins.map(it => widths.map(tried => share_of(tried, widths, it.width)))
  Sampling { widths, blends }
}

// This is Lagrange's interpolation, by log odds, in which a log likelihood is nearly straight.
fn share_of(tried: F64, all_tried: [F64], wanted: F64) -> F64 {
  var share = 1.0
  for other in all_tried {
    if other == tried { continue }
    share *= (log_odds(wanted) - log_odds(other)) / (log_odds(tried) - log_odds(other))
  }

  share
}

// Gives the sum's logarithm. `log_likelihood` is given the chance of a crossover in each gap.
pub fn Sampling.log_total(self, log_likelihood: fn([F64]) -> F64) -> F64 {
  rates = @widths.map(width => width / 100.0)
  var grid = List<F64>()
  for left in rates {
    for middle in rates {
      for right in rates { grid.push(log_likelihood([left, middle, right])) }
    }
  }

  for _ in 0..3 { grid = @fill_in_last_gap(grid) }
  log_sum(grid)
}

// Turns the widths that were tried for the grid's last gap into its stand-ins, each with its
// weight. That gap becomes the grid's first, so three calls fill in each gap once.
fn Sampling.fill_in_last_gap(self, grid: [F64]) -> List<F64> {
  var filled = List<F64>()
  for place, blend in @blends {
    log_weight = stand_ins[place].weight.ln()
    for row in 0..grid.size by blend.size {
      var log = log_weight
      for i, share in blend { log += share * grid[row + i] }
      filled.push(log)
    }
  }

  filled
}

// Adds numbers that are given as logarithms, since the numbers themselves may be too small to hold.
pub fn log_sum(logs: [F64]) -> F64 {
  largest = logs.max() else panic("there's nothing to add up")
  largest + logs.sum(it => (it - largest).exp()).ln()
}
