// The adviser rates each gene order by how well it explains the offspring in the notebook.
import ./deduction { Deductions, deduce }
import ./gene_map { Order, distinct_orders, each_order_is_listed_once, is_same_order }
import ./genes { GeneSet }
import ./likelihood { Couple, Odds, meiosis_odds }
import ./notebook { Cross, Notebook }
import ./tally { Pen, tally }

pub data Rating { order: Order, chance: F64 }

// The adviser doesn't know how wide the gaps are, so tries each of these rates in each of them.
const crossover_rates = [0.06, 0.13, 0.21, 0.32]

// Where the parents' genomes aren't certain, only this many of the likeliest couples are weighed.
const shortlist_size = 6

// Rates all twelve orders, with the likeliest first. Their chances add up to 1.
pub fn rate(notebook: Notebook) -> List<Rating> {
  claim every order: Order { result.count(it => is_same_order(it.order, order)) == 1 } by {
    each_order_is_listed_once(order)
  }

  known = deduce(notebook)
  evidence = notebook.pooled().map(cross => read_cross(cross, known))
  rank(distinct_orders, distinct_orders.map(order => log_score(order, evidence)))
}

fn rank(orders: [Order], scores: [F64]) -> List<Rating> {
  claim every order: Order {
    result.count(it => is_same_order(it.order, order))
      == orders.count(it => is_same_order(it, order))
  }

  total = log_sum(scores)
  var ratings = List<Rating>()
  for i, order in orders {
    ratings.push(Rating { order, chance: (scores[i] - total).exp() })
  }

  ratings.sorted_by(rating => -rating.chance)
}

// Finds an order's rating, from whichever end it's read.
pub fn rating_of(order: Order, ratings: [Rating]) -> Rating {
  proved require ratings.count(rating => is_same_order(rating.order, order)) == 1
  claim never panics
  claim is_same_order(result.order, order) and any rating in ratings { identical(rating, result) }

  ratings.first_where(it => is_same_order(it.order, order)) else panic("every order is rated")
}

type Evidence { pens: List<Pen>, dominant: GeneSet, couples: List<Couple> }

fn read_cross(cross: Cross, known: Deductions) -> Evidence {
  pens = tally(cross.seen)
  var scored = List<(F64, Couple)>()
  for mother in known.genomes[cross.mother] {
    for father in known.genomes[cross.father] {
      couple = Couple { mother, father }
      scored.push((couple.log_likelihood(pens, known.dominant, impartial_meiosis), couple))
    }
  }

  scored.sort_by(((score, _)) => -score)
  scored.truncate(shortlist_size)
  Evidence { pens, dominant: known.dominant, couples: scored.map(((_, couple)) => couple) }
}

// The shortlist is drawn up with an average of all the orders, so that it favors none of them.
const impartial_meiosis = average_meiosis()

fn average_meiosis() -> Odds {
  var average = [0.0; 16]
  for order in distinct_orders {
    for bits, chance in meiosis_odds(order, [0.18; 3]) {
      average[bits] += chance / F64(distinct_orders.size)
    }
  }

  average
}

fn log_score(order: Order, evidence: [Evidence]) -> F64 {
  var scores = List<F64>()
  for left in crossover_rates {
    for middle in crossover_rates {
      for right in crossover_rates {
        meiosis = meiosis_odds(order, [left, middle, right])
        scores.push(evidence.sum(cross => cross.log_likelihood(meiosis)))
      }
    }
  }

  log_sum(scores)
}

fn Evidence.log_likelihood(self, meiosis: Odds) -> F64 {
  log_sum(@couples.map(couple => couple.log_likelihood(@pens, @dominant, meiosis)))
}

// Adds numbers that are given as logarithms, since the numbers themselves may be too small to hold.
fn log_sum(logs: [F64]) -> F64 {
  largest = logs.max() else panic("there's nothing to add up")
  largest + logs.sum(it => (it - largest).exp()).ln()
}
