// The adviser rates each gene order by how well it explains the offspring in the notebook.
import ./all_gaps { Sampling, log_sum }
import ./deduction { Deductions, deduce }
import ./gene_map { Order, distinct_orders, each_order_is_listed_once, is_same_order }
import ./genes { GeneSet }
import ./likelihood { Couple, Odds, meiosis_odds }
import ./notebook { Cross, Notebook }
import ./tally { Pen, tally }

pub data Rating { order: Order, chance: F64 }

// Where the parents' genomes aren't certain, only this many of the likeliest couples are weighed.
const shortlist_size = 6

// Rates all twelve orders, with the likeliest first. Their chances add up to 1.
pub fn rate(notebook: Notebook) -> List<Rating> {
  claim every order: Order { result.count(it => is_same_order(it.order, order)) == 1 } by {
    each_order_is_listed_once(order)
  }

  known = deduce(notebook)
  evidence = notebook.pooled().map(cross => read_cross(cross, known))

  // Weighing several couples takes longer, and is only rough however finely it's done.
  sampling = if uncertain_parents(notebook, known).is_empty() {
    all_gaps.fine
  } else {
    all_gaps.coarse
  }

  rank(distinct_orders, distinct_orders.map(order => log_score(order, evidence, sampling)))
}

// Those that have bred, and could have more than one genome. If there are any, the ratings are only
// rough, since each cross is weighed by itself and not with the rest of the family.
pub fn uncertain_parents(notebook: Notebook, known: Deductions) -> List<Int> {
  claim every id: Int {
    has_bred = any cross in notebook.crosses { cross.mother == id or cross.father == id }
    result.has(id) == (has_bred and 0 <= id < known.genomes.size and known.genomes[id].size > 1)
  }

  var ids = List<Int>()
  for id, genomes in known.genomes {
    if notebook.has_bred(id) and genomes.size > 1 { ids.push(id) }
  }

  ids
}

fn rank(orders: [Order], scores: [F64]) -> List<Rating> {
  claim every order: Order {
    result.count(it => is_same_order(it.order, order))
      == orders.count(it => is_same_order(it, order))
  }

  total = log_sum(scores)
  var ratings = List<Rating>()
  for i, order in orders {
    ratings.push(Rating { order, chance: (scores[i] - total).exp() })
  }

  ratings.sorted_by(rating => -rating.chance)
}

// Finds an order's rating, from whichever end it's read.
pub fn rating_of(order: Order, ratings: [Rating]) -> Rating {
  proved require ratings.count(rating => is_same_order(rating.order, order)) == 1
  claim never panics
  claim is_same_order(result.order, order) and any rating in ratings { identical(rating, result) }

  ratings.first_where(it => is_same_order(it.order, order)) else panic("every order is rated")
}

type Evidence { pens: List<Pen>, dominant: GeneSet, couples: List<Couple> }

fn read_cross(cross: Cross, known: Deductions) -> Evidence {
  pens = tally(cross.seen)
  var scored = List<(F64, Couple)>()
  for mother in known.genomes[cross.mother] {
    for father in known.genomes[cross.father] {
      couple = Couple { mother, father }
      scored.push((couple.log_likelihood(pens, known.dominant, impartial_meiosis), couple))
    }
  }

  scored.sort_by(((score, _)) => -score)
  scored.truncate(shortlist_size)
  Evidence { pens, dominant: known.dominant, couples: scored.map(((_, couple)) => couple) }
}

// The shortlist is drawn up with an average of all the orders, so that it favors none of them.
const impartial_meiosis = average_meiosis()

// The chance of a crossover in a middling gap, since those that a study deals average 17 units. It
// only picks the shortlist, whose couples are then weighed at every width.
const typical_rate = 0.18

fn average_meiosis() -> Odds {
  var average = [0.0; 16]
  for order in distinct_orders {
    for bits, chance in meiosis_odds(order, [typical_rate; 3]) {
      average[bits] += chance / F64(distinct_orders.size)
    }
  }

  average
}

// The adviser doesn't know how wide the gaps are, so takes every width as equally likely.
fn log_score(order: Order, evidence: [Evidence], sampling: Sampling) -> F64 {
  sampling.log_total(rates => {
    meiosis = meiosis_odds(order, rates)
    evidence.sum(cross => cross.log_likelihood(meiosis))
  })
}

fn Evidence.log_likelihood(self, meiosis: Odds) -> F64 {
  log_sum(@couples.map(couple => couple.log_likelihood(@pens, @dominant, meiosis)))
}
