// What the adviser would do with the next brood, going by the notebook.
import ./deduction { Deductions, deduce }
import ./genes { Gait, GeneSet, all_genes }
import ./linkage { Linkage, TestCross, linkages, test_crosses }
import ./notebook { Breeder, Notebook }
import ./tally { tally }

pub type Plan =
  | breed_hybrid(genes: GeneSet)
  | keep(brood: Int, gait: Gait)
  | run(TestCross)
  // It's too late for a new hybrid, but a brood could show these genes' dominant forms, if any.
  | wrap_up(unsettled: GeneSet)

pub fn plan(notebook: Notebook, broods_left: Int) -> Plan {
  // A hybrid is only worth breeding if there'll be a brood left with which to test it.
  claim if result is :breed_hybrid(_) { broods_left >= 2 }

  // The student is never told to cross a creature that has been sent back.
  claim if result is :run(cross) and every id, breeder in notebook.stock { breeder.id == id } {
    is_among(notebook.paddock(), cross.hybrid) and is_among(notebook.paddock(), cross.tester)
  }

  widened = with_one_from_each_pen(notebook)
  known = deduce(widened)
  pairs = linkages(notebook, known)
  uncounted = pairs.filter(it => it.counted == 0).map(it => it.pair)
  is_last_brood = broods_left < 2

  // A pair is only counted again once there's nothing new that the broods could show.
  allows_repeats = uncounted.is_empty() or (is_last_brood and known.settled == all_genes)
  crosses = possible_test_crosses(widened.paddock(), known)
    .filter(cross => { allows_repeats or uncounted.any(pair => cross.covers(pair)) })

  best = crosses.min_by(cross => -worth(cross, pairs)) else {
    if is_last_brood { return :wrap_up(known.settled.opposite()) }
    return :breed_hybrid(if uncounted.size == pairs.size { all_genes } else { uncounted[0] })
  }

  newest = widened.stock[max(best.hybrid, best.tester)]
  match newest.brood {
    some(brood) if newest.id >= notebook.stock.size => :keep(brood, newest.gait)
    else => :run(best)
  }
}

// The walk that the student should look for, to make this cross or one that tests as much. It's the
// very opposite of the hybrid's, if somebody has that and would make a test cross.
pub fn walk_of_mate(cross: TestCross, notebook: Notebook, known: Deductions) -> Gait {
  // Somebody in the paddock has it, for any cross that the plan gives.
  claim if is_among(notebook.paddock(), cross.tester)
      and every id, it in notebook.stock { it.id == id } {
    any it in notebook.paddock() { it.gait == result }
  }

  opposite = notebook.stock[cross.hybrid].gait.opposite()
  has_opposite = notebook.paddock().any(mate => {
    mate.gait == opposite
      and test_crosses(known, cross.hybrid, mate.id).any(it => it.hybrid == cross.hybrid)
  })

  if has_opposite { opposite } else { notebook.stock[cross.tester].gait }
}

spec fn is_among(breeders: [Breeder], id: Int) -> Bool {
  any it in breeders { it.id == id }
}

// These stand in for any that were sent back, too, since nothing seen tells penmates apart.
fn with_one_from_each_pen(notebook: Notebook) -> Notebook {
  claim notebook.stock.is_prefix_of(result.stock)
  claim every id in notebook.stock.size..result.stock.size {
    result.stock[id].id == id and result.stock[id].brood is not none
  }

  var stock = notebook.stock
  for brood, cross in notebook.crosses {
    for pen in tally(cross.seen) {
      stock.push(Breeder { id: stock.size, gait: pen.gait, brood })
    }
  }

  Notebook { ..notebook, stock }
}

// Those between the earliest creatures come first, so a tie goes to the ones already kept.
fn possible_test_crosses(paddock: [Breeder], known: Deductions) -> List<TestCross> {
  claim every cross in result {
    is_among(paddock, cross.hybrid) and is_among(paddock, cross.tester)
  }

  var found = List<TestCross>()
  for place, later in paddock {
    for earlier in paddock[..place] { found.extend(test_crosses(known, earlier.id, later.id)) }
  }

  found
}

// More offspring are worth most for the pairs that have the fewest so far.
fn worth(cross: TestCross, pairs: [Linkage]) -> F64 {
  pairs.filter(it => cross.covers(it.pair)).sum(it => 1.0 / F64(it.counted + 10))
}
