import random
import ./adviser { rate }
import ./gene_map { Gap, GeneMap }
import ./genes { all_genes }
import ./helpers { notebook_with, set }
import ./level { Level }
import ./species { Species }
import ./studies { random_turns }
import ./study { Study, last_number }
import ./verdict { Verdict, mark }

test "the plan is to breed a hybrid, keep it, and cross it with the most recessive mate" {
  notebook = notebook_with([])
  founders = notebook.stock[..4]
  expect plan(Notebook { stock: founders, crosses: [] }, 5) == :breed_hybrid(all_genes)
  expect plan(Notebook { stock: founders, crosses: notebook.crosses[..1] }, 4)
    == :keep(0, set("hop shuffle bow"))
  expect plan(notebook, 3) is :run(TestCross { hybrid: 4, tester: 2, .. })
}

test "a hybrid that was sent back gives way to its sister, or else has to be kept again" {
  var notebook = notebook_with([])
  notebook.stock[4].is_sent_back = true
  expect plan(notebook, 3) == :keep(0, set("hop shuffle bow"))
  notebook.stock.push(Breeder { id: 5, gait: set("hop shuffle bow"), brood: 0 })
  expect plan(notebook, 3) is :run(TestCross { hybrid: 5, tester: 2, .. })
}

fn most_unlike_founders(notebook: Notebook, genes: GeneSet) -> (Int, Int) {
  pairs = List.filled_by(36, i => (Int(i / 6), Int(i % 6)))
  pairs.max_by(((a, b)) => {
    differing = notebook.stock[a].gait.differences(notebook.stock[b].gait)
    (differing.within(genes).count(), differing.count())
  }) else panic("there are pairs")
}

fn best_answer(notebook: Notebook) -> Species {
  known = deduce(notebook)
  order = rate(notebook)[0].order
  gaps: List<Gap> = [0, 1, 2].map(i => {
    linkage = linkages(notebook, known)
      .first_where(it => it.pair.has(order[i]) and it.pair.has(order[i + 1]))
    (linkage?.percent() else 15).clamp(5, 40)
  })

  Species { dominant: known.dominant, map: GeneMap { order, gaps } }
}

fn take_advice(edit study: Study) {
  match plan(study.notebook(), study.broods_left()) {
    :breed_hybrid(genes) | :wrap_up(genes) => {
      (mother, father) = most_unlike_founders(study.notebook(), genes)
      study.cross(mother, father)
    }
    :keep(brood, gait) => _ = study.keep(brood, gait)
    :run(cross) => study.cross(cross.hybrid, cross.tester)
  }

  study.sort_rest()
}

fn follow_the_plan(take study: Study) -> Verdict {
  while study.broods_left() > 0 { take_advice(edit study) }
  study.hand_in(best_answer(study.notebook()))
  outcome = study.outcome() else panic("it was handed in")
  mark(outcome.answer, outcome.truth)
}

test "each level has enough broods for a student who follows the plan" {
  set_time_limit(120s)
  level = each(Level.all)
  verdicts = List.filled_by(50, i => follow_the_plan(Study(level, i + 1)))
  expect verdicts.all(it => it.has_dominance())
  expect verdicts.count(it => it.has_order) >= 47
  expect verdicts.count(it => it.has_spacing) >= 40
}

// How many dominant forms are known, and how many offspring the arcs have counted.
fn findings(notebook: Notebook) -> (Int, Int) {
  known = deduce(notebook)
  (known.settled.count(), linkages(notebook, known).sum(it => it.counted))
}

test "a last brood that's spent as advised shows something new" (seed: u32, level: Level) {
  set_time_limit(120s)
  var rng = random.new(seed)
  var study = Study(level, 1 + rng.below(last_number))
  while study.broods_left() > 1 {
    if rng.below(3) > 0 {
      take_advice(edit study)
    } else if study.notebook().crosses.last() is some(latest) and rng.below(2) == 0 {
      study.cross(latest.mother, latest.father)
    } else {
      study.cross(rng.below(6), rng.below(6))
    }

    study.sort_rest()
  }

  before = findings(study.notebook())
  while study.broods_left() > 0 { take_advice(edit study) }
  expect findings(study.notebook()) > before
}

fn expect_workable_plan(take study: Study) {
  if not study.can_cross(0, 1) { return }
  match plan(study.notebook(), study.broods_left()) {
    :breed_hybrid(genes) => expect genes.count() >= 2
    :keep(brood, gait) => expect study.keep(brood, gait) is not none
    :run(cross) => expect study.can_cross(cross.hybrid, cross.tester)
    :wrap_up(_) => expect study.broods_left() == 1
  }
}

test "the plan can be followed at each turn of any study" (seed: u32, level: Level) {
  set_time_limit(120s)
  var rng = random.new(seed)
  for study in random_turns(level, edit rng) {
    expect_workable_plan(study)

    // It still can with any of them sent back.
    var thinned = copy study
    for id in 0..study.notebook().stock.size {
      if rng.below(2) == 0 and thinned.send_back(id) { expect_workable_plan(thinned) }
    }
  }
}
