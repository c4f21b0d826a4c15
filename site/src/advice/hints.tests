import random
import ../rules/deduction { deduce }
import ../rules/genes { all_sets }
import ../rules/level { Level }
import ../rules/notebook { Breeder }
import ../rules/study { Study, last_number }

// Reads the hint as a student would. A creature has to fit all that it says.
fn fits(mate: Breeder, words: Str, hybrid: Breeder, notebook: Notebook) -> Bool {
  known = deduce(notebook)
  recessive = known.recessive_genes(mate.gait).count()
  is_outdone = notebook.paddock().any(it => known.recessive_genes(it.gait).count() > recessive)
  if words.contains("most recessive") and is_outdone { return false }
  if words.contains("very opposite") and mate.gait != hybrid.gait.opposite() { return false }
  all_sets.all(walk => walk == mate.gait or not words.contains("that {describe(walk)}"))
}

fn expect_findable_mate(notebook: Notebook, broods_left: Int) {
  Hint { headline, detail } = next_step(notebook, broods_left)
  words = "{headline} {detail}"
  if not words.starts_with("Now find ") { return }

  // The stock is too small here for one name to be part of another.
  named = notebook.stock.filter(it => words.contains(name_of(it.id)))
  expect named.size == 1
  mates = notebook.paddock().filter(it => fits(it, words, named[0], notebook))
  expect not mates.is_empty()
  for mate in mates {
    crosses = test_crosses(deduce(notebook), named[0].id, mate.id)
    expect crosses.any(it => it.hybrid == named[0].id)
  }
}

test "whenever the adviser says to find a mate, some fit, and each makes a test cross" (
  seed: u32,
  level: Level,
) {
  set_time_limit(120s)
  var rng = random.new(seed)
  var study = Study(level, 1 + rng.below(last_number))
  while study.broods_left() > 1 {
    size = study.notebook().stock.size
    study.cross(size - 1 - rng.below(3), rng.below(size))
    study.sort_rest()
    for _ in 0..2 {
      crosses = study.notebook().crosses
      if crosses.is_empty() or study.notebook().stock.size == 20 { break }
      if plan(study.notebook(), study.broods_left()) is :keep(brood, gait) {
        _ = study.keep(brood, gait)
      } else {
        _ = study.keep(crosses.size - 1, crosses[crosses.size - 1].seen[rng.below(50)])
      }

      if rng.below(4) == 0 { _ = study.send_back(rng.below(size + 1)) }
      expect_findable_mate(study.notebook(), study.broods_left())
    }
  }
}
