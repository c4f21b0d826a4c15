// Studies that tests share, played by the rules and without the page. Founders have the ids 0 to 5,
// from Agatha to Fergus, so the first creature to be kept is 6, who's Gladys.
import random { Rng }
import ./level { Level }
import ./study { Study, StudyNumber, last_number }

// Crosses these two, sorts their brood, and keeps the first of it.
pub fn breed_and_keep(edit study: Study, mother: Int, father: Int) {
  study.cross(mother, father)
  firstborn = study.queue()[0]
  study.sort_rest()
  expect study.keep(study.notebook().crosses.size - 1, firstborn) is not none
}

// A first practical in which Gladys has been bred from two founders, and then crossed with Agatha
// this many times. The last of those broods has `waiting` still at the gate.
pub fn gladys_and_agatha(
  number: StudyNumber,
  founders: (Int, Int),
  test_crosses: Int,
  waiting: Int = 0,
) -> Study {
  var study = Study(:practical, number)
  breed_and_keep(edit study, founders.0, founders.1)
  for _ in 0..test_crosses {
    study.sort_rest()
    study.cross(6, 0)
  }

  while study.queue().size > waiting { _ = study.sort_as(study.queue()[0]) }
  study
}

// Creatures 6 and 7 are a hybrid and its child, and the hybrid's second brood hasn't been sorted.
pub fn three_broods() -> Study {
  var study = Study(:practical, 1)
  breed_and_keep(edit study, 3, 4)
  breed_and_keep(edit study, 6, 0)
  study.cross(6, 0)
  study
}

// Spends every brood with no plan, on the newest creature and any other.
pub fn aimless_study(level: Level, number: StudyNumber) -> Study {
  var study = Study(level, number), rng = random.new(number)
  for _ in 0..level.broods {
    newest = study.notebook().stock.size - 1
    breed_and_keep(edit study, newest, rng.below(newest))
  }

  study
}

// One study as it stands after each of its turns. A turn tries a cross, sorts some of the line, and
// keeps some creatures, so many of them end partway through a parade.
pub fn random_turns(level: Level, edit rng: Rng) -> List<Study> {
  var study = Study(level, 1 + rng.below(last_number)), turns = List<Study>()
  while study.broods_left() > 0 or not study.queue().is_empty() {
    size = study.notebook().stock.size
    study.cross(size - 1 - rng.below(3), rng.below(size))
    queue = study.queue()
    for gait in queue[..min(rng.below(60), queue.size)] { _ = study.sort_as(gait) }
    for brood, cross in study.notebook().crosses {
      if cross.seen.get(rng.below(150)) is some(gait) { _ = study.keep(brood, gait) }
    }

    turns.push(study)
  }

  turns
}
