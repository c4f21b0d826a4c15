// Studies that tests share, played by the rules and without the page. Founders have the ids 0 to 5,
// from Agatha to Fergus, so the first creature to be kept is 6, who's Gladys.
import ./study { Study, StudyNumber }

// Crosses these two, sorts their brood, and keeps the first of it.
pub fn breed_and_keep(edit study: Study, mother: Int, father: Int) {
  study.cross(mother, father)
  firstborn = study.queue()[0]
  study.sort_rest()
  expect study.keep(study.notebook().crosses.size - 1, firstborn) is not none
}

// A first practical in which Gladys has been bred from two founders, and then crossed with Agatha
// this many times. The last of those broods has `waiting` still at the gate.
pub fn gladys_and_agatha(
  number: StudyNumber,
  founders: (Int, Int),
  test_crosses: Int,
  waiting: Int = 0,
) -> Study {
  var study = Study(:practical, number)
  breed_and_keep(edit study, founders.0, founders.1)
  for _ in 0..test_crosses {
    study.sort_rest()
    study.cross(6, 0)
  }

  while study.queue().size > waiting { _ = study.sort_as(study.queue()[0]) }
  study
}
