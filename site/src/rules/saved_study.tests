// A study as it's saved. It has no claims and no private fields, so a test can read its secrets, or
// forge one.
import json { Json }
import random
import ./brood { Brood }
import ./deduction { expect_true_deductions }
import ./heredity { Genome, true_breeding }
import ./level { Level }
import ./linkage { expect_true_arcs }
import ./species { Species }
import ./studies { random_turns, three_broods }
import ./study { Birth, Resident, Study }

pub data SavedBrood is Json { mother: Genome, father: Genome, young: List<Genome>, sorted: Int }
pub data SavedMating is Json { mother: Int, father: Int, brood: SavedBrood }

pub data SavedStudy is Json {
  number: Int,
  level: Level,
  species: Species,
  stock: List<Resident>,
  matings: List<SavedMating>,
  answer: Species? = none,
}

pub fn as_saved(study: Study) -> SavedStudy { json.decode<SavedStudy>(json.encode(study)) }

// Gives none if the save breaks one of Study's claims.
pub fn read_back(save: SavedStudy) -> Study? { json.try_decode<Study>(json.encode(save)) }

test "any study reads back as it was saved" (seed: u32, level: Level) {
  set_time_limit(120s)
  var rng = random.new(seed)
  for study in random_turns(level, edit rng) {
    expect json.try_decode<Study>(json.encode(study)) == study
  }
}

test "a study that was saved before anyone could be sent back has everyone in the paddock" {
  // Those versions saved the same text, but for this one field of each creature.
  saved = json.encode(three_broods())
  earlier = saved.replace(`,"is_sent_back":false`, "")
  expect earlier != saved and not earlier.contains("sent_back")
  expect json.decode<Study>(earlier).notebook().paddock().size == 8
}

type Forgery =
  | unhatched_brood
  | no_such_place
  | unsorted_place
  | genome_of_a_lookalike
  | hybrid_founder
  | founder_sent_back
  | kept_twice
  | kept_before_its_parent
  | bred_before_its_birth
  | bred_with_itself
  | two_parades

test "a save whose family history couldn't have happened is refused" {
  study = three_broods()
  honest = as_saved(study)
  var save = copy honest
  expect read_back(save) == study

  // A sister of the hybrid, who could have been kept.
  hybrid = honest.stock[6].genome
  save.stock.push(Resident { genome: hybrid, birth: Birth { brood: 0, place: 1 } })
  expect read_back(save) is not none

  match each(Forgery.all) {
    :unhatched_brood => save.stock[8].birth = Birth { brood: each(-1, 3), place: 1 }
    :no_such_place => save.stock[8].birth = Birth { brood: 0, place: each(-1, 50) }
    :unsorted_place => save.stock[8] = Resident {
      genome: honest.matings[2].brood.young[0],
      birth: Birth { brood: 2, place: 0 },
    }
    :genome_of_a_lookalike => {
      save.stock[8].genome = true_breeding(hybrid.gait(honest.species.dominant))
    }
    :hybrid_founder => save.stock[8].birth = none
    :founder_sent_back => save.stock[0].is_sent_back = true
    :kept_twice => save.stock[8] = honest.stock[6]
    :kept_before_its_parent => save.matings[1].mother = 8
    :bred_before_its_birth => {
      save.stock.truncate(7)
      save.stock[6].birth = Birth { brood: 1, place: 0 }
      save.matings.swap(0, 1)
    }
    :bred_with_itself => {
      var rng = random.new(1)
      young = Brood(hybrid, hybrid, honest.species.map, edit rng).young
      brood = SavedBrood { mother: hybrid, father: hybrid, young, sorted: 0 }
      save.matings[2] = SavedMating { mother: 6, father: 6, brood }
    }
    :two_parades => save.matings.push(honest.matings[2])
  }

  expect read_back(save) is none
}

test "a save with any one digit changed is refused, or else still gets sound advice" {
  set_time_limit(120s)
  saved = json.encode(three_broods())
  digit = each("0", "1", "3", "7")
  var accepted = 0, refused = 0
  for at, byte in saved.bytes {
    if not byte.is_digit() or byte == digit[0] { continue }
    if json.try_decode<Study>("{saved[..at]}{digit}{saved[at + 1..]}") is some(study) {
      accepted += 1
      expect_true_deductions(study)
      expect_true_arcs(study)
    } else {
      refused += 1
    }
  }

  expect accepted > 0 and refused > 0
}
