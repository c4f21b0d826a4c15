import ./studies { aimless_study, three_broods }
import ./tally { tally }

test "a level and a number always give the same study" {
  expect Study(:thesis, 7) == Study(:thesis, 7)
  expect Study(:thesis, 7).species != Study(:thesis, 8).species
  expect Study(:thesis, 7).species != Study(:practical, 7).species
}

// The walks are the six founders', and then each brood's firstborn's.
test "a number that a class has shared gives the puzzle that it gave in earlier versions" {
  puzzles = Level.all.map(level => {
    study = aimless_study(level, 42)
    Species { dominant, map } = study.species
    "{dominant.list()} {map.order} {map.gaps} {study.notebook().stock.map(it => Int(it.gait.bits))}"
  })

  expect puzzles == [
    "[hop, shuffle] [hop, swivel, bow, shuffle] [16, 25, 11] [10, 5, 4, 3, 11, 12, 10, 2, 11, 11, 11]",
    "[shuffle] [hop, swivel, shuffle, bow] [9, 23, 19] [1, 7, 4, 0, 13, 10, 2, 2, 4, 10, 0, 4]",
    "[hop, swivel] [hop, bow, shuffle, swivel] [25, 12, 16] [1, 13, 2, 8, 14, 7, 5, 1, 6, 4, 6, 6, 0]",
  ]
}

test "a cross needs two creatures, a finished parade and a brood to spend" {
  var study = Study(:practical, 1)
  expect not study.can_cross(2, 2) and not study.can_cross(0, 6) and not study.can_cross(-1, 0)
  for _ in 0..5 {
    expect study.can_cross(0, 1)
    study.cross(0, 1)
    expect not study.can_cross(0, 1)
    study.sort_rest()
  }

  expect study.broods_left() == 0 and not study.can_cross(0, 1)
}

test "the first of each walk has to be named, and its lookalikes follow it" {
  var study = Study(:practical, 1)
  study.cross(0, 1)
  gait = study.queue()[0]
  expect study.has_newcomer() and not study.sort_lookalike()
  expect not study.sort_as(gait.toggled(:bow))
  expect study.sort_as(gait) and study.sort_lookalike()
  expect study.notebook().crosses[0].seen == [gait, gait]
}

test "only a sorted offspring can be kept, and only once" {
  var study = Study(:practical, 1)
  study.cross(0, 1)
  gait = study.queue()[0]
  expect study.keep(0, gait) is none
  _ = study.sort_as(gait)
  expect study.keep(0, gait) == 6 and study.keep(0, gait) is none and study.keep(1, gait) is none
  expect study.notebook().stock[6..] == [Breeder { id: 6, gait, brood: 0 }]
}

test "only a kept creature can be sent back, and it can't breed until it's kept again" {
  var study = Study(:practical, 1)
  study.cross(0, 1)
  gait = study.queue()[0]
  study.sort_rest()
  expect study.keep(0, gait) == 6
  for id in [-1, 0, 5, 7] { expect not study.send_back(id) }
  expect study.send_back(6) and not study.send_back(6)
  expect not study.can_cross(6, 0) and not study.can_cross(0, 6) and study.broods_left() == 4
  expect study.keep(0, gait) == 6 and study.can_cross(6, 0)
}

test "once the answer is in, nobody is sent back or kept" {
  var study = three_broods()
  study.sort_rest()
  expect study.send_back(6)
  study.hand_in(copy study.species)
  expect not study.send_back(7)
  for Breeder { gait, brood, .. } in study.notebook().stock[6..] {
    expect study.keep(brood else panic("it was kept"), gait) is none
  }
}

// The model has a list of ids for the paddock, and one for those sent back to each pen.
test "keeping and sending back match a plain model" (seed: u32) {
  var study = three_broods(), rng = random.new(seed)
  study.sort_rest()
  crosses = study.notebook().crosses
  var paddock = List.filled_by(8, id => Int(id)), named = 8
  var pen_of = Map.of([0, 1], brood => (6 + brood, (brood, crosses[brood].seen[0])))
  var waiting = Map<(Int, Gait), List<Int>>()
  for _ in 0..60 {
    if rng.below(5) < 2 {
      id = rng.below(named + 1)
      expect study.send_back(id) == (id >= 6 and paddock.has(id))
      if paddock.has(id) and pen_of.get(id) is some(pen) {
        waiting.get_or_insert(pen, []).push(id)
        paddock.retain(other => other != id)
      }
    } else {
      brood = rng.below(3)
      gait = tally(crosses[brood].seen)[rng.below(tally(crosses[brood].seen).size)].gait
      out = paddock.count(id => pen_of.get(id) == (brood, gait))
      kept = study.keep(brood, gait)
      if out == crosses[brood].seen.count(it => it == gait) {
        expect kept is none
        continue
      }

      id = waiting.get_or_insert((brood, gait), []).min() else named
      expect kept == id
      waiting.get_or_insert((brood, gait), []).retain(other => other != id)
      pen_of[id] = (brood, gait)
      paddock = (paddock + [id]).sorted()
      named = max(named, id + 1)
    }

    expect study.notebook().paddock().map(it => it.id) == paddock
  }

  expect study.notebook().crosses == crosses
  expect json.try_decode<Study>(json.encode(study)) == study
}

test "a repeated cross gives a fresh brood, which is pooled with the first" {
  var study = Study(:practical, 1)
  study.cross(0, 1)
  gait = study.queue()[0]
  study.sort_rest()
  expect study.keep(0, gait) == 6 and study.keep(0, gait) == 7
  for (mother, father) in [(6, 7), (7, 6)] {
    study.cross(mother, father)
    study.sort_rest()
  }

  notebook = study.notebook()
  expect notebook.crosses[1].seen != notebook.crosses[2].seen
  expect notebook.pooled().map(cross => cross.seen.size) == [50, 100]
}

test "handing in shows the truth, and after that neither the answer nor the broods can change" {
  var study = Study(:practical, 1)
  guess = Study(:practical, 2).species
  expect study.outcome() is none
  study.hand_in(guess)
  study.hand_in(copy study.species)
  expect study.outcome()?.answer == guess and study.outcome()?.truth == study.species
  expect not study.can_cross(0, 1)
}

type Few = Int where 0 <= it < 9
type Step = cross(Few, Few) | name(Gait) | follow | finish | keep(Few, Gait) | send_back(Few)

test "whatever is done, the tallies add up and the study reads back" (steps: List<Step>) {
  var study = Study(:practical, 1)
  for step in steps {
    match step {
      :cross(mother, father) => study.cross(mother, father)
      :name(gait) => _ = study.sort_as(gait)
      :follow => _ = study.sort_lookalike()
      :finish => study.sort_rest()
      :keep(brood, gait) => _ = study.keep(brood, gait)
      :send_back(id) => _ = study.send_back(id)
    }

    crosses = study.notebook().crosses
    penned = crosses.sum(cross => tally(cross.seen).sum(pen => pen.count))
    expect penned + study.queue().size == 50 * crosses.size
  }

  expect json.try_decode<Study>(json.encode(study)) == study
}
