import ./adviser { rate }
import ./gene_map { is_same_order }
import ./genes { GeneSet }
import ./linkage { Linkage, linkages, test_cross_for }
import ./plan { plan }
import ./saved_study { SavedBrood, SavedMating, as_saved, read_back }
import ./studies { breed_and_keep }
import ./tally { tally }

test "a level and a number always give the same study" {
  expect Study(:thesis, 7) == Study(:thesis, 7)
  expect Study(:thesis, 7).species != Study(:thesis, 8).species
  expect Study(:thesis, 7).species != Study(:practical, 7).species
}

// The walks are the six founders', and then each brood's firstborn's.
test "a number that a class has shared gives the puzzle that it gave in earlier versions" {
  puzzles = Level.all.map(level => {
    study = aimless_study(level, 42)
    Species { dominant, map } = study.species
    "{dominant.list()} {map.order} {map.gaps} {study.notebook().stock.map(it => Int(it.gait.bits))}"
  })

  expect puzzles == [
    "[hop, shuffle] [hop, swivel, bow, shuffle] [16, 25, 11] [10, 5, 4, 3, 11, 12, 10, 2, 11, 11, 11]",
    "[shuffle] [hop, swivel, shuffle, bow] [9, 23, 19] [1, 7, 4, 0, 13, 10, 2, 2, 4, 10, 0, 4]",
    "[hop, swivel] [hop, bow, shuffle, swivel] [25, 12, 16] [1, 13, 2, 8, 14, 7, 5, 1, 6, 4, 6, 6, 0]",
  ]
}

test "a cross needs two creatures, a finished parade and a brood to spend" {
  var study = Study(:practical, 1)
  expect not study.can_cross(2, 2) and not study.can_cross(0, 6) and not study.can_cross(-1, 0)
  for _ in 0..5 {
    expect study.can_cross(0, 1)
    study.cross(0, 1)
    expect not study.can_cross(0, 1)
    study.sort_rest()
  }

  expect study.broods_left() == 0 and not study.can_cross(0, 1)
}

test "the first of each walk has to be named, and its lookalikes follow it" {
  var study = Study(:practical, 1)
  study.cross(0, 1)
  gait = study.queue()[0]
  expect study.has_newcomer() and not study.sort_lookalike()
  expect not study.sort_as(gait.toggled(:bow))
  expect study.sort_as(gait) and study.sort_lookalike()
  expect study.notebook().crosses[0].seen == [gait, gait]
}

test "only a sorted offspring can be kept, and only once" {
  var study = Study(:practical, 1)
  study.cross(0, 1)
  gait = study.queue()[0]
  expect study.keep(0, gait) is none
  _ = study.sort_as(gait)
  expect study.keep(0, gait) == 6 and study.keep(0, gait) is none and study.keep(1, gait) is none
  expect study.notebook().stock[6..] == [Breeder { id: 6, gait, brood: 0 }]
}

test "only a kept creature can be sent back, and it can't breed until it's kept again" {
  var study = Study(:practical, 1)
  study.cross(0, 1)
  gait = study.queue()[0]
  study.sort_rest()
  expect study.keep(0, gait) == 6
  for id in [-1, 0, 5, 7] { expect not study.send_back(id) }
  expect study.send_back(6) and not study.send_back(6)
  expect not study.can_cross(6, 0) and not study.can_cross(0, 6) and study.broods_left() == 4
  expect study.keep(0, gait) == 6 and study.can_cross(6, 0)
}

test "once the answer is in, nobody is sent back or kept" {
  var study = three_broods()
  study.sort_rest()
  expect study.send_back(6)
  study.hand_in(copy study.species)
  expect not study.send_back(7)
  for Breeder { gait, brood, .. } in study.notebook().stock[6..] {
    expect study.keep(brood else panic("it was kept"), gait) is none
  }
}

// The model has a list of ids for the paddock, and one for those sent back to each pen.
test "keeping and sending back match a plain model" (seed: u32) {
  var study = three_broods(), rng = random.new(seed)
  study.sort_rest()
  crosses = study.notebook().crosses
  var paddock = List.filled_by(8, id => Int(id)), named = 8
  var pen_of = Map.of([0, 1], brood => (6 + brood, (brood, crosses[brood].seen[0])))
  var waiting = Map<(Int, Gait), List<Int>>()
  for _ in 0..60 {
    if rng.below(5) < 2 {
      id = rng.below(named + 1)
      expect study.send_back(id) == (id >= 6 and paddock.has(id))
      if paddock.has(id) and pen_of.get(id) is some(pen) {
        waiting.get_or_insert(pen, []).push(id)
        paddock.retain(other => other != id)
      }
    } else {
      brood = rng.below(3)
      gait = tally(crosses[brood].seen)[rng.below(tally(crosses[brood].seen).size)].gait
      out = paddock.count(id => pen_of.get(id) == (brood, gait))
      kept = study.keep(brood, gait)
      if out == crosses[brood].seen.count(it => it == gait) {
        expect kept is none
        continue
      }

      id = waiting.get_or_insert((brood, gait), []).min() else named
      expect kept == id
      waiting.get_or_insert((brood, gait), []).retain(other => other != id)
      pen_of[id] = (brood, gait)
      paddock = (paddock + [id]).sorted()
      named = max(named, id + 1)
    }

    expect study.notebook().paddock().map(it => it.id) == paddock
  }

  expect study.notebook().crosses == crosses
  expect json.try_decode<Study>(json.encode(study)) == study
}

test "a study that was saved before anyone could be sent back has everyone in the paddock" {
  // Those versions saved the same text, but for this one field of each creature.
  saved = json.encode(three_broods())
  earlier = saved.replace(`,"is_sent_back":false`, "")
  expect earlier != saved and not earlier.contains("sent_back")
  expect json.decode<Study>(earlier).notebook().paddock().size == 8
}

test "a repeated cross gives a fresh brood, which is pooled with the first" {
  var study = Study(:practical, 1)
  study.cross(0, 1)
  gait = study.queue()[0]
  study.sort_rest()
  expect study.keep(0, gait) == 6 and study.keep(0, gait) == 7
  for (mother, father) in [(6, 7), (7, 6)] {
    study.cross(mother, father)
    study.sort_rest()
  }

  notebook = study.notebook()
  expect notebook.crosses[1].seen != notebook.crosses[2].seen
  expect notebook.pooled().map(cross => cross.seen.size) == [50, 100]
}

test "handing in shows the truth, and after that neither the answer nor the broods can change" {
  var study = Study(:practical, 1)
  guess = Study(:practical, 2).species
  expect study.outcome() is none
  study.hand_in(guess)
  study.hand_in(copy study.species)
  expect study.outcome()?.answer == guess and study.outcome()?.truth == study.species
  expect not study.can_cross(0, 1)
}

type Few = Int where 0 <= it < 9
type Step = cross(Few, Few) | name(Gait) | follow | finish | keep(Few, Gait) | send_back(Few)

test "whatever is done, the tallies add up and the study reads back" (steps: List<Step>) {
  var study = Study(:practical, 1)
  for step in steps {
    match step {
      :cross(mother, father) => study.cross(mother, father)
      :name(gait) => _ = study.sort_as(gait)
      :follow => _ = study.sort_lookalike()
      :finish => study.sort_rest()
      :keep(brood, gait) => _ = study.keep(brood, gait)
      :send_back(id) => _ = study.send_back(id)
    }

    crosses = study.notebook().crosses
    penned = crosses.sum(cross => tally(cross.seen).sum(pen => pen.count))
    expect penned + study.queue().size == 50 * crosses.size
  }

  expect json.try_decode<Study>(json.encode(study)) == study
}

// Spends every brood with no plan, on the newest creature and any other.
fn aimless_study(level: Level, number: StudyNumber) -> Study {
  var study = Study(level, number), rng = random.new(number)
  for _ in 0..level.broods {
    newest = study.stock.size - 1
    breed_and_keep(edit study, newest, rng.below(newest))
  }

  study
}

fn expect_true_deductions(study: Study) {
  known = deduce(study.notebook())
  expect known.dominant == study.species.dominant.within(known.settled)
  for id, Resident { genome, .. } in study.stock {
    mirrored = Genome { maternal: genome.paternal, paternal: genome.maternal }
    expect known.genomes[id].has(genome) or known.genomes[id].has(mirrored)
  }
}

test "what's deduced from the notebook is true" (level: Level, number: StudyNumber) {
  expect_true_deductions(aimless_study(level, number))
}

// Counts each arc's crossovers from the hidden chromosomes, where the adviser only has walks.
fn expect_true_arcs(study: Study) {
  known = deduce(study.notebook())
  for linkage in linkages(study.notebook(), known) {
    [a, b] = linkage.pair.list() else panic("an arc joins two genes")
    var parted = 0, counted = 0
    for Mating { mother, father, brood } in study.matings {
      trial = test_cross_for(known, mother, father, linkage.pair) else continue
      expect trial.genes.has(a) and trial.genes.has(b)
      given = study.stock[trial.hybrid].genome.maternal
      for child in brood.young[..brood.sorted] {
        passed = if trial.hybrid == mother { child.maternal } else { child.paternal }
        if (passed.has(a) == given.has(a)) != (passed.has(b) == given.has(b)) { parted += 1 }
        counted += 1
      }
    }

    expect (linkage.parted, linkage.counted) == (parted, counted)
  }
}

// Whether the hidden genomes make this a test cross for both genes.
fn shows_pair(hybrid: Genome, mate: Genome, pair: GeneSet, dominant: GeneSet) -> Bool {
  pair.list().all(gene => {
    hybrid.maternal.has(gene) != hybrid.paternal.has(gene)
      and mate.gait(dominant).has(gene) != dominant.has(gene)
  })
}

// The genomes of founders and their young are all known, so the adviser should overlook nothing.
test "the arcs count every brood that shows a pair's crossovers" (seed: u32, level: Level) {
  set_time_limit(120s)
  var rng = random.new(seed)
  var study = Study(level, 1 + rng.below(last_number))
  for _ in 0..level.broods - 1 {
    mother = rng.below(6)
    breed_and_keep(edit study, mother, (mother + 1 + rng.below(5)) % 6)
  }

  dominant = study.species.dominant
  for mother, ours in study.stock {
    for father, theirs in study.stock {
      if mother == father { continue }
      var bred = copy study
      bred.cross(mother, father)
      bred.sort_rest()
      for Linkage { pair, counted, .. } in linkages(bred.notebook(), deduce(bred.notebook())) {
        is_shown = shows_pair(ours.genome, theirs.genome, pair, dominant)
          or shows_pair(theirs.genome, ours.genome, pair, dominant)
        expect counted == if is_shown { brood_size } else { 0 }
      }
    }
  }
}

fn expect_workable_plan(take study: Study) {
  if not study.can_cross(0, 1) { return }
  match plan(study.notebook(), study.broods_left()) {
    :breed_hybrid(genes) => expect genes.count() >= 2
    :keep(brood, gait) => expect study.keep(brood, gait) is not none
    :run(cross) => expect study.can_cross(cross.hybrid, cross.tester)
    :wrap_up(_) => expect study.broods_left() == 1
  }
}

test "the advice is sound at each turn of any study, parades included" (seed: u32, level: Level) {
  set_time_limit(120s)
  var rng = random.new(seed)
  var study = Study(level, 1 + rng.below(last_number))
  while study.broods_left() > 0 or not study.queue().is_empty() {
    study.cross(study.stock.size - 1 - rng.below(3), rng.below(study.stock.size))
    queue = study.queue()
    for gait in queue[..min(rng.below(60), queue.size)] { _ = study.sort_as(gait) }
    for brood, cross in study.notebook().crosses {
      if cross.seen.get(rng.below(150)) is some(gait) { _ = study.keep(brood, gait) }
    }

    expect_true_deductions(study)
    expect_true_arcs(study)
    expect_workable_plan(study)

    // The plan can still be followed with any of them sent back.
    var thinned = copy study
    for id in 0..study.stock.size {
      if rng.below(2) == 0 and thinned.send_back(id) { expect_workable_plan(thinned) }
    }
  }

  expect json.try_decode<Study>(json.encode(study)) == study
}

test "the ratings add up to 1, with the likeliest first" {
  chances = rate(aimless_study(each(Level.all), each(1..=5)).notebook()).map(it => it.chance)
  expect (chances.sum() - 1.0).abs() < 1e-9
  for i in 1..12 { expect chances[i - 1] >= chances[i] >= 0.0 }
}

test "even after aimless crosses, the adviser's favorite is right as often as the adviser says" {
  set_time_limit(120s)
  var surplus = 0.0, variance = 0.0
  for number in 1..=300 {
    study = aimless_study(Level.all[number % 3], number)
    best = rate(study.notebook())[0]
    outcome = if is_same_order(best.order, study.species.map.order) { 1.0 } else { 0.0 }
    surplus += outcome - best.chance
    variance += best.chance * (1.0 - best.chance)
  }

  expect surplus.abs() < 2.5 * variance.sqrt()
}

type Forgery =
  | unhatched_brood
  | no_such_place
  | unsorted_place
  | genome_of_a_lookalike
  | hybrid_founder
  | founder_sent_back
  | kept_twice
  | kept_before_its_parent
  | bred_before_its_birth
  | bred_with_itself
  | two_parades

// Creatures 6 and 7 are a hybrid and its child, and the hybrid's second brood hasn't been sorted.
fn three_broods() -> Study {
  var study = Study(:practical, 1)
  breed_and_keep(edit study, 3, 4)
  breed_and_keep(edit study, 6, 0)
  study.cross(6, 0)
  study
}

test "a save whose family history couldn't have happened is refused" {
  study = three_broods()
  var save = as_saved(study)
  expect read_back(save) == study

  // A sister of the hybrid, who could have been kept.
  hybrid = study.stock[6].genome
  save.stock.push(Resident { genome: hybrid, birth: Birth { brood: 0, place: 1 } })
  expect read_back(save) is not none

  match each(Forgery.all) {
    :unhatched_brood => save.stock[8].birth = Birth { brood: each(-1, 3), place: 1 }
    :no_such_place => save.stock[8].birth = Birth { brood: 0, place: each(-1, 50) }
    :unsorted_place => save.stock[8] = Resident {
      genome: study.matings[2].brood.young[0],
      birth: Birth { brood: 2, place: 0 },
    }
    :genome_of_a_lookalike => {
      save.stock[8].genome = true_breeding(hybrid.gait(study.species.dominant))
    }
    :hybrid_founder => save.stock[8].birth = none
    :founder_sent_back => save.stock[0].is_sent_back = true
    :kept_twice => save.stock[8] = study.stock[6]
    :kept_before_its_parent => save.matings[1].mother = 8
    :bred_before_its_birth => {
      save.stock.truncate(7)
      save.stock[6].birth = Birth { brood: 1, place: 0 }
      save.matings.swap(0, 1)
    }
    :bred_with_itself => {
      var rng = random.new(1)
      young = Brood(hybrid, hybrid, study.species.map, edit rng).young
      brood = SavedBrood { mother: hybrid, father: hybrid, young, sorted: 0 }
      save.matings[2] = SavedMating { mother: 6, father: 6, brood }
    }
    :two_parades => save.matings.push(copy save.matings[2])
  }

  expect read_back(save) is none
}

test "a save with any one digit changed is refused, or else still gets sound advice" {
  set_time_limit(120s)
  saved = json.encode(three_broods())
  digit = each("0", "1", "3", "7")
  var accepted = 0, refused = 0
  for at, byte in saved.bytes {
    if not byte.is_digit() or byte == digit[0] { continue }
    if json.try_decode<Study>("{saved[..at]}{digit}{saved[at + 1..]}") is some(study) {
      accepted += 1
      expect_true_deductions(study)
      expect_true_arcs(study)
    } else {
      refused += 1
    }
  }

  expect accepted > 0 and refused > 0
}
