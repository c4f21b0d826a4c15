// A study in progress: the hidden species, the breeding stock, and the broods so far.
import json { Json }
import random { Rng }
import ./brood { Brood, brood_size }
import ./deduction { deduce }
import ./genes { Gait }
import ./heredity { Genome, true_breeding }
import ./level { Level }
import ./notebook { Breeder, Cross, Notebook, has_whole_pedigree, only_one_leaves }
import ./species { Species, random_species }

pub const last_number = 9999

pub type StudyNumber = Int where 1 <= it <= last_number, "Choose a number from 1 to 9999."

pub data Birth is Json { brood: Int, place: Int }
pub data Resident is Json { genome: Genome, birth: Birth? = none, is_sent_back: Bool = false }
pub data Mating is Json { mother: Int, father: Int, brood: Brood }

pub type Study {
  pub readonly number: StudyNumber,
  pub readonly level: Level,
  species: Species,
  stock: List<Resident>,
  matings: List<Mating>,
  answer: Species? = none,
}
  claim @matings.size <= @level.broods
  // Each brood has the genes of the two creatures that were chosen.
  claim every mating in @matings {
    @stock.get(mating.mother)?.genome == mating.brood.mother
      and @stock.get(mating.father)?.genome == mating.brood.father
  }
  claim every mating in @matings { mating.mother != mating.father }
  // Only the newest brood is in line at the gate, so the others must have passed it.
  claim every i, mating in @matings { i == @matings.size - 1 or mating.brood.sorted == brood_size }
  // A creature that was kept is the very offspring that its birth names, and has been sorted. Any
  // other is a founder, and breeds true.
  claim every resident in @stock {
    if resident.birth is some(birth) {
      sorted_offspring(@matings, birth) == resident.genome
    } else {
      resident.genome.maternal == resident.genome.paternal
    }
  }
  // A founder has no pen to go back to.
  claim every resident in @stock { resident.birth is not none or not resident.is_sent_back }
  // No offspring is in the stock twice.
  // allow(slow-guard): the stock has at most 356 creatures, if every offspring is kept.
  claim every id, resident in @stock {
    resident.birth is none or every earlier in 0..id { @stock[earlier].birth != resident.birth }
  }
  // Nobody is their own ancestor. A creature comes after its parents in the stock, and is only a
  // parent of broods that came after its own.
  // allow(slow-guard): there are at most seven broods.
  claim every id, resident in @stock {
    every i, mating in @matings {
      if resident.birth is some(birth) and i <= birth.brood {
        mating.mother < id and mating.father < id
      }
    }
  }
  // The puzzle never changes under the student.
  claim every method {
    @number == old @number and @level == old @level and @species == old @species
  }
  // What has happened stays so. No creature or brood is changed or lost, and no sorting is undone.
  // A creature that goes to its pen and back keeps its place in the stock, and so its name.
  claim every method {
    every id, resident in old @stock {
      @stock.get(id) is some(now) and now.genome == resident.genome and now.birth == resident.birth
    }
  }
  claim every method {
    every i, mating in old @matings {
      @matings.get(i) is some(now) and is_further_sorted(mating, now)
    }
  }
  claim every method except [keep, send_back] { @stock == old @stock }
  claim every method except [hand_in] { @answer == old @answer }
  // The truth never comes out while some offspring have yet to be sorted.
  claim every method {
    if @answer != old @answer {
      every mating in @matings { mating.brood.sorted == brood_size }
    }
  }
  // Once the truth is out, the answer stands, and nothing more is bred, kept or sent back.
  claim every method {
    if old @answer is not none {
      @answer == old @answer and @matings.size == old @matings.size and @stock == old @stock
    }
  }

pub Study is Json

spec fn sorted_offspring(matings: [Mating], birth: Birth) -> Genome? {
  mating = try matings.get(birth.brood)
  if birth.place < mating.brood.sorted { mating.brood.young.get(birth.place) } else { none }
}

// The parents and the offspring are the same, and at least as many of them have been sorted.
spec fn is_further_sorted(was: Mating, now: Mating) -> Bool {
  (now.mother, now.father) == (was.mother, was.father)
    and (now.brood.mother, now.brood.father) == (was.brood.mother, was.brood.father)
    and now.brood.young == was.brood.young
    and now.brood.sorted >= was.brood.sorted
}

// This many more of the newest brood have passed the gate, and nothing else has changed.
spec fn has_only_sorted(was: Study, now: Study, count: Int) -> Bool {
  if count == 0 { return identical(now, was) }
  newest = was.matings.size - 1
  newest >= 0
    and now.matings.size == was.matings.size
    and now.matings[..newest] == was.matings[..newest]
    and is_further_sorted(was.matings[newest], now.matings[newest])
    and now.matings[newest].brood.sorted == was.matings[newest].brood.sorted + count
    and identical(now, Study { ..was, matings: now.matings })
}

// A level and a number always give the same study, so that a class can share one.
pub fn Study.new(level: Level, number: StudyNumber) -> Study {
  claim result.level == level and result.number == number
  claim result.matings.is_empty() and result.answer is none

  var rng = dice(level, number, 0)
  species = random_species(edit rng)
  founders = species.random_founders(level, edit rng)
  stock = founders.map(gait => Resident { genome: true_breeding(gait) })
  Study { number, level, species, stock, matings: [] }
}

fn dice(level: Level, number: StudyNumber, throw: Int) -> Rng {
  random.stream(number * Level.all.size + Int(level), throw)
}

pub fn Study.broods_left(self) -> Int { @level.broods - @matings.size }

// The walks of the offspring that have yet to be sorted, from the front of the line.
pub fn Study.queue(self) -> List<Gait> {
  // Nobody in any brood is left out of the line.
  claim result.size == @matings.sum(mating => brood_size - mating.brood.sorted)
  claim if @matings.last() is some(Mating { brood, .. }) {
    brood.seen(@species.dominant) + result == brood.young.map(it => it.gait(@species.dominant))
  }

  Mating { brood, .. } = @matings.last() else return []
  brood.young[brood.sorted..].map(child => child.gait(@species.dominant))
}

// Unlike `queue`, this looks at no walk, so code that's kept from the line can still ask it.
fn Study.is_parading(self) -> Bool { @matings.any(mating => mating.brood.waiting() > 0) }

fn Study.is_in_paddock(self, id: Int) -> Bool { @stock.get(id)?.is_sent_back == false }

pub fn Study.can_cross(self, mother: Int, father: Int) -> Bool {
  claim result
    == (mother != father
      and @stock.get(mother)?.is_sent_back == false
      and @stock.get(father)?.is_sent_back == false
      and @matings.size < @level.broods
      and (every mating in @matings { mating.brood.sorted == brood_size })
      and @answer is none)

  is_pair = mother != father and @is_in_paddock(mother) and @is_in_paddock(father)
  is_pair and @broods_left() > 0 and not @is_parading() and @answer is none
}

pub fn Study.cross(edit self, mother: Int, father: Int) {
  claim if old @can_cross(mother, father) {
    @broods_left() == old @broods_left() - 1
      and @matings.last()?.mother == mother
      and @matings.last()?.father == father
      and @matings.last()?.brood.sorted == 0
      and (old @matings).is_prefix_of(@matings)
      and identical(self, Study { ..old self, matings: @matings })
  } else {
    identical(self, old self)
  }

  claim before Brood.new(_, _, map, _) { map == old @species.map }

  if not @can_cross(mother, father) { return }
  var rng = dice(@level, @number, @matings.size + 1)
  brood = Brood(@stock[mother].genome, @stock[father].genome, @species.map, edit rng)
  @matings.push(Mating { mother, father, brood })
}

// Sends the next offspring to the pen for this walk, unless it walks some other way.
pub fn Study.sort_as(edit self, gait: Gait) -> Bool {
  claim result == (old @queue().first() == gait)
  claim if result {
    has_only_sorted(old self, self, 1) and @queue() == (old @queue())[1..]
  } else {
    identical(self, old self)
  }

  if @queue().first() != gait { return false }
  @matings[@matings.size - 1].brood.sort_next()
  true
}

// Whether the next offspring is the first in its brood to walk as it does.
pub fn Study.has_newcomer(self) -> Bool {
  claim result
    == (@queue().first() is some(next)
      and @matings.last() is some(newest)
      and every gait in newest.brood.seen(@species.dominant) { gait != next })

  next = @queue().first() else return false
  not @matings[@matings.size - 1].brood.seen(@species.dominant).has(next)
}

// An offspring finds its own way to a pen that's already open. Returns whether one did.
pub fn Study.sort_lookalike(edit self) -> Bool {
  claim result == (not old @queue().is_empty() and not old @has_newcomer())
  claim has_only_sorted(old self, self, if result { 1 } else { 0 })

  next = @queue().first() else return false
  not @has_newcomer() and @sort_as(next)
}

// How many of the newest brood have passed the gate.
pub fn Study.sorted(self) -> Int { @matings.last()?.brood.sorted else 0 }

// Repeats sorting that was done on another copy of this study, until that many have passed.
pub fn Study.sort_up_to(edit self, count: Int) {
  // It only moves the line on, so however stale the count is, it undoes no move.
  spec missing = if old @matings.is_empty() { 0 } else { min(count, brood_size) - old @sorted() }
  claim has_only_sorted(old self, self, max(missing, 0))

  if @matings.is_empty() { return }
  for _ in @sorted()..min(count, brood_size) { @matings[@matings.size - 1].brood.sort_next() }
}

pub fn Study.sort_rest(edit self) {
  claim @queue().is_empty()
  claim has_only_sorted(old self, self, old @queue().size)

  for gait in @queue() { _ = @sort_as(gait) }
}

// Moves a creature from one of a brood's pens to the paddock, if any is left there, and gives its
// id. Those that were sent back come out first.
pub fn Study.keep(edit self, brood: Int, gait: Gait) -> Int? {
  claim (result is not none)
    == (old @answer is none and any place in 0..brood_size {
      birth = Birth { brood, place }
      sorted_offspring(old @matings, birth)?.gait(@species.dominant) == gait
        and every resident in old @stock { resident.birth != birth or resident.is_sent_back }
    })

  claim if result is some(id) {
    @matings[brood].brood.seen(@species.dominant).has(gait)
      and @stock[id].genome.gait(@species.dominant) == gait
      and @stock[id].birth?.brood == brood
      and has_only_moved(old self, self, id)
      and @is_in_paddock(id)
      and not old @is_in_paddock(id)
  } else {
    identical(self, old self)
  }

  // Nobody who was sent back to that pen is passed over for a later creature, or for a new one.
  claim if result is some(id) {
    every other, resident in old @stock {
      is_from_pen =
        resident.birth?.brood == brood and resident.genome.gait(@species.dominant) == gait
      if is_from_pen and resident.is_sent_back { id <= other }
    }
  }

  if @answer is not none { return none }
  litter = try @matings.get(brood)?.brood
  returning = @stock.find_where(it => {
    it.is_sent_back and it.birth?.brood == brood and it.genome.gait(@species.dominant) == gait
  })

  if returning is some(id) {
    @stock[id].is_sent_back = false
    return id
  }

  for place, seen in litter.seen(@species.dominant) {
    birth = Birth { brood, place }
    if seen == gait and not @stock.any(resident => resident.birth == birth) {
      @stock.push(Resident { genome: litter.young[place], birth })
      return @stock.size - 1
    }
  }

  none
}

// Moves a kept creature from the paddock to the pen that it came from. Returns whether it did.
pub fn Study.send_back(edit self, id: Int) -> Bool {
  claim result
    == (old @answer is none
      and (old @stock).get(id) is some(resident)
      and resident.birth is not none
      and not resident.is_sent_back)

  claim if result {
    has_only_moved(old self, self, id) and @stock[id].is_sent_back
  } else {
    identical(self, old self)
  }

  // Just that one leaves the paddock, and the others keep their ids and their order.
  claim if result {
    @notebook().paddock() == (old @notebook().paddock()).filter(it => it.id != id)
  } by {
    if result {
      only_one_leaves(old @notebook().stock, @notebook().stock, id)
    }
  }

  if @answer is not none or not @is_in_paddock(id) or @stock[id].birth is none { return false }
  @stock[id].is_sent_back = true
  true
}

// Nothing has changed but this creature, which is at the end of the stock if it's new.
spec fn has_only_moved(was: Study, now: Study, id: Int) -> Bool {
  0 <= id <= was.stock.size
    and now.stock.size == max(was.stock.size, id + 1)
    and (every other, resident in was.stock { other == id or now.stock[other] == resident })
    and identical(now, Study { ..was, stock: now.stock })
}

// Only the first answer counts, since the truth is shown after it. None is taken during a parade.
pub fn Study.hand_in(edit self, answer: Species) {
  claim if old @queue().is_empty() {
    identical(self, Study { ..old self, answer: old @answer else answer })
  } else {
    identical(self, old self)
  }

  if @answer is none and not @is_parading() { @answer = answer }
}

pub data Outcome { answer: Species, truth: Species, genomes: List<Genome> }

pub fn Study.outcome(self) -> Outcome? {
  claim result?.answer == @answer
  claim if result is some(outcome) {
    outcome.truth == @species and outcome.genomes == @stock.map(resident => resident.genome)
  }

  answer = try @answer
  Outcome { answer, truth: @species, genomes: @stock.map(resident => resident.genome) }
}

// The adviser is given this, and never the study itself.
pub fn Study.notebook(self) -> Notebook {
  claim result.crosses.size == @matings.size and result.stock.size == @stock.size
  claim every i, mating in @matings {
    cross = result.crosses[i]
    cross.mother == mating.mother
      and cross.father == mating.father
      and cross.seen == mating.brood.seen(@species.dominant)
  }

  claim every id, resident in @stock {
    gait = resident.genome.gait(@species.dominant)
    result.stock[id]
      == Breeder { id, gait, brood: resident.birth?.brood, is_sent_back: resident.is_sent_back }
  }

  claim has_whole_pedigree(result)
  claim result.is_parading() == not @queue().is_empty()

  var stock = List<Breeder>(), crosses = List<Cross>()
  for id, Resident { genome, birth, is_sent_back } in @stock {
    gait = genome.gait(@species.dominant)
    stock.push(Breeder { id, gait, brood: birth?.brood, is_sent_back })
  }

  for Mating { mother, father, brood } in @matings {
    crosses.push(Cross { mother, father, seen: brood.seen(@species.dominant) })
  }

  Notebook { stock, crosses }
}

// The paddock is in order of id, and so has nobody twice. It lacks only those that were sent back.
pub proof fn paddock_has_each_once(study: Study) {
  spec paddock = study.notebook().paddock()
  claim every later in 0..paddock.size {
    every earlier in 0..later { paddock[earlier].id < paddock[later].id }
  }

  claim every id, resident in study.stock {
    resident.is_sent_back == every breeder in paddock { breeder.id != id }
  }
}

// Whether two studies have the same family ties, and the same walks in the paddock and the pens.
// Their true maps, their genomes and their unsorted offspring may all differ.
pub spec fn have_looked_alike(a: Study, b: Study) -> Bool {
  a.stock.size == b.stock.size
    and a.matings.size == b.matings.size
    and (every id, ours in a.stock {
      theirs = b.stock[id]
      ours.birth?.brood == theirs.birth?.brood
        and ours.is_sent_back == theirs.is_sent_back
        and ours.genome.gait(a.species.dominant) == theirs.genome.gait(b.species.dominant)
    })
    and every i, ours in a.matings {
      theirs = b.matings[i]
      (ours.mother, ours.father) == (theirs.mother, theirs.father)
        and ours.brood.seen(a.species.dominant) == theirs.brood.seen(b.species.dominant)
    }
}

pub proof fn notebook_keeps_secrets(a: Study, b: Study) {
  require have_looked_alike(a, b)

  claim a.notebook() == b.notebook()
}

// Nothing calls this. It proves that no study, played or read from a save, makes `deduce` panic.
pub fn deduce_accepts(study: Study) -> Bool {
  claim never panics
  claim result

  deduce(study.notebook()).genomes.size == study.stock.size
}
