import random
import ./gene_map { Gap, GeneMap, is_same_order }
import ./genes { Gait, all_sets }
import ./heredity { Genome, conceive }
import ./helpers { notebook_with, set, textbook_brood }
import ./level { Level }
import ./notebook { Breeder }
import ./saved_study { as_saved }
import ./studies { aimless_study }

fn is_open_minded(notebook: Notebook) -> Bool {
  rate(notebook).all(rating => (rating.chance - 1.0 / 12.0).abs() < 1e-9)
}

test "every order is as likely as the next until a hybrid's offspring are seen" {
  expect is_open_minded(Notebook { stock: [], crosses: [] })
  expect is_open_minded(notebook_with([]))
  expect not is_open_minded(notebook_with([("hop shuffle", 1)]))
}

test "offspring with no crossovers favor no order" {
  expect is_open_minded(notebook_with([("hop swivel", 170), ("shuffle bow", 180)]))
}

test "a textbook brood points to its order" {
  best = rate(notebook_with(textbook_brood))[0]
  expect is_same_order(best.order, [:bow, :hop, :swivel, :shuffle]) and best.chance > 0.95
}

// How far a rating may be from the exact one. The students are promised 3 points, so this leaves
// room for rounding, and for a sum of ratings.
const half_a_point = 0.005

const whole_gaps = List.filled_by(36, i => F64(5 + i) / 100.0)

// In a test cross each walk shows one gamete, so an order's likelihood needs no Punnett square.
fn plain_likelihood(order: Order, gaits: [GeneSet]) -> F64 {
  var product = 1.0
  for i in 0..3 {
    parted = gaits.count(gait => {
      swapped = gait.differences(set("hop swivel"))
      swapped.has(order[i]) != swapped.has(order[i + 1])
    })

    product *= whole_gaps.sum(r => { r.pow(F64(parted)) * (1.0 - r).pow(F64(gaits.size - parted)) })
  }

  product
}

test "the ratings for a test cross match a plain count of crossovers" (gaits: List<GeneSet>) {
  var notebook = notebook_with([])
  notebook.crosses[1].seen = gaits
  total = distinct_orders.sum(order => plain_likelihood(order, gaits))
  for rating in rate(notebook) {
    expect rating.chance.is_near(plain_likelihood(rating.order, gaits) / total, half_a_point)
  }
}

// The parents' true genomes, and how many of their young had each walk.
type Family { mother: Genome, father: Genome, dominant: GeneSet, counts: List<Int> }

// The chance of each chromosome that a parent can pass on, from the chance of each way to copy it.
fn plain_gametes(parent: Genome, copyings: [F64]) -> List<(u8, F64)> {
  var chances = [0.0; 16]
  for from_paternal in u8(0)..16 {
    bits = (parent.paternal.bits & from_paternal) | (parent.maternal.bits & ~from_paternal)
    chances[bits] += copyings[from_paternal]
  }

  List.filled_by(16, bits => (u8(bits), chances[bits])).filter(it => it.1 > 0.0)
}

fn plain_log_likelihood(family: Family, order: Order, rates: [F64]) -> F64 {
  var copyings = [0.5; 16], walks = [0.0; 16]
  for from_paternal in u8(0)..16 {
    for i, rate in rates {
      parts = ((from_paternal & order[i].bit) == 0) != ((from_paternal & order[i + 1].bit) == 0)
      copyings[from_paternal] *= if parts { rate } else { 1.0 - rate }
    }
  }

  all_sperm = plain_gametes(family.father, copyings)
  for (egg, egg_chance) in plain_gametes(family.mother, copyings) {
    for (sperm, sperm_chance) in all_sperm {
      walks[(egg & sperm) | ((egg ^ sperm) & family.dominant.bits)] += egg_chance * sperm_chance
    }
  }

  var total = 0.0
  for walk, count in family.counts {
    if count > 0 { total += F64(count) * walks[walk].ln() }
  }

  total
}

// Tries every one of the 12 × 36³ maps, and gives the chances of distinct_orders.
fn exact_chances(families: [Family]) -> List<F64> {
  logs = distinct_orders.map(order => {
    List.filled_by(36 * 36 * 36, i => {
      rates = [whole_gaps[i / 36 / 36], whole_gaps[i / 36 % 36], whole_gaps[i % 36]]
      families.sum(family => plain_log_likelihood(family, order, rates))
    })
  })

  largest = logs.flat_map(it => it).max() else panic("there are maps")
  weights = logs.map(of_order => of_order.sum(it => (it - largest).exp()))
  weights.map(it => it / weights.sum())
}

// Four founders make two hybrids, 4 and 5, and the first of those has that many young with the
// mates.
fn expect_exact_ratings(
  founders: [Gait],
  dominant: GeneSet,
  mates: [Int],
  map: GeneMap,
  offspring: Int,
  seed: Int,
) {
  var rng = random.new(seed), notebook = Notebook { stock: [], crosses: [] }
  var genomes = founders.map(gait => Genome { maternal: gait, paternal: gait })
  for id, gait in founders { notebook.stock.push(Breeder { id, gait }) }
  for brood, (mother, father) in [(0, 1), (2, 3)] {
    hybrid = Genome { maternal: founders[mother], paternal: founders[father] }
    genomes.push(hybrid)
    notebook.stock.push(Breeder { id: 4 + brood, gait: hybrid.gait(dominant), brood })
    notebook.crosses.push(Cross { mother, father, seen: List.filled(50, hybrid.gait(dominant)) })
  }

  var families = List<Family>()
  for mate in mates {
    var seen = List<Gait>()
    for _ in 0..offspring / mates.size {
      seen.push(conceive(genomes[4], genomes[mate], map, edit rng).gait(dominant))
    }

    counts = all_sets.map(walk => Int(seen.count(it => it == walk)))
    families.push(Family { mother: genomes[4], father: genomes[mate], dominant, counts })
    notebook.crosses.push(Cross { mother: 4, father: mate, seen })
  }

  exact = exact_chances(families)
  ratings = rate(notebook)
  for i, order in distinct_orders {
    expect rating_of(order, ratings).chance.is_near(exact[i], half_a_point)
  }
}

// A mate may be a founder or a hybrid, and may hide some genes. The gaps include both extremes.
test "with both parents' genomes certain, each rating is what trying every map gives" {
  set_time_limit(120s)
  seed = each(0..12)
  var rng = random.new(seed)
  dominant = all_sets[rng.below(16)]
  first = all_sets[rng.below(16)]

  // Each of its genes has the dominant form one time in four.
  mostly_recessive = dominant.opposite().differences(all_sets[rng.below(16) & rng.below(16)])
  founders = [first, first.opposite(), mostly_recessive, all_sets[rng.below(16)]]
  gaps: List<Gap> =
    List.filled_by(3, _ => [5, 40, rng.between(5, 40), rng.between(5, 40)][rng.below(4)])
  map = GeneMap { order: distinct_orders[rng.below(12)], gaps }
  choices: List<List<Int>> = [[2], [5], [2, 3], [3, 5]]
  expect_exact_ratings(founders, dominant, choices[seed % 4], map, [300, 300, 60][seed % 3], seed)
}

test "a parent whose genome isn't known is read from its offspring" {
  var notebook = notebook_with([("hop shuffle bow", 1)], mate: 5)
  notebook.stock.push(Breeder { id: 5, gait: set("hop shuffle bow"), brood: 0 })
  notebook.stock.push(Breeder { id: 6, gait: set("hop shuffle bow"), brood: 1 })
  expect deduce(notebook).genomes[6].size == 41

  seen = notebook_with(textbook_brood).crosses[1].seen
  notebook.crosses.push(Cross { mother: 2, father: 6, seen })
  best = rate(notebook)[0]
  expect is_same_order(best.order, [:bow, :hop, :swivel, :shuffle]) and best.chance > 0.95
}

test "the ratings add up to 1, with the likeliest first" {
  chances = rate(aimless_study(each(Level.all), each(1..=5)).notebook()).map(it => it.chance)
  expect (chances.sum() - 1.0).abs() < 1e-9
  for i in 1..12 { expect chances[i - 1] >= chances[i] >= 0.0 }
}

test "even after aimless crosses, the adviser's favorite is right as often as the adviser says" {
  set_time_limit(120s)
  var surplus = 0.0, variance = 0.0
  for number in 1..=300 {
    study = aimless_study(Level.all[number % 3], number)
    best = rate(study.notebook())[0]
    outcome = if is_same_order(best.order, as_saved(study).species.map.order) { 1.0 } else { 0.0 }
    surplus += outcome - best.chance
    variance += best.chance * (1.0 - best.chance)
  }

  expect surplus.abs() < 2.5 * variance.sqrt()
}
