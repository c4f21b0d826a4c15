test "each level's founders are as its blurb says" (seed: u32, level: Level) {
  var rng = random.new(seed)
  species = random_species(edit rng)
  founders = species.random_founders(level, edit rng)
  expect Set.of(founders).size == 6
  expect founders.has(species.dominant.opposite()) == (level != :thesis)
  expect founders.count(gait => founders.has(gait.opposite()))
    == if level == :field_trip { 0 } else { 6 }
}

test "any order and any dominance can turn up" {
  var rng = random.new(1), drawn = List<Species>()
  for _ in 0..300 { drawn.push(random_species(edit rng)) }
  expect Set.of(drawn.map(it => it.dominant)).size == 16
  expect Set.of(drawn.map(it => it.map.order)).size == 12
}
