import ./helpers { set }
import ./heredity { true_breeding }

test "a brood is seen one offspring at a time, and sorting stops at its end" {
  map = GeneMap { order: [:hop, :shuffle, :swivel, :bow], gaps: [10, 10, 10] }
  var rng = random.new(1)
  var brood = Brood(true_breeding(set("hop")), true_breeding(set("bow")), map, edit rng)
  dominant = set("hop bow")
  expect brood.seen(dominant).is_empty() and brood.waiting() == 50

  brood.sort_next()
  expect brood.seen(dominant) == [set("hop bow")] and brood.waiting() == 49

  for _ in 0..60 { brood.sort_next() }
  expect brood.seen(dominant).size == 50 and brood.waiting() == 0
}
