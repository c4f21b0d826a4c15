import ./gene_map { is_same_order }
import ./helpers { notebook_with, set, textbook_brood }
import ./notebook { Breeder }

fn is_open_minded(notebook: Notebook) -> Bool {
  rate(notebook).all(rating => (rating.chance - 1.0 / 12.0).abs() < 1e-9)
}

test "every order is as likely as the next until a hybrid's offspring are seen" {
  expect is_open_minded(Notebook { stock: [], crosses: [] })
  expect is_open_minded(notebook_with([]))
  expect not is_open_minded(notebook_with([("hop shuffle", 1)]))
}

test "offspring with no crossovers favor no order" {
  expect is_open_minded(notebook_with([("hop swivel", 170), ("shuffle bow", 180)]))
}

test "a textbook brood points to its order" {
  best = rate(notebook_with(textbook_brood))[0]
  expect is_same_order(best.order, [:bow, :hop, :swivel, :shuffle]) and best.chance > 0.95
}

// In a test cross each walk shows one gamete, so an order's likelihood needs no Punnett square.
fn plain_likelihood(order: Order, gaits: [GeneSet]) -> F64 {
  var product = 1.0
  for i in 0..3 {
    parted = gaits.count(gait => {
      swapped = gait.differences(set("hop swivel"))
      swapped.has(order[i]) != swapped.has(order[i + 1])
    })

    product *= [0.06, 0.13, 0.21, 0.32].sum(r => {
      r.pow(F64(parted)) * (1.0 - r).pow(F64(gaits.size - parted))
    })
  }

  product
}

test "the ratings for a test cross match a plain count of crossovers" (gaits: List<GeneSet>) {
  var notebook = notebook_with([])
  notebook.crosses[1].seen = gaits
  total = distinct_orders.sum(order => plain_likelihood(order, gaits))
  for rating in rate(notebook) {
    expect (rating.chance - plain_likelihood(rating.order, gaits) / total).abs() < 1e-9
  }
}

test "a parent whose genome isn't known is read from its offspring" {
  var notebook = notebook_with([("hop shuffle bow", 1)], mate: 5)
  notebook.stock.push(Breeder { id: 5, gait: set("hop shuffle bow"), brood: 0 })
  notebook.stock.push(Breeder { id: 6, gait: set("hop shuffle bow"), brood: 1 })
  expect deduce(notebook).genomes[6].size == 41

  seen = notebook_with(textbook_brood).crosses[1].seen
  notebook.crosses.push(Cross { mother: 2, father: 6, seen })
  best = rate(notebook)[0]
  expect is_same_order(best.order, [:bow, :hop, :swivel, :shuffle]) and best.chance > 0.95
}
