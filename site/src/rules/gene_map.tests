expect distinct_orders.size == 12

test "every way to line up the genes is exactly one of the distinct orders" {
  genes: List<Gene> = [each(Gene.all), each(Gene.all), each(Gene.all), each(Gene.all)]
  expect (Order.of(genes) is not none) == (Set.of(genes).size == 4)
  order = Order.of(genes) else return
  expect distinct_orders.count(other => is_same_order(order, other)) == 1
}

test "a reversed map keeps each gap between the same two genes" {
  map = GeneMap { order: [:bow, :hop, :swivel, :shuffle], gaps: [5, 10, 20] }
  expect map.reversed() == GeneMap { order: [:shuffle, :swivel, :hop, :bow], gaps: [20, 10, 5] }
}
