// A chromosome map: the order of the genes, and how far apart they are.
import json { Json }
import ./genes { Gene }

pub type Order = List<Gene> where it.size == 4 and Gene.all.all(gene => it.has(gene))

pub const narrowest_gap = 5
pub const widest_gap = 40

// A gap is in map units, each of which is a 1% chance of a crossover between two neighbors.
pub type Gap = Int where narrowest_gap <= it <= widest_gap
pub type Gaps = List<Gap> where it.size == 3

pub data GeneMap is Json { order: Order, gaps: Gaps }

// The same map, read from its other end.
pub fn GeneMap.reversed(self) -> GeneMap {
  claim every i in 0..4 { result.order[i] == @order[3 - i] }
  claim every i in 0..3 { result.gaps[i] == @gaps[2 - i] }

  GeneMap { order: @order.reversed(), gaps: @gaps.reversed() }
}

// A chromosome has no first end, so an order and its reverse are the same.
pub fn is_same_order(a: Order, b: Order) -> Bool {
  claim result == ((every i in 0..4 { a[i] == b[i] }) or (every i in 0..4 { a[i] == b[3 - i] }))

  a == b or a == b.reversed()
}

// The twelve orders that really differ.
pub const distinct_orders: List<Order> = list_distinct_orders()

fn list_distinct_orders() -> List<Order> {
  var orders = List<Order>()
  for digits in 0..256 {
    genes: List<Gene> = [64, 16, 4, 1].map(place => Gene.all[digits / place % 4])
    order = Order.of(genes) else continue
    if not orders.any(other => is_same_order(order, other)) { orders.push(order) }
  }

  orders
}

// However the genes are lined up, that order or its reverse is listed exactly once.
pub proof fn each_order_is_listed_once(order: Order) {
  claim distinct_orders.size == 12
  claim distinct_orders.count(listed => is_same_order(listed, order)) == 1 by {
    cases order[0]
    cases order[1]
    cases order[2]
    cases order[3]
  }
}
