import ./genes { all_genes }
import ./helpers { set }

const map = GeneMap { order: [:swivel, :hop, :bow, :shuffle], gaps: [10, 25, 5] }

test "a hybrid shows the dominant form of each gene, whether that's silly or plain" {
  hybrid = Genome { maternal: set("hop shuffle bow"), paternal: set("swivel bow") }
  expect hybrid.gait(set("hop")) == set("hop bow")
}

test "a double crossover swaps only the gene between the two gaps" {
  expect paternal_genes(map.order, false, [true, true, false]) == set("hop")
  expect paternal_genes(map.order, true, [false, true, false]) == set("swivel hop")
}

test "a parent can't pass on a form that it doesn't have" {
  parent = Genome { maternal: set("hop bow"), paternal: set("bow") }
  expect parent.can_pass(set("bow")) and parent.can_pass(set("hop bow"))
  expect not parent.can_pass(set("hop")) and not parent.can_pass(set("swivel bow"))
}

test "both parents pass each copy half the time, and part genes as often as the map says" {
  hybrid = Genome { maternal: all_genes, paternal: no_genes }
  var rng = random.new(1), gametes = List<Chromosome>()
  is_mother = each(true, false)
  for _ in 0..20_000 {
    child = conceive(hybrid, hybrid, map, edit rng)
    gametes.push(if is_mother { child.maternal } else { child.paternal })
  }

  for gene in Gene.all {
    expect (gametes.count(it => it.has(gene)) - 10_000).abs() < 200
  }

  // Swivel and bow part when just one of two gaps has a crossover: 10% × 75% + 90% × 25% = 30%.
  pairs: List<(Gene, Gene, Int)> = [
    (:swivel, :hop, 10), (:hop, :bow, 25), (:bow, :shuffle, 5), (:swivel, :bow, 30),
  ]
  for (a, b, percent) in pairs {
    expect (gametes.count(it => it.has(a) != it.has(b)) - percent * 200).abs() < 150
  }
}
