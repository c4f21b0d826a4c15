import ./genes { all_genes }
import ./helpers { notebook_with, set }
import ./notebook { Breeder }

test "dominance is settled by the first offspring of parents that differ" {
  var notebook = notebook_with([])
  expect deduce(notebook).settled == all_genes
  expect deduce(notebook).dominant == set("hop shuffle bow")

  notebook.stock.truncate(4)
  notebook.crosses = [Cross { mother: 0, father: 2, seen: [] }]
  expect deduce(notebook).settled == no_genes
  notebook.crosses[0].seen.push(set("hop swivel"))
  expect deduce(notebook).settled == set("hop") and deduce(notebook).dominant == set("hop")
}

test "a hybrid of two founders has one chromosome of each" {
  known = deduce(notebook_with([]))
  expect known.genomes[4] == [Genome { maternal: set("hop swivel"), paternal: set("shuffle bow") }]
  expect known.hybrid_genes(4) == all_genes and known.breeds_true(0) and not known.breeds_true(4)
}

test "a dominant form from one parent hides what the other gave" {
  var notebook = notebook_with([("hop swivel bow", 1)], mate: 3)
  notebook.stock.push(Breeder { id: 5, gait: set("hop swivel bow"), brood: 1 })
  known = deduce(notebook)
  expect known.genomes[5].size == 2 and known.hybrid_genes(5) == set("bow")
}
