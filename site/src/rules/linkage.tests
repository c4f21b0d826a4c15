import ./deduction { deduce }
import ./genes { all_genes }
import ./helpers { notebook_with, set, textbook_brood }
import ./heredity { Genome }

fn counts(notebook: Notebook, pair: Str) -> (Int, Int)? {
  linkage = try linkages(notebook, deduce(notebook)).first_where(it => it.pair == set(pair))
  (linkage.parted, linkage.counted)
}

expect Linkage { pair: set("hop bow"), parted: 34, counted: 150 }.percent() == 23
expect Linkage { pair: set("hop bow") }.percent() is none

test "a test cross covers the hybrid's genes in which its mate is recessive" {
  known = deduce(notebook_with([]))
  expect test_crosses(known, 4, 2).map(it => it.genes) == [all_genes]
  expect test_crosses(known, 2, 4).map(it => it.hybrid) == [4]
  expect test_crosses(known, 4, 3).map(it => it.genes) == [set("shuffle swivel bow")]
  expect test_crosses(known, 4, 1).is_empty() and test_crosses(known, 0, 2).is_empty()
}

test "crossovers are counted against the forms that the hybrid was given together" {
  notebook = notebook_with(textbook_brood)
  expect counts(notebook, "hop bow") == (10, 100)
  expect counts(notebook, "hop swivel") == (22, 100)
  expect counts(notebook, "bow shuffle") == (39, 100)
}

test "a gene that the mate hides isn't counted" {
  notebook = notebook_with([("hop swivel", 3), ("hop swivel bow", 1)], mate: 3)
  expect counts(notebook, "hop bow") == (0, 0) and counts(notebook, "swivel bow") == (1, 4)
}

test "the rarest combinations betray the middle gene, unless they tie" {
  notebook = notebook_with(textbook_brood)
  cross = test_cross_for(deduce(notebook), 4, 2, all_genes) else panic("it's a test cross")
  seen = notebook.crosses[1].seen
  expect cross.middle_gene(seen, set("bow hop swivel")) == Gene.hop
  expect cross.middle_gene(seen, set("hop swivel shuffle")) == Gene.swivel
  expect cross.middle_gene(seen[..60], set("bow hop swivel")) is none
  expect cross.middle_gene(seen, all_genes) is none
}

test "a lead of one to three is a close call, and a tie or a longer lead isn't" {
  lead = each(0..6)
  notebook = notebook_with([("hop swivel bow", 20), ("swivel", 2 + lead), ("hop", 2)])
  cross = test_cross_for(deduce(notebook), 4, 2, all_genes) else panic("it's a test cross")
  expect cross.close_call(notebook.crosses[1].seen, set("bow hop swivel"))
    == [none, some((2, 3)), some((2, 4)), some((2, 5)), none, none][lead]
}

test "a hybrid makes no test cross if it isn't known which forms it was given together" {
  var known = deduce(notebook_with([]))
  known.genomes[4].push(Genome { maternal: all_genes, paternal: no_genes })
  expect known.hybrid_genes(4) == all_genes and test_crosses(known, 4, 2).is_empty()
}
