import random
import ./genes { all_genes }
import ./helpers { notebook_with, set }
import ./level { Level }
import ./notebook { Breeder }
import ./saved_study { as_saved }
import ./studies { aimless_study, random_turns }
import ./study { Resident, Study, StudyNumber }

test "dominance is settled by the first offspring of parents that differ" {
  var notebook = notebook_with([])
  expect deduce(notebook).settled == all_genes
  expect deduce(notebook).dominant == set("hop shuffle bow")

  notebook.stock.truncate(4)
  notebook.crosses = [Cross { mother: 0, father: 2, seen: [] }]
  expect deduce(notebook).settled == no_genes
  notebook.crosses[0].seen.push(set("hop swivel"))
  expect deduce(notebook).settled == set("hop") and deduce(notebook).dominant == set("hop")
}

test "a hybrid of two founders has one chromosome of each" {
  known = deduce(notebook_with([]))
  expect known.genomes[4] == [Genome { maternal: set("hop swivel"), paternal: set("shuffle bow") }]
  expect known.hybrid_genes(4) == all_genes and known.breeds_true(0) and not known.breeds_true(4)
}

test "a dominant form from one parent hides what the other gave" {
  var notebook = notebook_with([("hop swivel bow", 1)], mate: 3)
  notebook.stock.push(Breeder { id: 5, gait: set("hop swivel bow"), brood: 1 })
  known = deduce(notebook)
  expect known.genomes[5].size == 2 and known.hybrid_genes(5) == set("bow")
}

pub fn expect_true_deductions(study: Study) {
  (known, truth) = (deduce(study.notebook()), as_saved(study))
  expect known.dominant == truth.species.dominant.within(known.settled)
  for id, Resident { genome, .. } in truth.stock {
    mirrored = Genome { maternal: genome.paternal, paternal: genome.maternal }
    expect known.genomes[id].has(genome) or known.genomes[id].has(mirrored)
  }
}

test "what's deduced from the notebook is true" (level: Level, number: StudyNumber) {
  expect_true_deductions(aimless_study(level, number))
}

test "what's deduced is true at each turn of any study, parades included" (
  seed: u32,
  level: Level,
) {
  set_time_limit(120s)
  var rng = random.new(seed)
  for study in random_turns(level, edit rng) { expect_true_deductions(study) }
}
