import random
import ./brood { brood_size }
import ./deduction { deduce }
import ./genes { all_genes }
import ./helpers { notebook_with, set, textbook_brood }
import ./heredity { Genome }
import ./level { Level }
import ./saved_study { SavedMating, as_saved }
import ./studies { breed_and_keep, random_turns }
import ./study { Study, last_number }

fn counts(notebook: Notebook, pair: Str) -> (Int, Int)? {
  linkage = try linkages(notebook, deduce(notebook)).first_where(it => it.pair == set(pair))
  (linkage.parted, linkage.counted)
}

expect Linkage { pair: set("hop bow"), parted: 34, counted: 150 }.percent() == 23
expect Linkage { pair: set("hop bow") }.percent() is none

test "a test cross covers the hybrid's genes in which its mate is recessive" {
  known = deduce(notebook_with([]))
  expect test_crosses(known, 4, 2).map(it => it.genes) == [all_genes]
  expect test_crosses(known, 2, 4).map(it => it.hybrid) == [4]
  expect test_crosses(known, 4, 3).map(it => it.genes) == [set("shuffle swivel bow")]
  expect test_crosses(known, 4, 1).is_empty() and test_crosses(known, 0, 2).is_empty()
}

test "crossovers are counted against the forms that the hybrid was given together" {
  notebook = notebook_with(textbook_brood)
  expect counts(notebook, "hop bow") == (10, 100)
  expect counts(notebook, "hop swivel") == (22, 100)
  expect counts(notebook, "bow shuffle") == (39, 100)
}

test "a gene that the mate hides isn't counted" {
  notebook = notebook_with([("hop swivel", 3), ("hop swivel bow", 1)], mate: 3)
  expect counts(notebook, "hop bow") == (0, 0) and counts(notebook, "swivel bow") == (1, 4)
}

test "the rarest combinations betray the middle gene, unless they tie" {
  notebook = notebook_with(textbook_brood)
  cross = test_cross_for(deduce(notebook), 4, 2, all_genes) else panic("it's a test cross")
  seen = notebook.crosses[1].seen
  expect cross.middle_gene(seen, set("bow hop swivel")) == Gene.hop
  expect cross.middle_gene(seen, set("hop swivel shuffle")) == Gene.swivel
  expect cross.middle_gene(seen[..60], set("bow hop swivel")) is none
  expect cross.middle_gene(seen, all_genes) is none
}

test "a lead of one to three is a close call, and a tie or a longer lead isn't" {
  lead = each(0..6)
  notebook = notebook_with([("hop swivel bow", 20), ("swivel", 2 + lead), ("hop", 2)])
  cross = test_cross_for(deduce(notebook), 4, 2, all_genes) else panic("it's a test cross")
  expect cross.close_call(notebook.crosses[1].seen, set("bow hop swivel"))
    == [none, some((2, 3)), some((2, 4)), some((2, 5)), none, none][lead]
}

test "a hybrid makes no test cross if it isn't known which forms it was given together" {
  var known = deduce(notebook_with([]))
  known.genomes[4].push(Genome { maternal: all_genes, paternal: no_genes })
  expect known.hybrid_genes(4) == all_genes and test_crosses(known, 4, 2).is_empty()
}

// Counts each arc's crossovers from the hidden chromosomes, where the adviser only has walks.
pub fn expect_true_arcs(study: Study) {
  (known, truth) = (deduce(study.notebook()), as_saved(study))
  for linkage in linkages(study.notebook(), known) {
    [a, b] = linkage.pair.list() else panic("an arc joins two genes")
    var parted = 0, counted = 0
    for SavedMating { mother, father, brood } in truth.matings {
      trial = test_cross_for(known, mother, father, linkage.pair) else continue
      expect trial.genes.has(a) and trial.genes.has(b)
      given = truth.stock[trial.hybrid].genome.maternal
      for child in brood.young[..brood.sorted] {
        passed = if trial.hybrid == mother { child.maternal } else { child.paternal }
        if (passed.has(a) == given.has(a)) != (passed.has(b) == given.has(b)) { parted += 1 }
        counted += 1
      }
    }

    expect (linkage.parted, linkage.counted) == (parted, counted)
  }
}

test "the arcs are true at each turn of any study, parades included" (seed: u32, level: Level) {
  set_time_limit(120s)
  var rng = random.new(seed)
  for study in random_turns(level, edit rng) { expect_true_arcs(study) }
}

// Whether the hidden genomes make this a test cross for both genes.
fn shows_pair(hybrid: Genome, mate: Genome, pair: GeneSet, dominant: GeneSet) -> Bool {
  pair.list().all(gene => {
    hybrid.maternal.has(gene) != hybrid.paternal.has(gene)
      and mate.gait(dominant).has(gene) != dominant.has(gene)
  })
}

// The genomes of founders and their young are all known, so the adviser should overlook nothing.
test "the arcs count every brood that shows a pair's crossovers" (seed: u32, level: Level) {
  set_time_limit(120s)
  var rng = random.new(seed)
  var study = Study(level, 1 + rng.below(last_number))
  for _ in 0..level.broods - 1 {
    mother = rng.below(6)
    breed_and_keep(edit study, mother, (mother + 1 + rng.below(5)) % 6)
  }

  truth = as_saved(study)
  dominant = truth.species.dominant
  for mother, ours in truth.stock {
    for father, theirs in truth.stock {
      if mother == father { continue }
      var bred = copy study
      bred.cross(mother, father)
      bred.sort_rest()
      for Linkage { pair, counted, .. } in linkages(bred.notebook(), deduce(bred.notebook())) {
        is_shown = shows_pair(ours.genome, theirs.genome, pair, dominant)
          or shows_pair(theirs.genome, ours.genome, pair, dominant)
        expect counted == if is_shown { brood_size } else { 0 }
      }
    }
  }
}
