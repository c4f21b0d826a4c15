// The adviser says the same of any two studies that have looked alike, at any point in a parade.
import ./advice/hints { forecast, next_step }
import ./advice/ratings { rough_caution }
import ./advice/readings { reading_of, why_no_worksheet }
import ./rules/adviser { rate }
import ./rules/classes { classes }
import ./rules/deduction { deduce }
import ./rules/gene_map { GeneMap }
import ./rules/genes { GeneSet }
import ./rules/linkage { linkages, test_cross_for }
import ./rules/spacing { check_gap }
import ./rules/study { Study, have_looked_alike, notebook_keeps_secrets }

pub proof fn adviser_keeps_secrets(a: Study, b: Study, mother: Int, father: Int, genes: GeneSet) {
  require have_looked_alike(a, b)

  spec ours = a.notebook()
  spec theirs = b.notebook()
  claim every broods_left: Int {
    next_step(ours, broods_left) == next_step(theirs, broods_left)
  }

  claim if 0 <= mother < ours.stock.size and 0 <= father < ours.stock.size {
    forecast(ours, deduce(ours), mother, father) == forecast(theirs, deduce(theirs), mother, father)
  }

  claim every i, pool in ours.pooled() {
    reading_of(pool, deduce(ours), genes) == reading_of(theirs.pooled()[i], deduce(theirs), genes)
  }

  claim linkages(ours, deduce(ours)) == linkages(theirs, deduce(theirs))
  claim identical(rate(ours), rate(theirs))
  claim rough_caution(ours, deduce(ours)) == rough_caution(theirs, deduce(theirs))

  notebook_keeps_secrets(a, b)
}

// With the same drawn map, they have the same worksheets, ranges and verdicts too.
pub proof fn map_checks_keep_secrets(a: Study, b: Study, drawn: GeneMap, genes: GeneSet) {
  require have_looked_alike(a, b)

  spec ours = a.notebook()
  spec theirs = b.notebook()
  claim every place in 0..3 {
    check_gap(drawn, place, ours, deduce(ours)) == check_gap(drawn, place, theirs, deduce(theirs))
  }

  claim every i, pool in ours.pooled() {
    twin = theirs.pooled()[i]
    found = test_cross_for(deduce(ours), pool.mother, pool.father, genes)
    found == test_cross_for(deduce(theirs), twin.mother, twin.father, genes)
      and if found is some(trial) and genes.count() >= 2 {
        classes(trial, pool.seen, genes, drawn) == classes(trial, twin.seen, genes, drawn)
      } else {
        why_no_worksheet(pool, deduce(ours), genes) == why_no_worksheet(twin, deduce(theirs), genes)
      }
  }

  notebook_keeps_secrets(a, b)
}
