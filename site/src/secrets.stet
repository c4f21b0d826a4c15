// The adviser says the same of any two studies that have looked alike, at any point in a parade.
import ./hints { forecast, next_step }
import ./readings { reading_of }
import ./rules/adviser { rate }
import ./rules/deduction { deduce }
import ./rules/genes { GeneSet }
import ./rules/linkage { linkages }
import ./rules/study { Study, have_looked_alike, notebook_keeps_secrets }

pub proof fn adviser_keeps_secrets(a: Study, b: Study, mother: Int, father: Int, genes: GeneSet) {
  require have_looked_alike(a, b)

  spec ours = a.notebook()
  spec theirs = b.notebook()
  claim every broods_left: Int {
    next_step(ours, broods_left) == next_step(theirs, broods_left)
  }

  claim if 0 <= mother < ours.stock.size and 0 <= father < ours.stock.size {
    forecast(ours, deduce(ours), mother, father) == forecast(theirs, deduce(theirs), mother, father)
  }

  claim every i, pool in ours.pooled() {
    reading_of(pool, deduce(ours), genes) == reading_of(theirs.pooled()[i], deduce(theirs), genes)
  }

  claim linkages(ours, deduce(ours)) == linkages(theirs, deduce(theirs))
  claim identical(rate(ours), rate(theirs))

  notebook_keeps_secrets(a, b)
}
