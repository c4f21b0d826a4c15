// Counting offspring by their walks.
import ./genes { Gait, Gene, GeneSet, all_genes, all_sets }

pub data Pen { key gait: Gait, count: Int }

// Gives a pen for each walk, in the order that they first turn up.
pub fn tally(gaits: [Gait]) -> List<Pen> {
  claim result.sum(pen => pen.count) == gaits.size
  claim every pen in result {
    pen.count > 0 and pen.count == gaits.count(it => it == pen.gait)
  }

  claim has_no_repeats(result)
  claim every gait in gaits {
    any pen in result { pen.gait == gait }
  }

  var pens = List<Pen>()
  for gait in gaits {
    if pens.find_where(pen => pen.gait == gait) is some(at) {
      pens[at].count += 1
    } else {
      pens.push(Pen { gait, count: 1 })
    }
  }

  pens
}

spec fn has_no_repeats(pens: [Pen]) -> Bool {
  every later in 0..pens.size {
    every earlier in 0..later { pens[earlier].gait != pens[later].gait }
  }
}

// Counts by just these genes, so that walks that differ only in the others are counted together.
pub fn tally_by(gaits: [Gait], genes: GeneSet) -> List<Pen> {
  claim result.sum(pen => pen.count) == gaits.size
  claim every pen in result { pen.count > 0 and is_counted_right(pen, gaits, genes) }
  claim has_no_repeats(result)
  claim every gait in gaits {
    any pen in result { belongs_in(gait, pen.gait, genes) }
  }

  tally(gaits.map(gait => gait.within(genes)))
}

// A row shows the walk's form of each gene that's being counted, and has none of the other genes.
spec fn belongs_in(gait: Gait, row: Gait, genes: GeneSet) -> Bool {
  opaque

  claim result == (gait.within(genes) == row)

  Gene.all.all(gene => row.has(gene) == (genes.has(gene) and gait.has(gene)))
}

spec fn is_counted_right(pen: Pen, gaits: [Gait], genes: GeneSet) -> Bool {
  pen.count == gaits.count(gait => belongs_in(gait, pen.gait, genes))
}

// The rows of the tally sheet. A walk that never turned up is the rarest of all, so it's listed too
// unless that makes sixteen.
pub fn sheet_rows(gaits: [Gait], genes: GeneSet) -> List<Pen> {
  claim result.sum(row => row.count) == gaits.size
  claim every row in result { is_counted_right(row, gaits, genes) }
  claim has_no_repeats(result)
  claim every walk: Gait {
    is_listed = any row in result { row.gait == walk }
    is_listed == if genes == all_genes { gaits.has(walk) } else { belongs_in(walk, walk, genes) }
  }

  var rows = tally_by(gaits, genes)
  if genes == all_genes { return rows }
  for bits, gait in all_sets {
    invariant every walk: Gait {
      if walk.bits < bits and walk.within(genes) == walk {
        any row in rows { row.gait == walk }
      }
    }

    if gait.within(genes) == gait and rows.all(row => row.gait != gait) {
      rows.push(Pen { gait, count: 0 })
    }
  }

  rows
}
