// Counting offspring by their walks.
import ./genes { Gait, GeneSet }

pub data Pen { key gait: Gait, count: Int }

// Gives a pen for each walk, in the order that they first turn up.
pub fn tally(gaits: [Gait]) -> List<Pen> {
  claim result.sum(pen => pen.count) == gaits.size
  claim every pen in result {
    pen.count > 0 and pen.count == gaits.count(it => it == pen.gait)
  }

  claim has_no_repeats(result)

  var pens = List<Pen>()
  for gait in gaits {
    if pens.find_where(pen => pen.gait == gait) is some(at) {
      pens[at].count += 1
    } else {
      pens.push(Pen { gait, count: 1 })
    }
  }

  pens
}

spec fn has_no_repeats(pens: [Pen]) -> Bool {
  every later in 0..pens.size {
    every earlier in 0..later { pens[earlier].gait != pens[later].gait }
  }
}

// Counts by just these genes, so that walks that differ only in the others are counted together.
pub fn tally_by(gaits: [Gait], genes: GeneSet) -> List<Pen> {
  claim result.sum(pen => pen.count) == gaits.size

  tally(gaits.map(gait => gait.within(genes)))
}
