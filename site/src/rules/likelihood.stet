// How likely a tally of offspring is, given their parents' genomes and a map.
import ./gene_map { Order }
import ./genes { GeneSet, all_sets }
import ./heredity { Genome }
import ./tally { Pen }

// A chance for each of the sixteen sets of genes, at the index of its bits.
pub type Odds = [F64; 16]

// The chance that a gamete takes just that set of genes from its parent's paternal chromosome.
// `rates` has the chance of a crossover in each gap.
pub fn meiosis_odds(order: Order, rates: [F64]) -> Odds {
  var odds = [0.5; 16]
  for genes in all_sets {
    for i, rate in rates {
      crosses_over = genes.has(order[i]) != genes.has(order[i + 1])
      odds[genes.bits] *= if crosses_over { rate } else { 1.0 - rate }
    }
  }

  odds
}

pub data Couple { mother: Genome, father: Genome }

pub fn Couple.log_likelihood(self, pens: [Pen], dominant: GeneSet, meiosis: Odds) -> F64 {
  odds = @gait_odds(dominant, meiosis)
  pens.sum(pen => F64(pen.count) * odds[pen.gait.bits].ln())
}

// This adds up the couple's Punnett square.
fn Couple.gait_odds(self, dominant: GeneSet, meiosis: Odds) -> Odds {
  (eggs, sperm) = (gamete_odds(@mother, meiosis), gamete_odds(@father, meiosis))
  var odds = [0.0; 16]
  for maternal in all_sets {
    if eggs[maternal.bits] == 0.0 { continue }
    for paternal in all_sets {
      if sperm[paternal.bits] == 0.0 { continue }
      child = Genome { maternal, paternal }
      odds[child.gait(dominant).bits] += eggs[maternal.bits] * sperm[paternal.bits]
    }
  }

  odds
}

fn gamete_odds(parent: Genome, meiosis: Odds) -> Odds {
  var odds = [0.0; 16]
  for genes in all_sets { odds[parent.gamete(genes).bits] += meiosis[genes.bits] }
  odds
}
