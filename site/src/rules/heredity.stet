// How genes show in a walk, and how they pass from parents to offspring.
import json { Json }
import random { Rng }
import ./gene_map { GeneMap, Order }
import ./genes { Gait, Gene, GeneSet, no_genes }

// A chromosome holds exactly one copy of each gene. The set has those that are in the silly form.
pub type Chromosome = GeneSet

pub data Genome is Json { maternal: Chromosome, paternal: Chromosome }

pub fn true_breeding(gait: Gait) -> Genome {
  claim every dominant: GeneSet { result.gait(dominant) == gait }

  Genome { maternal: gait, paternal: gait }
}

// The genes whose two copies differ.
pub fn Genome.hybrid_genes(self) -> GeneSet { @maternal.differences(@paternal) }

// `dominant` has the genes whose silly form wins when the two copies differ.
pub fn Genome.gait(self, dominant: GeneSet) -> Gait {
  claim every gene: Gene {
    copies_agree = @maternal.has(gene) == @paternal.has(gene)
    result.has(gene) == if copies_agree { @maternal.has(gene) } else { dominant.has(gene) }
  }

  @maternal.within(@paternal).union(@hybrid_genes().within(dominant))
}

// Whether each gene on the chromosome is a copy of one of this creature's two.
pub fn Genome.can_pass(self, chromosome: Chromosome) -> Bool {
  Gene.all.all(gene => {
    chromosome.has(gene) == @maternal.has(gene) or chromosome.has(gene) == @paternal.has(gene)
  })
}

pub fn Genome.is_child_of(self, mother: Genome, father: Genome) -> Bool {
  claim result == every gene: Gene {
    [mother.maternal.has(gene), mother.paternal.has(gene)].has(@maternal.has(gene))
      and [father.maternal.has(gene), father.paternal.has(gene)].has(@paternal.has(gene))
  }

  mother.can_pass(@maternal) and father.can_pass(@paternal)
}

// The chromosome that takes these genes from the paternal copy, and the rest from the maternal.
pub fn Genome.gamete(self, from_paternal: GeneSet) -> Chromosome {
  claim every gene: Gene {
    source = if from_paternal.has(gene) { @paternal } else { @maternal }
    result.has(gene) == source.has(gene)
  }

  @paternal.within(from_paternal).union(@maternal.within(from_paternal.opposite()))
}

// Copying runs along the chromosome, and changes sides at each gap that has a crossover.
pub fn paternal_genes(order: Order, starts_paternal: Bool, crossovers: [Bool]) -> GeneSet {
  require crossovers.size == 3
  claim result.has(order[0]) == starts_paternal
  claim every gap in 0..3 {
    (result.has(order[gap]) != result.has(order[gap + 1])) == crossovers[gap]
  }

  var genes = no_genes, is_paternal = starts_paternal
  for i, gene in order {
    if i > 0 and crossovers[i - 1] { is_paternal = not is_paternal }
    if is_paternal { genes = genes.toggled(gene) }
  }

  genes
}

fn random_gamete(parent: Genome, map: GeneMap, edit rng: Rng) -> Chromosome {
  claim parent.can_pass(result)

  var crossovers = List<Bool>()
  for gap in map.gaps { crossovers.push(rng.below(100) < gap) }
  parent.gamete(paternal_genes(map.order, rng.below(2) == 1, crossovers))
}

pub fn conceive(mother: Genome, father: Genome, map: GeneMap, edit rng: Rng) -> Genome {
  claim result.is_child_of(mother, father)

  maternal = random_gamete(mother, map, edit rng)
  paternal = random_gamete(father, map, edit rng)
  Genome { maternal, paternal }
}
