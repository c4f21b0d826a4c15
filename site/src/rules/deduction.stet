// What follows for certain from the notebook, given that the founders breed true.
import ./genes { Gait, GeneSet, all_sets, genes_where, no_genes }
import ./heredity { Chromosome, Genome, true_breeding }
import ./notebook { Cross, Notebook }

pub data Deductions {
  // The genes whose dominant form has been shown, and those of them in which it's the silly one.
  settled: GeneSet = no_genes,
  dominant: GeneSet = no_genes,
  // For each creature in the stock, the genomes that its walk and its ancestry allow.
  genomes: List<List<Genome>> = [],
}

pub fn deduce(notebook: Notebook) -> Deductions {
  var known = Deductions {}

  // Nobody is a hybrid for a gene until two parents differ in it. All of their offspring are, so
  // the first one shows the dominant form. Until then, that gene's dominance affects no walk.
  for cross in notebook.crosses {
    child = cross.seen.first() else continue
    differing = notebook.stock[cross.mother].gait.differences(notebook.stock[cross.father].gait)
    fresh = differing.within(known.settled.opposite())
    known.settled = known.settled.union(fresh)
    known.dominant = known.dominant.union(child.within(fresh))
  }

  // A creature comes after its parents in the stock, so theirs are worked out first.
  for breeder in notebook.stock {
    genomes: List<Genome> = if breeder.brood is some(brood) {
      known.children_like(breeder.gait, notebook.crosses[brood])
    } else {
      [true_breeding(breeder.gait)]
    }

    known.genomes.push(genomes)
  }

  known
}

// Two genomes that differ only in which parent gave which chromosome are listed once.
fn Deductions.children_like(self, gait: Gait, cross: Cross) -> List<Genome> {
  var children = List<Genome>()
  sperm = @gametes(cross.father)
  for maternal in @gametes(cross.mother) {
    for paternal in sperm {
      child = Genome { maternal, paternal }
      mirrored = Genome { maternal: paternal, paternal: maternal }
      if child.gait(@dominant) == gait and not children.has(mirrored) { children.push(child) }
    }
  }

  children
}

fn Deductions.gametes(self, id: Int) -> List<Chromosome> {
  all_sets.filter(chromosome => @genomes[id].any(genome => genome.can_pass(chromosome)))
}

// The genes in which a creature is sure to carry both forms.
pub fn Deductions.hybrid_genes(self, id: Int) -> GeneSet {
  genes_where(gene => @genomes[id].all(genome => genome.hybrid_genes().has(gene)))
}

pub fn Deductions.breeds_true(self, id: Int) -> Bool {
  @genomes[id].all(genome => genome.hybrid_genes() == no_genes)
}

pub type Breeding = purebred | possible_hybrid | hybrid_for_at_least(Int) | hybrid(Int)

pub fn Deductions.breeding(self, id: Int) -> Breeding {
  // It's true of the creature, whichever of its possible genomes it has.
  claim every genome in @genomes[id] {
    match result {
      :purebred => genome.maternal == genome.paternal
      :possible_hybrid => true
      :hybrid_for_at_least(count) => genome.hybrid_genes().count() >= count
      :hybrid(count) => genome.hybrid_genes().count() == count
    }
  }

  // It's only vague where the genome is in doubt.
  claim if @genomes[id].size == 1 { result is :purebred | :hybrid(_) }

  if @breeds_true(id) { return :purebred }
  sure = @hybrid_genes(id).count()
  if @genomes[id].all(genome => genome.hybrid_genes().count() == sure) { return :hybrid(sure) }
  if sure > 0 { :hybrid_for_at_least(sure) } else { :possible_hybrid }
}

// The genes in which a walk is known to show the recessive form.
pub fn Deductions.recessive_genes(self, gait: Gait) -> GeneSet {
  gait.differences(@dominant).within(@settled)
}
