// A creature's two chromosomes, with a filled bead for each silly form and a hollow one for a
// plain.
import ../rules/gene_map { Order }
import ../rules/heredity { Genome }
import ../words { describe }

pub view GenomeFigure(genome: Genome, order: Order) {
  <svg
    class="genome"
    viewBox="0 0 132 36"
    role="img"
    aria-label="One chromosome: {describe(genome.maternal)}. The other: {describe(genome.paternal)}."
  >
    for side, chromosome in [genome.maternal, genome.paternal] key side {
      y = 11 + side * 16
      <path d="M 8 {y} H 124"/>
      for place, gene in order key gene {
        <circle
          class="gene-{gene.name}"
          class.silly={chromosome.has(gene)}
          cx={24 + place * 28}
          cy={y}
          r="5.5"
        />
      }
    }
  </svg>
}
