import ./genes { GeneSet, genes_where }
import ./notebook { Breeder, Cross, Notebook }

// Reads a set from its genes' names, as in "hop bow".
pub fn set(names: Str) -> GeneSet { genes_where(gene => names.contains(gene.name)) }

// A notebook in which hopping, shuffling, facing front and bowing are dominant. Founders 0 and 1
// are opposites, 2 is fully recessive, and 3 is dominant only in hop. Creature 4 is the hybrid of 0
// and 1, and has been crossed with `mate` to give these offspring.
pub fn notebook_with(offspring: [(Str, Int)], mate: Int = 2) -> Notebook {
  hybrid = set("hop shuffle bow")
  Notebook {
    stock: [
      Breeder { id: 0, gait: set("hop swivel") },
      Breeder { id: 1, gait: set("shuffle bow") },
      Breeder { id: 2, gait: set("swivel") },
      Breeder { id: 3, gait: set("hop swivel") },
      Breeder { id: 4, gait: hybrid, brood: 0 },
    ],
    crosses: [
      Cross { mother: 0, father: 1, seen: List.filled(50, hybrid) },
      Cross {
        mother: 4,
        father: mate,
        seen: offspring.flat_map(((names, count)) => List.filled(count, set(names))),
      },
    ],
  }
}

// 100 offspring of that hybrid, from the order bow, hop, swivel, shuffle.
pub const textbook_brood: List<(Str, Int)> = [
  ("hop swivel", 30), ("shuffle bow", 28),  // No crossover.
  ("hop swivel bow", 5), ("shuffle", 4),    // Between bow and hop.
  ("hop shuffle", 9), ("swivel bow", 10),   // Between hop and swivel.
  ("hop shuffle swivel", 6), ("bow", 5),    // Between swivel and shuffle.
  ("swivel", 1),                            // On both sides of hop.
  ("hop", 2),                               // On both sides of swivel.
]
