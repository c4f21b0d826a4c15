// Counting crossovers. They can be counted in a test cross, where one parent is a hybrid and the
// other is recessive, so that each offspring's walk shows just what the hybrid passed on.
import ./deduction { Deductions }
import ./genes { Gait, Gene, GeneSet, all_sets, no_genes }
import ./heredity { Chromosome }
import ./notebook { Cross, Notebook }

// `parental` is either of the hybrid's two chromosomes, which are opposites in `genes`.
pub data TestCross { hybrid: Int, tester: Int, genes: GeneSet, parental: Chromosome }

// Gives each way in which these two make a test cross for two genes or more. There are two ways if
// each is a hybrid where the other is recessive.
pub fn test_crosses(known: Deductions, a: Int, b: Int) -> List<TestCross> {
  (elder, younger) = (min(a, b), max(a, b))
  var found = List<TestCross>()
  if test_of(known, elder, younger) is some(cross) { found.push(cross) }
  if test_of(known, younger, elder) is some(cross) { found.push(cross) }
  found
}

// Gives none unless these two make a test cross for all of these genes.
pub fn test_cross_for(known: Deductions, a: Int, b: Int, genes: GeneSet) -> TestCross? {
  test_crosses(known, a, b).first_where(cross => cross.covers(genes))
}

// A brood is read the same way, whichever of its parents was picked first.
pub proof fn picking_order_is_ignored(known: Deductions, a: Int, b: Int) {
  claim test_crosses(known, a, b) == test_crosses(known, b, a)
}

fn test_of(known: Deductions, hybrid: Int, tester: Int) -> TestCross? {
  tester_gait = known.genomes[tester][0].gait(known.dominant)
  genes = known.hybrid_genes(hybrid).within(known.recessive_genes(tester_gait))
  if genes.count() < 2 { return none }

  // A crossover can't be told without knowing which forms began on the same chromosome.
  cross = TestCross { hybrid, tester, genes, parental: known.genomes[hybrid][0].maternal }
  if known.genomes[hybrid].all(it => cross.is_parental(it.maternal, genes)) { cross } else { none }
}

// The hybrid's two chromosomes, as far as the tested genes go.
pub fn TestCross.chromosomes(self) -> [Chromosome; 2] { [@parental.opposite(), @parental] }

pub fn TestCross.covers(self, genes: GeneSet) -> Bool { genes.within(@genes) == genes }

// Whether these genes all came from the same one of the hybrid's chromosomes.
pub fn TestCross.is_parental(self, gait: Gait, genes: GeneSet) -> Bool {
  claim result
    == (Gene.all.all(gene => not genes.has(gene) or gait.has(gene) == @parental.has(gene))
      or Gene.all.all(gene => not genes.has(gene) or gait.has(gene) != @parental.has(gene)))

  swapped = gait.differences(@parental).within(genes)
  swapped == no_genes or swapped == genes
}

// Of three genes, the middle one takes two crossovers to swap by itself, so it does that least
// often. Gives none for a tie.
pub fn TestCross.middle_gene(self, gaits: [Gait], trio: GeneSet) -> Gene? {
  claim every gene: Gene {
    is_rarest = every other in trio.list() {
      other == gene or @lone_swaps(gaits, trio, gene) < @lone_swaps(gaits, trio, other)
    }

    (result == gene) == (trio.list().size == 3 and trio.has(gene) and is_rarest)
  }

  rarest_of_three(trio.list().map(gene => (gene, @lone_swaps(gaits, trio, gene))))
}

fn rarest_of_three(counts: [(Gene, Int)]) -> Gene? {
  claim result == match counts {
    [a, b, c] if a.1 < b.1 and a.1 < c.1 => some(a.0)
    [a, b, c] if b.1 < a.1 and b.1 < c.1 => some(b.0)
    [a, b, c] if c.1 < a.1 and c.1 < b.1 => some(c.0)
    else => none
  }

  [(rarest, fewest), (_, next_fewest), _] = counts.sorted_by(it => it.1) else return none
  if fewest < next_fewest { rarest } else { none }
}

// Gives the two fewest counts of lone swaps, if the rarest leads by so little that it may be luck.
pub fn TestCross.close_call(self, gaits: [Gait], trio: GeneSet) -> (Int, Int)? {
  claim if trio.list() is [a, b, c] {
    (x, y, z) =
      (@lone_swaps(gaits, trio, a), @lone_swaps(gaits, trio, b), @lone_swaps(gaits, trio, c))
    (fewest, most) = (min(x, min(y, z)), max(x, max(y, z)))
    next = x + y + z - fewest - most
    (result is not none) == (1 <= next - fewest <= 3)
      and if result is some(counts) { counts.0 == fewest and counts.1 == next }
  }

  [fewest, next, _] =
    trio.list().map(gene => @lone_swaps(gaits, trio, gene)).sorted() else return none
  if 1 <= next - fewest <= 3 { (fewest, next) } else { none }
}

// How many offspring got this gene from one chromosome, and the rest of the trio from the other.
fn TestCross.lone_swaps(self, gaits: [Gait], trio: GeneSet, gene: Gene) -> Int {
  gaits.count(gait => @is_parental(gait, trio.toggled(gene)) and not @is_parental(gait, trio))
}

// How often two genes have been parted, among the offspring that could have shown it.
pub data Linkage { key pair: GeneSet, parted: Int = 0, counted: Int = 0 }

pub fn Linkage.percent(self) -> Int? {
  claim (result is none) == (@counted == 0)

  // It's the nearest whole number.
  claim if result is some(percent) and 0 <= @parted <= @counted {
    -@counted <= 2 * (percent * @counted - 100 * @parted) <= @counted
  }

  if @counted == 0 { none } else { (@parted * 100 + @counted / 2) / @counted }
}

// Counts a pair in these offspring of one test cross.
pub fn TestCross.linkage(self, gaits: [Gait], pair: GeneSet) -> Linkage {
  Linkage { pair, parted: gaits.count(gait => not @is_parental(gait, pair)), counted: gaits.size }
}

// Gives one for each of the six pairs of genes.
pub fn linkages(notebook: Notebook, known: Deductions) -> List<Linkage> {
  claim result.size == 6
  claim every linkage in result {
    linkage.counted == notebook.crosses.sum(cross => counts_in(cross, known, linkage.pair).1)
      and linkage.parted == notebook.crosses.sum(cross => counts_in(cross, known, linkage.pair).0)
  }

  // No arc counts more offspring than have been seen, or says that over 100% of them were parted.
  claim every linkage in result {
    0 <= linkage.parted <= linkage.counted <= notebook.crosses.sum(cross => cross.seen.size)
  }

  all_sets.filter(set => set.count() == 2).map(pair => linkage_of(pair, notebook, known))
}

pub fn linkage_of(pair: GeneSet, notebook: Notebook, known: Deductions) -> Linkage {
  claim result.pair == pair
  claim result.counted == notebook.crosses.sum(cross => counts_in(cross, known, pair).1)
  claim result.parted == notebook.crosses.sum(cross => counts_in(cross, known, pair).0)

  var linkage = Linkage { pair }
  for cross in notebook.crosses {
    trial = test_cross_for(known, cross.mother, cross.father, pair) else continue
    Linkage { parted, counted, .. } = trial.linkage(cross.seen, pair)
    linkage.parted += parted
    linkage.counted += counted
  }

  linkage
}

// How many of a brood show this pair parted, and how many could have.
spec fn counts_in(cross: Cross, known: Deductions, pair: GeneSet) -> (Int, Int) {
  trial = test_cross_for(known, cross.mother, cross.father, pair) else return (0, 0)
  (cross.seen.count(gait => not trial.is_parental(gait, pair)), cross.seen.size)
}
