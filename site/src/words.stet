// Names and phrases that several parts of the page share.
import ./rules/genes { Gait, Gene, GeneSet }

const names: List<Text> = [
  "Agatha", "Basil", "Clement", "Dotty", "Enid", "Fergus", "Gladys", "Horace", "Ida", "Jasper",
  "Kitty", "Lionel", "Mabel", "Norris", "Olive", "Percy", "Queenie", "Rupert", "Sybil", "Tarquin",
]

// Once the names run out, they're used again with a number.
pub fn name_of(id: Int) -> Text {
  require id >= 0

  name = names[id % names.size]
  if id < names.size { name } else { "{name} {id / names.size + 1}" }
}

// A creature keeps its id for the whole study, so no two ever share a name.
pub proof fn names_differ(a: Int, b: Int) {
  require a >= 0 and b >= 0

  claim (name_of(a) == name_of(b)) == (a == b)
}

pub fn listed(items: [Text]) -> Text {
  if items.size < 2 { return items.join("") }
  "{items[..items.size - 1].join(", ")} and {items[items.size - 1]}"
}

pub fn gene_names(genes: GeneSet) -> Text { listed(genes.list().map(gene => "{gene.name}")) }

// Names the stretch between the gene at this place and the next.
pub fn gap_name(genes: [Gene], place: Int) -> Text { "{genes[place].name}–{genes[place + 1].name}" }

pub fn describe(gait: Gait) -> Text { listed(Gene.all.map(gene => "{gene.form(gait.has(gene))}")) }

// A count of offspring never makes a map certain or impossible, so this never says that it does.
pub fn chance_text(chance: F64) -> Text {
  if chance > 0.99 { return ">99%" }
  if chance < 0.01 { return "<1%" }
  "{(chance * 100.0).to_fixed(0)}%"
}

expect [0.004, 0.256, 0.996].map(chance_text) == ["<1%", "26%", ">99%"]
expect name_of(19) == "Tarquin" and name_of(21) == "Basil 2"
expect gene_names(GeneSet { bits: 8 }) == "bow" and gene_names(GeneSet { bits: 9 }) == "hop and bow"
expect describe(GeneSet { bits: 9 }) == "hops, strides, faces front and bows"
