// A walk, spelled out. A silly move is filled with its gene's color, and a plain one is pale.
import ../rules/genes { Gait, Gene, GeneSet, all_genes }

pub view Chip(gene: Gene, is_silly: Bool) {
  <span class="form gene-{gene.name}" class.silly={is_silly}>{gene.form(is_silly)}</span>
}

pub view Chips(gait: Gait, genes: GeneSet = all_genes, is_square: Bool = false) {
  <span class="forms" class.square={is_square}>
    for gene in genes.list() { <Chip gene={gene} is_silly={gait.has(gene)}/> " " }
  </span>
}
