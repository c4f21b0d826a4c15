import ./genes { GeneSet, genes_where }

// Reads a set from its genes' names, as in "hop bow".
pub fn set(names: Str) -> GeneSet { genes_where(gene => names.contains(gene.name)) }
