// What the adviser says about a tally.
import ../rules/deduction { Deductions }
import ../rules/genes { GeneSet }
import ../rules/linkage { Linkage, TestCross, test_cross_for, test_crosses }
import ../rules/notebook { Cross }
import ../words { gene_names }

pub fn reading_of(cross: Cross, known: Deductions, genes: GeneSet) -> Text {
  if cross.seen.is_empty() { return "Nobody from this cross has been sorted yet." }
  if known.breeds_true(cross.mother) and known.breeds_true(cross.father) {
    return "The young of two purebreds all walk alike. Wherever the parents differ, the form that"
      + " you see in the young is dominant."
  }

  tested = test_crosses(known, cross.mother, cross.father).map(it => gene_names(it.genes))
  if tested.is_empty() {
    return "This isn't a test cross, so its crossovers can't be counted one by one. I still weigh"
      + " these offspring when I rate your maps."
  }

  trial = test_cross_for(known, cross.mother, cross.father, genes)
    else return "This cross only tests {tested.join(", or ")}. Try counting by just those."

  match genes.count() {
    4 => "Genes that sit close together travel together, so the hybrid mostly passes on the two"
      + " combinations that it was given. Untick one gene to find the middle of the other three."
    3 => trio_reading(cross, trial, genes)
    2 => pair_reading(cross, trial, genes)
    else => "A hybrid passes on each of its two copies about half the time."
  }
}

fn trio_reading(cross: Cross, trial: TestCross, trio: GeneSet) -> Text {
  lesson = "It takes two crossovers to swap the middle gene alone, so that's the rarest outcome."
  middle = trial.middle_gene(cross.seen, trio)
    else return "{lesson} So far there's a tie for rarest, which only more offspring can break."

  caution = if trial.close_call(cross.seen, trio) is some((fewest, next)) {
    " It's only {fewest} against {next}, mind, and so small a lead can mislead."
  } else {
    ""
  }

  "{lesson} Here {middle.name} is swapped alone least often, which puts it between"
    + " {gene_names(trio.toggled(middle))}.{caution}"
}

fn pair_reading(cross: Cross, trial: TestCross, pair: GeneSet) -> Text {
  parted = cross.seen.count(gait => not trial.is_parental(gait, pair))
  linkage = Linkage { pair, parted, counted: cross.seen.size }
  percent = linkage.percent() else panic("some have been seen")
  "Crossovers parted {gene_names(pair)} in {parted} of these {linkage.counted}, or {percent}%."
    + " Between neighbors, each 1% is one map unit."
}

// For a cross and some genes that have no worksheet.
pub fn why_no_worksheet(cross: Cross, known: Deductions, genes: GeneSet) -> Text {
  tested = test_crosses(known, cross.mother, cross.father).map(it => gene_names(it.genes))
  if tested.is_empty() {
    "There's no worksheet, because this isn't a test cross. That takes a hybrid of known descent,"
      + " and a mate that's recessive in two or more of the same genes."
  } else if test_cross_for(known, cross.mother, cross.father, genes) is none {
    "There's no worksheet for what you've ticked, because this cross only tests"
      + " {tested.join(", or ")}."
  } else {
    "There's no worksheet for one gene, because a crossover falls between two. Tick at least one more."
  }
}
