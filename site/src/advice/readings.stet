// What the adviser says about a tally.
import ../rules/deduction { Deductions }
import ../rules/genes { GeneSet }
import ../rules/linkage { TestCross, test_cross_for, test_crosses }
import ../rules/notebook { Cross }
import ../words { gene_names }

// What a cross can tell of the genes that are ticked.
type Scope =
  | not_a_test_cross
  // It doesn't test all of them together, and these are the names of those that it does.
  | only_tests(names: Text)
  | tests_them(TestCross)

fn scope_of(cross: Cross, known: Deductions, genes: GeneSet) -> Scope {
  if test_cross_for(known, cross.mother, cross.father, genes) is some(trial) {
    return :tests_them(trial)
  }

  tested = test_crosses(known, cross.mother, cross.father).map(it => gene_names(it.genes))
  if tested.is_empty() { :not_a_test_cross } else { :only_tests(tested.join(", or ")) }
}

pub fn reading_of(cross: Cross, known: Deductions, genes: GeneSet) -> Text {
  if cross.seen.is_empty() { return "Nobody from this cross has been sorted yet." }
  if known.breeds_true(cross.mother) and known.breeds_true(cross.father) {
    return "The young of two purebreds all walk alike. Wherever the parents differ, the form that"
      + " you see in the young is dominant."
  }

  match scope_of(cross, known, genes) {
    :not_a_test_cross => "This isn't a test cross, so its crossovers can't be counted one by one."
      + " I still weigh these offspring when I rate your maps."
    :only_tests(names) => "This cross only tests {names}. Try counting by just those."
    :tests_them(trial) => test_cross_reading(cross, trial, genes)
  }
}

fn test_cross_reading(cross: Cross, trial: TestCross, genes: GeneSet) -> Text {
  match genes.count() {
    4 => "Genes that sit close together travel together, so the hybrid mostly passes on the two"
      + " combinations that it was given. Untick one gene to find the middle of the other three."
    3 => trio_reading(cross, trial, genes)
    2 => pair_reading(cross, trial, genes)
    else => "A hybrid passes on each of its two copies about half the time."
  }
}

fn trio_reading(cross: Cross, trial: TestCross, trio: GeneSet) -> Text {
  lesson = "It takes two crossovers to swap the middle gene alone, so that's the rarest outcome."
  middle = trial.middle_gene(cross.seen, trio)
    else return "{lesson} So far there's a tie for rarest, which only more offspring can break."

  caution = if trial.close_call(cross.seen, trio) is some((fewest, next)) {
    " It's only {fewest} against {next}, mind, and so small a lead can mislead."
  } else {
    ""
  }

  "{lesson} Here {middle.name} is swapped alone least often, which puts it between"
    + " {gene_names(trio.toggled(middle))}.{caution}"
}

fn pair_reading(cross: Cross, trial: TestCross, pair: GeneSet) -> Text {
  linkage = trial.linkage(cross.seen, pair)
  percent = linkage.percent() else panic("some have been seen")
  "Crossovers parted {gene_names(pair)} in {linkage.parted} of these {linkage.counted}, or"
    + " {percent}%. Between neighbors, each 1% is one map unit."
}

// For a cross and some genes that have no worksheet.
pub fn why_no_worksheet(cross: Cross, known: Deductions, genes: GeneSet) -> Text {
  match scope_of(cross, known, genes) {
    :not_a_test_cross => "There's no worksheet, because this isn't a test cross. That takes a"
      + " hybrid of known descent, and a mate that's recessive in two or more of the same genes."
    :only_tests(names) =>
      "There's no worksheet for what you've ticked, because this cross only tests {names}."
    :tests_them(_) => "There's no worksheet for one gene, because a crossover falls between two."
      + " Tick at least one more."
  }
}
