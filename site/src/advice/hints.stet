// What the adviser says about choosing parents.
import ../rules/deduction { Deductions, deduce }
import ../rules/genes { all_genes, no_genes }
import ../rules/linkage { TestCross, test_crosses }
import ../rules/notebook { Notebook }
import ../rules/plan { plan, walk_of_mate }
import ../words { describe, gene_names, name_of }

pub data Hint { headline: Text, detail: Text }

pub const out_of_broods = Hint {
  headline: "That was your last brood.",
  detail: "Study the tally below, name the dominant forms, and draw your map.",
}

pub fn next_step(notebook: Notebook, broods_left: Int) -> Hint {
  match plan(notebook, broods_left) {
    :breed_hybrid(_) if notebook.crosses.is_empty() => Hint {
      headline: "Pick two creatures whose walks are as different as you can find.",
      detail: "Their young get one copy of each gene from each parent. Where the copies disagree,"
        + " the form that shows is the dominant one.",
    }
    :breed_hybrid(genes) => Hint {
      headline: "You need a new hybrid.",
      detail: "Cross two founders that differ in as many genes as you can"
        + if genes == all_genes { "." } else { ", including {gene_names(genes)}." },
    }
    :keep(brood, gait) => Hint {
      headline: "Keep one of brood {brood + 1} from the pens below.",
      detail: "One that {describe(gait)} would make a useful parent.",
    }
    :run(cross) => suggest(cross, notebook)
    :wrap_up(unsettled) => Hint {
      headline: "One brood is too few to breed a new hybrid and test it.",
      detail: if unsettled == no_genes {
        "Name the dominant forms, and draw the best map that you can."
      } else {
        "It can still show what's dominant, if you cross two founders that differ in"
          + " {gene_names(unsettled)}."
      },
    }
  }
}

// The first time, the student is left to find the mate.
fn suggest(cross: TestCross, notebook: Notebook) -> Hint {
  hybrid = name_of(cross.hybrid)
  if notebook.has_bred(cross.hybrid) {
    Hint {
      headline: "Rare walks take big numbers. I'd cross {hybrid} × {name_of(cross.tester)} next.",
      detail: "Or, if the tally below already tells you enough, draw your map.",
    }
  } else {
    describe_mate(cross, notebook, deduce(notebook))
  }
}

fn describe_mate(cross: TestCross, notebook: Notebook, known: Deductions) -> Hint {
  (hybrid, walk) = (name_of(cross.hybrid), walk_of_mate(cross, notebook, known))
  Hint {
    headline: if known.recessive_genes(walk) == all_genes {
      "Now find {hybrid} the mate with the most recessive forms."
    } else {
      "Now find {hybrid} a mate for a test cross."
    },
    detail: if walk == notebook.stock[cross.hybrid].gait.opposite() {
      "A hybrid shows the dominant forms, so look for the very opposite walk."
    } else {
      "Look for one that {describe(walk)}. That walk is recessive in {gene_names(cross.genes)},"
        + " where {hybrid} is a hybrid."
    },
  }
}

// Says what a cross would show, before a brood is spent on it.
pub fn forecast(notebook: Notebook, known: Deductions, a: Int, b: Int) -> Hint {
  differing = notebook.stock[a].gait.differences(notebook.stock[b].gait)
  crosses = test_crosses(known, a, b)
  if crosses is [cross] {
    Hint {
      headline: "A test cross for {cross.genes.count()} of the 4 genes.",
      detail: what_it_shows(cross),
    }
  } else if not crosses.is_empty() {
    Hint {
      headline: "Two test crosses in one brood.",
      detail: crosses.map(what_it_shows).join(" "),
    }
  } else if not known.breeds_true(a) or not known.breeds_true(b) {
    Hint {
      headline: "That brood would be hard to read.",
      detail: "To count crossovers, you need a hybrid of known descent, and a mate that's recessive"
        + " in two or more of the same genes.",
    }
  } else if differing == no_genes {
    Hint { headline: "Those two are alike.", detail: "So would all their young be." }
  } else {
    Hint {
      headline: "Those two differ in {differing.count()} of the 4 genes.",
      detail: "Their young will all be hybrids for {gene_names(differing)}, and will show you"
        + " what's dominant there.",
    }
  }
}

fn what_it_shows(cross: TestCross) -> Text {
  "{name_of(cross.tester)} is recessive in {gene_names(cross.genes)}, so there the young will show"
    + " just what {name_of(cross.hybrid)} passes on."
}
