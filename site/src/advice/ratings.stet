// What the adviser says about its ratings: how far to trust them, and how they look in hindsight.
import ../rules/adviser { rate, rating_of, uncertain_parents }
import ../rules/deduction { Deductions }
import ../rules/gene_map { Order, is_same_order }
import ../rules/notebook { Notebook }
import ../words { chance_text, listed, name_of }

// An order that's rated above this is likelier than all the others together.
const more_likely_than_not = 0.5

// Above this the odds are better than three to one, so a right order wasn't just a lucky guess.
const convincing = 0.75

// Says why the ratings are only rough, if they are.
pub fn rough_caution(notebook: Notebook, known: Deductions) -> Text? {
  claim (result is none) == uncertain_parents(notebook, known).is_empty()

  names = uncertain_parents(notebook, known).map(name_of)
  if names.is_empty() { return none }
  genomes = if names.size == 1 { "genome" } else { "genomes" }
  "My ratings are only rough, because you've bred from {listed(names)}, whose {genomes} I can't be"
    + " sure of."
}

// For the results, once the true order is out.
pub fn hindsight(drawn: Order, truth: Order, notebook: Notebook, known: Deductions) -> Text {
  ratings = rate(notebook)
  (drawn_chance, true_chance) = (rating_of(drawn, ratings).chance, rating_of(truth, ratings).chance)
  caution = rough_caution(notebook, known)
  opening = "From the {notebook.seen_count()} offspring that you sorted, I'd have rated your"
    + " order at {chance_text(drawn_chance)}"
  remark = if is_same_order(drawn, truth) {
    "{opening}. {moral_of_right_order(drawn_chance)}"
  } else {
    moral = moral_of_wrong_order(drawn_chance, true_chance, caution is not none)
    "{opening}, and the true one at {chance_text(true_chance)}. {moral}"
  }

  if caution is some(why) { "{remark} {why}" } else { remark }
}

fn moral_of_right_order(chance: F64) -> Text {
  if chance > convincing { "That's evidence, not luck." } else { "Luck was on your side!" }
}

// A rough rating may itself be what misled the student, so then chance isn't blamed.
fn moral_of_wrong_order(drawn_chance: F64, true_chance: F64, is_rough: Bool) -> Text {
  if drawn_chance > more_likely_than_not and not is_rough {
    "You read the evidence well, and chance misled us both."
  } else if true_chance > more_likely_than_not {
    "The clues were in the tally. Have another look below."
  } else {
    "It would have taken more test crosses to tell."
  }
}
