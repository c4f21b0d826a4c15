// The state that the whole page shares. It's saved in the browser at each change.
import json { Json }
import storage
import ./rules/deduction { deduce }
import ./rules/study { Study, StudyNumber, last_number }

data Progress is Json { study: Study }

var first_visit = Progress { study: Study(:practical, random_number()) }
live progress = storage.slot("progress", @first_visit)

pub live study = @progress.value.study
pub live notebook = @study.notebook()
pub live known = deduce(@notebook)

// Another tab may have started a new study, which lacks a creature that was picked in this one.
var picked: List<Int> = []
pub live parents = @picked.filter(id => id < @notebook.stock.size)

pub fn random_number() -> StudyNumber { 1 + Random.below(last_number) }

// Picking a third parent lets go of the second, so that one creature can be tried with each mate.
pub fn toggle_parent(id: Int) {
  @picked = if @parents.has(id) {
    @parents.filter(other => other != id)
  } else if @parents.first() is some(first) {
    [first, id]
  } else {
    [id]
  }
}
