// The parents that the student has picked for the next cross. Each tab has its own, unsaved.
part of game

var picked: List<Int> = []

// Another tab may have sent back a creature that was picked in this one, or begun a new study.
pub live parents = @picked.filter(id => @paddock.any(it => it.id == id) and not @is_over)

// Picking a third parent lets go of the second, so that one creature can be tried with each mate.
pub fn toggle_parent(id: Int) {
  @picked = if @parents.has(id) {
    @parents.filter(other => other != id)
  } else if @parents.first() is some(first) {
    [first, id]
  } else {
    [id]
  }
}

fn drop_parents() { @picked = [] }

// Without this, a creature that came back to the paddock would still be picked.
fn drop_absent_parents() { @picked = @parents }
