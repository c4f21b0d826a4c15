// The state that the whole page shares. It's saved in the browser at each change.
import json { Json }
import storage
import widgets/toasts
import ./rules/deduction { deduce }
import ./rules/draft { Draft }
import ./rules/gene_map { Gap, Order }
import ./rules/genes { Gait, Gene }
import ./rules/level { Level }
import ./rules/notebook { Cross }
import ./rules/species { Species }
import ./rules/study { Study, StudyNumber, last_number }
import ./rules/tally { tally }
import ./words { name_of }

// `parade` is drawn at random for each cross, so it differs even between two tries at one puzzle.
data Progress is Json { study: Study, draft: Draft = Draft {}, parade: Int = 0 }

// How far a parade has got by itself. A browser has no lock on its storage, so a tab can save over
// a move that it hasn't yet heard of. This is saved apart, so that an idle tab never does.
data Headway is Json { parade: Text = "", sorted: Int = 0 }

// In older saves `parade` is always 0, so the puzzle and the brood are named too.
fn Progress.parade_name(self) -> Text {
  "{@study.level.name} {@study.number} {@study.broods_left()} {@parade}"
}

fn Progress.caught_up(take self, headway: Headway) -> Progress {
  if headway.parade == @parade_name() { @study.sort_up_to(headway.sorted) }
  self
}

var first_visit = Progress { study: Study(:practical, random_number()) }
live last_move = storage.slot("progress", @first_visit, on.outside_change: drop_absent_parents())
live headway = storage.slot("headway", Headway {}, shows_notice: false)
live progress = @last_move.value.caught_up(@headway.value)

// Makes one of the student's moves, and saves it along with the parade's headway.
fn play<R: Owned>(move: pure fn(edit Progress) -> R) -> R {
  so_far = @headway.value
  @last_move.change(it => {
    it = it.caught_up(so_far)
    move(edit it)
  })
}

// The study holds the secrets, so the views only get the parts of it that follow.
live study = @progress.study

pub live level = @study.level
pub live number = @study.number
pub live broods_left = @study.broods_left()
pub live draft = @progress.draft
pub live notebook = @study.notebook()
pub live paddock = @notebook.paddock()
pub live known = deduce(@notebook)
pub live outcome = @study.outcome()
pub live is_over = @outcome is not none
pub live is_parading = @notebook.is_parading()

// The student's map. Once it's handed in, a late change to the draft from another tab is ignored.
pub live map = @outcome?.answer.map else @draft.map

// These tell of offspring that haven't been sorted, so Page lets only the gate use them.
pub fn queue() -> List<Gait> { @study.queue() }
pub fn has_newcomer() -> Bool { @study.has_newcomer() }

// The newest brood's offspring that have passed the gate.
pub live passed = @notebook.crosses.last()?.seen else []

// A brood that's turning out all alike breaks into a run.
pub live step_time = if @passed.size >= 5 and tally(@passed).size == 1 { 150ms } else { 400ms }

// Another tab may have sent back a creature that was picked in this one, or begun a new study.
var picked: List<Int> = []
pub live parents = @picked.filter(id => @paddock.any(it => it.id == id) and not @is_over)

// Without this, a creature that came back to the paddock would still be picked.
fn drop_absent_parents() { @picked = @parents }

pub fn random_number() -> StudyNumber { 1 + Random.below(last_number) }

// Without this, a reload before the first cross would deal different founders.
task save_first_visit {
  if @last_move.found is none { @last_move.set(@first_visit) }
}

pub fn begin(level: Level, number: StudyNumber) {
  @last_move.set(Progress { study: Study(level, number) })
  @picked = []
}

// Picking a third parent lets go of the second, so that one creature can be tried with each mate.
pub fn toggle_parent(id: Int) {
  @picked = if @parents.has(id) {
    @parents.filter(other => other != id)
  } else if @parents.first() is some(first) {
    [first, id]
  } else {
    [id]
  }
}

// The parents are let go, so that a stray click can't spend a second brood on them.
pub fn cross() {
  [mother, father] = @parents else return
  parade = 1 + Random.below(1 << 48)
  play(it => {
    it.study.cross(mother, father)
    it.parade = parade
  })

  @picked = []
}

pub fn sort_as(gait: Gait) -> Bool { play(it => it.study.sort_as(gait)) }

pub fn hurry() {
  play(it => {
    while it.study.sort_lookalike() {}
  })
}

pub fn sort_rest() { play(it => it.study.sort_rest()) }

// A creature is kept in order to breed, so it's picked as a parent straight away.
pub fn keep(brood: Int, gait: Gait) {
  id = play(it => it.study.keep(brood, gait)) else return
  if not @parents.has(id) { toggle_parent(id) }
  toasts.show("{name_of(id)} has joined the paddock.", duration: 3s)
}

pub fn send_back(id: Int) {
  if not play(it => it.study.send_back(id)) { return }
  drop_absent_parents()
  toasts.show("{name_of(id)} has gone back to its pen.", duration: 3s)
}

// The parade moves by itself, and stops for each walk that has no pen yet.
task march {
  run while @is_parading and not has_newcomer()

  // This runs in tabs that nobody is touching.
  claim never uses play
  claim never uses begin

  loop {
    await sleep(@step_time)
    shown = @progress
    @headway.change(it => {
      var latest = shown.caught_up(it)
      _ = latest.study.sort_lookalike()
      it = Headway { parade: latest.parade_name(), sorted: latest.study.sorted() }
    })
  }
}

pub fn name_dominant(gene: Gene, is_silly: Bool) {
  play(it => it.draft.name_dominant(gene, is_silly))
}

pub fn set_order(order: Order) { play(it => it.draft.map.order = order) }

pub fn set_gap(index: Int, gap: Gap) { play(it => it.draft.map.gaps[index] = gap) }

pub fn put_forward() { play(it => it.draft.put_forward()) }

// An answer, with the puzzle and the broods that it's for.
pub type Entry { level: Level, number: StudyNumber, crosses: List<Cross>, answer: Species }

fn Progress.entry(self) -> Entry? {
  Entry {
    level: @study.level,
    number: @study.number,
    crosses: @study.notebook().crosses,
    answer: try @draft.answer(),
  }
}

pub live entry = @progress.entry()

// This does nothing if another tab has changed the entry since the student was asked about it.
pub fn hand_in(confirmed: Entry) {
  play(it => {
    if it.entry() == confirmed { it.study.hand_in(confirmed.answer) }
  })
}
