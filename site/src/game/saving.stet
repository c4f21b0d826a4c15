// All that the page saves, and how each tab catches up with the others.
//
// The browser's storage has two keys:
// - "progress" has the study and the draft of the answer. Each of the student's moves saves it.
// - "headway" has how far a parade has got by itself. Each step that nobody asked for saves it.
//
// There are two because a browser has no lock on its storage, so a tab can save over a move that it
// hasn't yet heard of. A parade marches in every tab, even one that nobody is touching. Since such
// a tab saves only headway, it can never undo a move.
//
// Nothing else is saved. The picks, for one, belong to a single tab and are lost in a reload.
part of game

// `parade_token` is drawn at random for each cross, so it differs even between two tries at one
// puzzle.
data Progress { study: Study, draft: Draft = Draft {}, parade_token: Int = 0 }
Progress is Json { parade_token as "parade" }

// This many have been sorted in the parade of that name.
data Headway { parade_name: Text = "", sorted: Int = 0 }
Headway is Json { parade_name as "parade" }

// In older saves the token is always 0, so the puzzle and the brood are named too.
fn Progress.parade_name(self) -> Text {
  "{@study.level.name} {@study.number} {@study.broods_left()} {@parade_token}"
}

// Headway that was made in any other parade is ignored.
fn Progress.caught_up(take self, headway: Headway) -> Progress {
  if headway.parade_name == @parade_name() { @study.sort_up_to(headway.sorted) }
  self
}

var first_visit = Progress { study: Study(:practical, random_number()) }

live saved_progress =
  storage.slot("progress", @first_visit, on.outside_change: drop_absent_parents())

live saved_headway = storage.slot("headway", Headway {}, shows_notice: false)

// The two together, which is what the page shows.
live progress = @saved_progress.value.caught_up(@saved_headway.value)

// Without this, a reload before the first cross would deal different founders.
task save_first_visit {
  if @saved_progress.found is none { @saved_progress.set(@first_visit) }
}

pub fn begin(level: Level, number: StudyNumber) {
  @saved_progress.set(Progress { study: Study(level, number) })
  drop_parents()
}

// Makes one of the student's moves, and saves it along with the parade's headway.
fn play<R: Owned>(move: pure fn(edit Progress) -> R) -> R {
  headway = @saved_headway.value
  @saved_progress.change(it => {
    it = it.caught_up(headway)
    move(edit it)
  })
}

// Lets the next lookalike through the gate, and saves only the headway.
fn make_headway() {
  shown = @progress
  @saved_headway.change(it => {
    var latest = shown.caught_up(it)
    _ = latest.study.sort_lookalike()
    it = Headway { parade_name: latest.parade_name(), sorted: latest.study.sorted() }
  })
}
