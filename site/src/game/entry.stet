// Handing in just the answer that the student confirmed, whatever another tab has done meanwhile.
part of game

// An answer, with the puzzle and the broods that it's for.
pub type Entry { level: Level, number: StudyNumber, crosses: List<Cross>, answer: Species }

fn Progress.entry(self) -> Entry? {
  Entry {
    level: @study.level,
    number: @study.number,
    crosses: @study.notebook().crosses,
    answer: try @draft.answer(),
  }
}

pub live entry = @progress.entry()

// This does nothing if another tab has changed the entry since the student was asked about it.
pub fn hand_in(confirmed: Entry) {
  play(it => {
    if it.entry() == confirmed { it.study.hand_in(confirmed.answer) }
  })
}
