// Sorting a parade: who's in line, how fast they march, and what the student does at the gate.
part of game

pub live is_parading = @notebook.is_parading()

// These tell of offspring that haven't been sorted, so Page lets only the gate use them.
pub fn queue() -> List<Gait> { @study.queue() }
pub fn has_newcomer() -> Bool { @study.has_newcomer() }

// The newest brood's offspring that have passed the gate.
pub live passed = @notebook.crosses.last()?.seen else []

// A brood that's turning out all alike breaks into a run.
pub live step_time = if @passed.size >= 5 and tally(@passed).size == 1 { 150ms } else { 400ms }

// The parade moves by itself, and stops for each walk that has no pen yet.
task march {
  run while @is_parading and not has_newcomer()

  // This runs in tabs that nobody is touching.
  claim never uses play
  claim never uses begin

  loop {
    await sleep(@step_time)
    make_headway()
  }
}

pub fn sort_as(gait: Gait) -> Bool { play(it => it.study.sort_as(gait)) }

pub fn hurry() {
  play(it => {
    while it.study.sort_lookalike() {}
  })
}

pub fn sort_rest() { play(it => it.study.sort_rest()) }
