// Each brood's pens, from which the student keeps creatures to breed.
import widgets/tabs
import ../game
import ../rules/brood { brood_size }
import ../rules/notebook { Cross }
import ../rules/tally { Pen, tally }
import ../words { describe, name_of }
import ./chips { Chips }
import ./walker { Portrait }

// It opens at the newest brood.
pub view Pens() {
  live crosses = game.notebook.crosses
  var shown = game.notebook.crosses.size - 1

  cross = @crosses.get(@shown) else return

  <section class="panel padded" aria-label="Pens">
    <header>
      <h2>"The pens"</h2>
      <tabs.Tabs
        id="broods"
        aria-label="Broods"
        items={List.filled_by(@crosses.size, i => Int(i))}
        selected={@shown}
        on.select={@shown = value}
      >
        view label(brood) { "Brood {brood + 1}" }
      </tabs.Tabs>
    </header>
    <tabs.Panel id="broods"><BroodPens key={@shown} brood={@shown} cross={cross}/></tabs.Panel>
  </section>
}

view BroodPens(brood: Int, cross: Cross) {
  live pens = tally(cross.seen)

  <ul>
    for pen in @pens { <PenCard brood={brood} pen={pen}/> }
  </ul>
  <p class="sum">"{name_of(cross.mother)} × {name_of(cross.father)}: {sum_of(@pens)}"</p>
}

fn sum_of(pens: [Pen]) -> Text {
  penned = pens.sum(pen => pen.count)
  terms = if pens.size > 1 { "{pens.map(pen => "{pen.count}").join(" + ")} = " } else { "" }
  rest = if penned == brood_size { "the whole brood" } else { "and {brood_size - penned} to come" }
  "{terms}{penned} sorted, {rest}."
}

view PenCard(brood: Int, pen: Pen) {
  live kept = game.paddock.count(it => it.brood == brood and it.gait == pen.gait)

  <li class="pen">
    <Portrait class="inmate" gait={pen.gait} look={pen.gait.bits}/>
    // A new key replays the number's bounce.
    <strong class="count" key={pen.count}>"{pen.count}"</strong>
    <button
      class="small"
      aria-label="Keep one that {describe(pen.gait)}"
      disabled={@kept == pen.count or game.is_over}
      on.click={game.keep(brood, pen.gait)}
    >
      "Keep one"
    </button>
    <div class="walk"><Chips gait={pen.gait} is_square={true}/></div>
  </li>
}
