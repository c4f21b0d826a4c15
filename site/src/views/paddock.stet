// The breeding stock, from which the student picks two parents.
import icons { Icon }
import ../game
import ../rules/notebook { Breeder }
import ../rules/verdict { turned_like }
import ../words { describe, name_of }
import ./chips { Chips }
import ./genome_figure { GenomeFigure }
import ./taps
import ./walker { Portrait }

pub view Paddock() {
  // The focus stays with the neighbor, so that the student keeps their place among many spares.
  fn send_back(id: Int, click: PointerEvent) {
    if taps.is_stray(click) { return }
    taps.note_send_back(click)
    game.send_back(id)
    neighbor = game.paddock.first_where(it => it.id > id) else game.paddock.last() else return
    Window.focus("creature-{neighbor.id}")
  }

  <div class="paddock" role="group" aria-label="Paddock" tabindex="-1">
    for breeder in game.paddock {
      <div class="stall">
        <Candidate breeder={breeder}/>
        if breeder.brood is not none and not game.is_over {
          <button
            class="small send-back"
            aria-label="Send {name_of(breeder.id)} back"
            on.click={send_back(breeder.id, event)}
          >
            "Send back"
          </button>
        }
      </div>
    }
  </div>
}

view Candidate(breeder: Breeder) {
  live is_picked = game.parents.has(breeder.id)

  <button
    class="plain candidate"
    id="creature-{breeder.id}"
    aria-label={name_of(breeder.id)}
    aria-description="{origin(breeder)}. It {describe(breeder.gait)}."
    aria-pressed={@is_picked}
    disabled={game.is_over}
    on.click={game.toggle_parent(breeder.id)}
  >
    <Portrait class="figure" gait={breeder.gait} look={breeder.id}/>
    <span class="tag">
      if @is_picked { <span class="heart"><Icon name={icons.heart}/></span> }
      <strong>{name_of(breeder.id)}</strong>
      <small>{origin(breeder)}</small>
      <Chips gait={breeder.gait} is_square={true}/>
      if game.outcome is some(outcome) {
        order = turned_like(outcome.truth.map, outcome.answer.map).order
        <GenomeFigure genome={outcome.genomes[breeder.id]} order={order}/>
      }
    </span>
  </button>
}

fn origin(breeder: Breeder) -> Text {
  brood = breeder.brood else return "Purebred founder"
  kind = match game.known.breeding(breeder.id) {
    :purebred => "Purebred"
    :possible_hybrid => "Possible hybrid"
    :hybrid_for_at_least(count) => "{count}+ gene hybrid"
    :hybrid(count) => "{count}-gene hybrid"
  }

  "{kind}, brood {brood + 1}"
}
