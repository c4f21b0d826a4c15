// The lawn at the top of the page, where the creatures are, and the controls below it.
import ../game
import ./matchmaker { Matchmaker }
import ./paddock { Paddock }
import ./parade { Parade }
import ./professor { Professor }
import ./scenery { Scenery }
import ./sorter { Sorter }

pub view Stage() {
  <section class="panel stage" id="stage" aria-label="The lawn" tabindex="-1">
    <div class="lawn">
      <Scenery/>
      if game.is_parading { <Parade/> } else { <Paddock/> }
    </div>
    <div class="controls" class.choosing={not game.is_parading and not game.is_over}>
      if game.is_parading {
        <Sorter/>
      } else if game.is_over {
        <Professor>
          "Now you can see the two chromosomes that each creature carried all along. A filled bead"
          " is a gene's silly form, and a hollow bead is its plain one."
        </Professor>
      } else {
        <Matchmaker/>
      }
    </div>
  </section>
}
