// The lawn at the top of the page, where the creatures are, and the controls below it.
import ../game
import ./matchmaker { Matchmaker }
import ./paddock { Paddock }
import ./parade { Parade }
import ./scenery { Scenery }
import ./sorter { Sorter }

pub view Stage() {
  <section class="panel stage" id="stage" aria-label="The lawn" tabindex="-1">
    <div class="lawn">
      <Scenery/>
      if game.is_parading { <Parade/> } else { <Paddock/> }
    </div>
    <div class="controls">
      if game.is_parading { <Sorter/> } else { <Matchmaker/> }
    </div>
  </section>
}
