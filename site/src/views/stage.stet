// The lawn at the top of the page, where the creatures are.
import ./paddock { Paddock }
import ./scenery { Scenery }

pub view Stage() {
  <section class="panel stage" id="stage" aria-label="The lawn">
    <div class="lawn">
      <Scenery/>
      <Paddock/>
    </div>
  </section>
}
