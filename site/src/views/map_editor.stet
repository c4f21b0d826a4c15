// Where the student names the dominant forms and draws the chromosome.
import extra/sortable { Sortable }
import ../game
import ../rules/gene_map { Order }
import ../rules/genes { Gene }
import ../rules/linkage { linkages }
import ./chromosome { Chromosome }
import ./gap_slider { GapSlider }
import ./hand_in { HandIn }
import ./rivals { Rivals }

pub view MapEditor() {
  <section class="panel padded" aria-label="Your answer">
    <h2>"Your answer"</h2>
    <h3>"Which form of each gene is dominant?"</h3>
    <div class="dominance">
      for gene in Gene.all { <DominanceChoice gene={gene}/> }
    </div>
    <h3>"Where do the genes lie?"</h3>
    <Drawing/>
    <div class="gaps">
      for index in 0..3 { <GapSlider index={index}/> }
    </div>
    <Rivals/>
    <HandIn/>
  </section>
}

view DominanceChoice(gene: Gene) {
  <div class="choice gene-{gene.name}" role="radiogroup" aria-label={gene.title}>
    for is_silly in [true, false] {
      <label>
        <input
          type="radio"
          name="dominant-{gene.name}"
          aria-label="{gene.form(is_silly)} is dominant"
          checked={game.draft.says_dominant(gene, is_silly)}
          on.change={game.name_dominant(gene, is_silly)}
        />
        {gene.form(is_silly)}
      </label>
    }
  </div>
}

fn reorder(move: sortable.Move<Gene>) {
  var genes: List<Gene> = game.draft.map.order
  move.apply(edit genes, gene => gene)
  game.set_order(Order.of(genes) else panic("a move never drops or repeats a gene"))
}

view Drawing() {
  live pairs = linkages(game.notebook, game.known)

  <p class="muted">
    "Drag the genes into order, from either end, and set the gaps between them. "
    if @pairs.any(it => it.counted > 0) {
      "Each arc says how often your test crosses parted two genes. Close neighbors part least."
      " Under each slider, your adviser says whether the gap fits its count."
    }
  </p>
  <div>
    <Chromosome map={game.draft.map} linkages={@pairs}/>
    <Sortable
      class="tiles"
      items={game.draft.map.order}
      id={gene => gene}
      name={gene => "{gene.title}"}
      label="Gene order"
      flow={:across}
      on.move={reorder(value)}
    >
      view row(gene) { <span class="tile gene-{gene.name}">{gene.title}</span> }
    </Sortable>
  </div>
}
