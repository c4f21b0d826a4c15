// The marks, and the truth beside the student's answer.
import icons { Icon }
import ../advice/ratings { hindsight }
import ../game
import ../rules/genes { GeneSet, no_genes }
import ../rules/species { Species }
import ../rules/study { Outcome }
import ../rules/verdict { Verdict, gap_tolerance, mark, turned_like }
import ../words { gene_names }
import ./chips { Chip }
import ./chromosome { Chromosome }
import ./gap_results { GapResults }
import ./professor { Professor }

table headline(rosettes: Int) -> Str {
  3    => "A triumph of silly science!"
  2    => "A great stride forward."
  1    => "A shuffle in the right direction."
  else => "A magnificent stumble."
}

pub view Results(outcome: Outcome, on.again) {
  live verdict = mark(outcome.answer, outcome.truth)
  live truth = Species { ..outcome.truth, map: turned_like(outcome.truth.map, outcome.answer.map) }

  <section class="panel results" id="results" aria-label="Results" tabindex="-1">
    <h2>{headline(@verdict.rosettes())}</h2>
    <Rosettes verdict={@verdict}/>
    <div class="comparison">
      <SpeciesFigure
        title="Your answer"
        species={outcome.answer}
        mistakes={@verdict.mistaken_genes}
      />
      <SpeciesFigure title="The truth" species={@truth}/>
    </div>
    <GapResults drawn={outcome.answer.map} truth={outcome.truth.map}/>
    <div class="row">
      <Professor class="remark hindsight">
        {hindsight(outcome.answer.map.order, outcome.truth.map.order, game.notebook, game.known)}
      </Professor>
      <button class="primary" on.click={on.again()}>"Start another study"</button>
    </div>
  </section>
}

view Rosettes(verdict: Verdict) {
  <ul>
    <Rosette title="Dominance" is_won={verdict.has_dominance()}>
      if verdict.has_dominance() {
        "All four are right."
      } else {
        "Wrong for {gene_names(verdict.mistaken_genes)}."
      }
    </Rosette>
    <Rosette title="Order" is_won={verdict.has_order}>
      if verdict.has_order { "Every gene is in its place." } else { "Wrong, from either end." }
    </Rosette>
    <Rosette title="Spacing" is_won={verdict.has_spacing}>
      if verdict.has_spacing {
        "Every gap is within {gap_tolerance} units."
      } else if verdict.has_order {
        "A gap is out by more than {gap_tolerance} units."
      } else {
        "This needs the right order first."
      }
    </Rosette>
  </ul>
}

view Rosette(title: Str, is_won: Bool, children: view()) {
  <li class="rosette" class.won={is_won}>
    <svg viewBox="-32 -32 64 86" role="img" aria-label={if is_won { "Won" } else { "Missed" }}>
      <path
        class="ribbon"
        d="M -14 10 L -24 48 L -13 44 L -6 53 L 0 20 L 6 53 L 13 44 L 24 48 L 14 10 Z"
      />
      <circle class="frill" r="23" pathLength="14"/>
      <circle class="medal" r="20"/>
      <path
        class="sign"
        d={if is_won { "M -9 1 L -3 8 L 9 -7" } else { "M -7 -7 L 7 7 M 7 -7 L -7 7" }}
      />
    </svg>
    <p><strong>{title}</strong> <span>children()</span></p>
  </li>
}

view SpeciesFigure(title: Str, species: Species, mistakes: GeneSet = no_genes) {
  <figure>
    <figcaption>{title} <small>", with each gene's dominant form"</small></figcaption>
    <Chromosome map={species.map}/>
    <div class="labels">
      for place, gene in species.map.order key gene {
        if place > 0 {
          <small class="gap">"{species.map.gaps[place - 1]} units"</small>
        }
        <div class="label">
          <Chip gene={gene} is_silly={species.dominant.has(gene)}/>
          if mistakes.has(gene) {
            <small class="danger"><Icon name={icons.x}/>"recessive"</small>
          }
        </div>
      }
    </div>
  </figure>
}
