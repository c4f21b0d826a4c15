// How to tell the moves apart, and how to map a chromosome.
import widgets/dialog
import ../rules/genes { Gene, no_genes }
import ../rules/verdict { gap_tolerance }
import ./chips { Chip }
import ./crossover { Crossover }
import ./walker { Portrait }

pub view FieldGuide(on.close) {
  <dialog.Dialog class="guide" aria-label="Field guide" on.close={on.close()}>
    <h2 tabindex="-1" autofocus>"A field guide to silly walks"</h2>
    <div class="specimens">
      <figure><Portrait gait={no_genes}/><figcaption>"no silly moves"</figcaption></figure>
      for gene in Gene.all {
        <figure>
          <Portrait gait={no_genes.toggled(gene)} look={Int(gene) + 1}/>
          <figcaption><Chip gene={gene} is_silly={true}/></figcaption>
        </figure>
      }
    </div>
    <p>
      "Each move has a gene, with a silly form and a plain one. Either may be the dominant one. All"
      " four genes lie on one chromosome, and a creature gets one copy of that from each parent. Any"
      " two creatures can breed, and the color of a coat means nothing."
    </p>
    <Method/>
    <p>
      <strong>"Spares. "</strong>
      "Press Send back under a creature that you've kept, and it leaves the paddock for its pen. That"
      " costs no brood, and Keep one at that pen brings it out again. The founders always stay."
    </p>
    <p>
      <strong>"Classes. "</strong>
      "The tally's Worksheet pairs each walk with its opposite, since the same crossovers make both."
      " Each class shows how many you observed, and how many your map expects. If they're far apart,"
      " try another order or other gaps. Of three genes, the double should be the rarest class."
    </p>
    <p>
      <strong>"Ranges. "</strong>
      "A count is only a sample. The bracket under each slider is the range of gaps that could well"
      " have given it, and more offspring make it narrower. A gap inside it fits. About one time in"
      " twenty, chance leaves the true gap outside."
    </p>
    <footer><button class="primary" on.click={on.close()}>"Back to the lawn"</button></footer>
  </dialog.Dialog>
}

pub view Method() {
  <ol>
    <li>
      <strong>"Breed a hybrid. "</strong>
      "A founder's two copies match. Cross two that differ, and the young carry both forms, but show"
      " only the dominant one. The hidden one is recessive."
    </li>
    <li>
      <strong>"Make a test cross. "</strong>
      "Cross the hybrid with a recessive mate, which hides nothing. Each offspring's walk then spells"
      " out the chromosome that the hybrid gave it."
    </li>
    <li>
      <strong>"Count the crossovers. "</strong>
      "Now and then the hybrid's two copies swap ends, and the further apart two genes lie, the more"
      " often that parts them. Of any three genes, the middle one is swapped alone least often."
      <div class="crossovers">
        <Example sides={[0, 0, 0]} caption="No crossover: common"/>
        <Example sides={[0, 0, 1]} caption="One: uncommon"/>
        <Example sides={[0, 1, 0]} caption="Two: rarest"/>
      </div>
    </li>
    <li>
      <strong>"Draw the map, "</strong>
      "from either end. Neighbors that part 12% of the time are 12 units apart. There's a rosette"
      " for dominance, one for order, and one for getting every gap within {gap_tolerance} units."
    </li>
  </ol>
}

view Example(sides: [Int], caption: Str) {
  <figure><Crossover sides={sides}/><figcaption>{caption}</figcaption></figure>
}
