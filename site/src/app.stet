// A genetics puzzle: cross creatures with silly walks, count their offspring, and map their genes.
import widgets/dialog
import widgets/toasts
import ./game
import ./views/results { Results }
import ./views/map_editor { MapEditor }
import ./views/tally_sheet { TallySheet }
import ./views/pens { Pens }
import ./views/stage { Stage }

view Page() {
  <main class="light" id="top">
    <header>
      <hgroup>
        <h1>"Genes for a " <em>"Silly"</em> " Walk"</h1>
        <p>"Four hidden genes. Which forms dominate, and in what order do they lie?"</p>
      </hgroup>
      <Eggs/>
    </header>
    if game.outcome is some(outcome) { <Results outcome={outcome}/> }
    <Stage/>
    <Pens key={game.notebook.crosses.size}/>
    <div class="desk">
      <TallySheet key={game.notebook.crosses.size}/>
      if not game.is_over { <MapEditor/> }
    </div>
    <dialog.ConfirmDialog/>
    <toasts.ToastList/>
  </main>
}

view Eggs() {
  live left = game.study.broods_left()

  <p class="eggs">
    for i in 0..game.study.level.broods { <span class="egg" class.spent={i >= @left}></span> }
    <strong>"{@left.with_noun("brood", "broods")} left"</strong>
  </p>
}
