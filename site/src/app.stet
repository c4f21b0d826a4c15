// A genetics puzzle: cross creatures with silly walks, count their offspring, and map their genes.
import icons { Icon }
import widgets/dialog
import widgets/toasts
import ./game
import ./views/new_study { NewStudy }
import ./views/results { Results }
import ./views/map_editor { MapEditor }
import ./views/tally_sheet { TallySheet }
import ./views/pens { Pens }
import ./views/stage { Stage }

view Page() {
  var is_choosing = false

  <main class="light" id="top">
    <header>
      <hgroup>
        <h1>"Genes for a " <em>"Silly"</em> " Walk"</h1>
        <p>"Four hidden genes. Which forms dominate, and in what order do they lie?"</p>
      </hgroup>
      <Eggs/>
      <div class="row">
        <button on.click={@is_choosing = true}><Icon name={icons.dna}/>"New study"</button>
      </div>
    </header>
    if game.outcome is some(outcome) {
      <Results outcome={outcome} on.again={@is_choosing = true}/>
    }
    <Stage/>
    <Pens key={game.notebook.crosses.size}/>
    <div class="desk">
      <TallySheet key={game.notebook.crosses.size}/>
      if not game.is_over { <MapEditor/> }
    </div>
    if @is_choosing { <NewStudy on.close={@is_choosing = false}/> }
    <dialog.ConfirmDialog/>
    <toasts.ToastList/>
  </main>
}

view Eggs() {
  live left = game.study.broods_left()

  <p class="eggs">
    for i in 0..game.study.level.broods { <span class="egg" class.spent={i >= @left}></span> }
    <span class="caption">
      <strong>"{@left.with_noun("brood", "broods")} left"</strong>
      <small class="muted">"{game.study.level.title}, no. {game.study.number}"</small>
    </span>
  </p>
}
