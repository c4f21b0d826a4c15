// A genetics puzzle: cross creatures with silly walks, count their offspring, and map their genes.
import icons { Icon }
import widgets/dialog
import widgets/toasts
import widgets/tooltips
import ./game
import ./views/field_guide { FieldGuide }
import ./views/new_study { NewStudy }
import ./views/results { Results }
import ./views/map_editor { MapEditor }
import ./views/tally_sheet { TallySheet }
import ./views/pens { Pens }
import ./views/stage { Stage }

view Page() {
  var is_choosing = false
  var is_reading_guide = false
  var is_still = false

  <main class="light" id="top" class.still={@is_still}>
    <header>
      <hgroup>
        <h1>"Genes for a " <em>"Silly"</em> " Walk"</h1>
        <p>"Four hidden genes. Which forms dominate, and in what order do they lie?"</p>
      </hgroup>
      <Eggs/>
      <div class="row">
        <button
          class="icon"
          aria-label="Hold still"
          data-tip="Hold still"
          aria-pressed={@is_still}
          on.click={@is_still = not @is_still}
        >
          <Icon name={if @is_still { icons.play } else { icons.pause }}/>
        </button>
        <button on.click={@is_reading_guide = true}>
          <Icon name={icons.book_open}/>"How to play"
        </button>
        <button on.click={@is_choosing = true}><Icon name={icons.dna}/>"New study"</button>
      </div>
    </header>
    if game.outcome is some(outcome) {
      <Results outcome={outcome} on.again={@is_choosing = true}/>
    }
    <Stage/>
    <Pens key={game.notebook.crosses.size}/>
    <div class="desk">
      <TallySheet key={game.notebook.crosses.size}/>
      if not game.is_over { <MapEditor/> }
    </div>
    if @is_choosing { <NewStudy on.close={@is_choosing = false}/> }
    if @is_reading_guide { <FieldGuide on.close={@is_reading_guide = false}/> }
    <tooltips.Tooltips/>
    <dialog.ConfirmDialog/>
    <toasts.ToastList/>
  </main>
}

view Eggs() {
  live left = game.study.broods_left()

  <p class="eggs">
    for i in 0..game.study.level.broods { <span class="egg" class.spent={i >= @left}></span> }
    <span class="caption">
      <strong>"{@left.with_noun("brood", "broods")} left"</strong>
      <small class="muted">"{game.study.level.title}, no. {game.study.number}"</small>
    </span>
  </p>
}
