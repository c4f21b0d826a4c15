// A genetics puzzle: cross creatures with silly walks, count their offspring, and map their genes.
import widgets/toasts
import ./game
import ./views/map_editor { MapEditor }
import ./views/tally_sheet { TallySheet }
import ./views/pens { Pens }
import ./views/stage { Stage }

view Page() {
  <main class="light">
    <header>
      <hgroup>
        <h1>"Genes for a " <em>"Silly"</em> " Walk"</h1>
        <p>"Four hidden genes. Which forms dominate, and in what order do they lie?"</p>
      </hgroup>
      <Eggs/>
    </header>
    <Stage/>
    <Pens key={game.notebook.crosses.size}/>
    <div class="desk">
      <TallySheet key={game.notebook.crosses.size}/>
      <MapEditor/>
    </div>
    <toasts.ToastList/>
  </main>
}

view Eggs() {
  live left = game.study.broods_left()

  <p class="eggs">
    for i in 0..game.study.level.broods { <span class="egg" class.spent={i >= @left}></span> }
    <strong>"{@left.with_noun("brood", "broods")} left"</strong>
  </p>
}
