// A genetics puzzle: cross creatures with silly walks, count their offspring, and map their genes.
import widgets/dialog
import widgets/toasts
import widgets/tooltips
import ./game
import ./rules/study { Study }
import ./views/field_guide { FieldGuide }
import ./views/map_editor { MapEditor }
import ./views/masthead { Masthead }
import ./views/new_study { NewStudy }
import ./views/parade { Parade }
import ./views/pens { Pens }
import ./views/results { Results }
import ./views/sorter { Sorter }
import ./views/stage { Stage }
import ./views/tally_sheet { TallySheet }
import ./views/taps

// No button, wherever it is, lets a stray second tap spend a brood or send anyone back.
claim before game.cross() { taps.is_stray returned false }
claim before game.send_back(_) { taps.is_stray returned false }

view Page() {
  // Only the gate sees an offspring before it's sorted, so nothing that the adviser says can depend
  // on one. game.march sorts them.
  claim never uses Study.queue except [Parade, Sorter, game.march]
  claim never uses Study.has_newcomer except [Parade, Sorter, game.march]

  var is_choosing = false
  var is_reading_guide = false
  var is_still = false

  <main class="light" id="top" class.still={@is_still}>
    <Masthead
      is_still={edit @is_still}
      on.help={@is_reading_guide = true}
      on.new_study={@is_choosing = true}
    />
    if game.outcome is some(outcome) {
      <Results outcome={outcome} on.again={@is_choosing = true}/>
    }
    <Stage/>
    <Pens key={game.notebook.crosses.size}/>
    <div class="desk">
      <TallySheet/>
      if not game.is_over { <MapEditor/> }
    </div>
    if @is_choosing { <NewStudy on.close={@is_choosing = false}/> }
    if @is_reading_guide { <FieldGuide on.close={@is_reading_guide = false}/> }
    <tooltips.Tooltips/>
    <dialog.ConfirmDialog/>
    <toasts.ToastList/>
  </main>
}
