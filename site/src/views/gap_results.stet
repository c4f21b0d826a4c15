// Each gap of a map whose order is right: as drawn, as counted and as it truly is.
import fields
import icons { Icon }
import extra/data_table
import ../game
import ../rules/gene_map { GeneMap }
import ../rules/spacing { gap_results }
import ../words { gap_name }

pub data Row { gap: Text, drawn: Int, counted: Int?, truth: Int, reason: Text? }
pub Row is fields.Fields

pub view GapResults(drawn: GeneMap, truth: GeneMap) {
  live gaps = gap_results(drawn, truth, game.notebook, game.known)
  live rows = List.filled_by(@gaps.size, place => {
    gap = @gaps[place]
    Row {
      gap: gap_name(drawn.order, place),
      drawn: gap.check.drawn,
      counted: gap.check.linkage.percent(),
      truth: gap.truth,
      reason: gap.reason.map(it => "{it.words}"),
    }
  })

  live columns = [
    data_table.column("gap", "Gap", sortable: false),
    data_table.column("drawn", "Drawn", sortable: false),
    data_table.column("counted", "Counted", sortable: false),
    data_table.column("truth", "True", sortable: false),
  ]
  live table = data_table.table(@rows, row => row.gap, @columns)

  if not @rows.is_empty() {
    <data_table.Table class="gap-results" table={@table} label="Gaps, in map units" cards={false}>
      view cell(row, field) {
        match field {
          "gap" => {
            "{row.gap} "
            if row.reason is some(reason) {
              <strong class="reason danger"><Icon name={icons.x}/>{reason}</strong>
            }
          }
          "counted" if row.counted is none => <span class="muted">"no count"</span>
          else => "{@table.cell_text(row, field)}"
        }
      }
    </data_table.Table>
  }
}
