// The offspring of each cross, counted by whichever genes the student chooses.
import fields
import extra/data_table
import widgets/tabs
import ../advice/readings { reading_of }
import ../game
import ../rules/genes { Gait, Gene, GeneSet, all_genes }
import ../rules/linkage { test_cross_for }
import ../rules/notebook { Cross }
import ../rules/tally { sheet_rows }
import ../words { name_of }
import ./chips { Chips }
import ./field_guide { Method }
import ./professor { Professor }
import ./worksheet { Worksheet }

table Sheet | title: Str {
  walks     | "Walks"
  worksheet | "Worksheet"
}

pub view TallySheet() {
  <section class="panel padded tally" aria-label="Tally">
    <h2>"The tally"</h2>
    if game.notebook.crosses.is_empty() {
      <p class="muted">
        "There are no offspring to count yet. This is how a geneticist would go about it."
      </p>
      <Method/>
    } else {
      <Tallies/>
    }
  </section>
}

// The choice of sheet lasts for a study, and the rest starts over with each brood.
view Tallies() {
  var sheet = Sheet.walks

  <Pools key={game.notebook.crosses.size} sheet={edit @sheet}/>
}

// It opens at the newest brood's cross.
view Pools(edit sheet: Sheet) {
  live pools = game.notebook.pooled()
  var shown = newest_pool() else 0

  if @pools.get(@shown) is some(cross) {
    <tabs.Tabs
      id="crosses"
      aria-label="Crosses"
      items={List.filled_by(@pools.size, i => Int(i))}
      selected={@shown}
      on.select={@shown = value}
    >
      view label(i) { "{name_of(@pools[i].mother)} × {name_of(@pools[i].father)}" }
    </tabs.Tabs>
    <tabs.Panel id="crosses" class="stack">
      <CrossTally key={@shown} cross={cross} sheet={edit @sheet}/>
    </tabs.Panel>
  }
}

fn newest_pool() -> Int? {
  newest = try game.notebook.crosses.last()
  game.notebook.pooled().find_where(pool => pool.is_between(newest.mother, newest.father))
}

view CrossTally(cross: Cross, edit sheet: Sheet) {
  var genes = all_genes

  <dl>
    for id in [cross.mother, cross.father] {
      <dt>{name_of(id)}</dt>
      <dd><Chips gait={game.notebook.stock[id].gait}/></dd>
    }
  </dl>
  <div class="lens" role="group" aria-label="Count by">
    "Count by"
    for gene in Gene.all {
      <label class="gene-{gene.name}">
        <input
          type="checkbox"
          aria-label="Count by {gene.name}"
          checked={@genes.has(gene)}
          disabled={@genes.list() == [gene]}
          on.change={@genes = @genes.toggled(gene)}
        />
        {gene.name}
      </label>
    }
  </div>
  <Professor class="remark reading">{reading_of(cross, game.known, @genes)}</Professor>
  <div class="segmented" role="group" aria-label="Show">
    for choice in Sheet.all {
      <button aria-pressed={@sheet == choice} on.click={@sheet = choice}>{choice.title}</button>
    }
  </div>
  match @sheet {
    :walks => <Counts cross={cross} genes={@genes}/>
    :worksheet => <Worksheet cross={cross} genes={@genes}/>
  }
}

pub data Row { gait: Gait, count: Int }
pub Row is fields.Fields

view Counts(cross: Cross, genes: GeneSet) {
  live rows = sheet_rows(cross.seen, genes).map(pen => Row { gait: pen.gait, count: pen.count })
  live largest = max(1, @rows.map(row => row.count).max() else 0)
  live trial = test_cross_for(game.known, cross.mother, cross.father, genes)
  live columns = [
    data_table.column("walk", "Walk", has_data: false),
    data_table.column("count", "Count"),
    data_table.column("share", "Share of {cross.seen.size}", has_data: false),
  ]
  live table = data_table.table(@rows, row => "{row.gait.bits}", @columns, default_sort: "-count")

  <data_table.Table class="counts" table={@table} label="Offspring" empty="None yet." cards={false}>
    view cell(row, field) {
      match field {
        "walk" => <Chips gait={row.gait} genes={genes}/>
        "count" => <strong>"{row.count}"</strong>
        else => {
          is_mixed = @trial is some(trial) and not trial.is_parental(row.gait, genes)
          <Share count={row.count} largest={@largest} total={cross.seen.size} is_mixed={is_mixed}/>
        }
      }
    }
  </data_table.Table>
}

view Share(count: Int, largest: Int, total: Int, is_mixed: Bool) {
  <div class="share" class.mixed={is_mixed}>
    if total > 0 {
      <span class="percent">"{(100.0 * F64(count) / F64(total)).to_fixed(1)}% "</span>
    }
    if is_mixed { <small>"crossover"</small> }
    <span class="bar" style.width="{100 * count / largest}%"></span>
  </div>
}
