// A test cross's classes, with the numbers observed and those that the student's map expects.
import fields
import extra/data_table
import ../advice/readings { why_no_worksheet }
import ../game
import ../rules/classes { Class, classes, to_tenths }
import ../rules/genes { Gait, Gene, GeneSet }
import ../rules/linkage { TestCross, test_cross_for }
import ../rules/notebook { Cross }
import ../words { gap_name, listed, name_of }
import ./chips { Chip }
import ./crossover { Crossover }

pub view Worksheet(cross: Cross, genes: GeneSet) {
  live trial = test_cross_for(game.known, cross.mother, cross.father, genes)

  if @trial is some(trial) and genes.count() >= 2 {
    order = genes.in_order(game.map.order)
    <div class="hybrid">
      <p>"{name_of(trial.hybrid)}'s two chromosomes, in your map's order"</p>
      <Walks gaits={trial.chromosomes()} order={order}/>
    </div>
    <Classes trial={trial} seen={cross.seen} genes={genes}/>
  } else {
    <p class="no-worksheet muted">{why_no_worksheet(cross, game.known, genes)}</p>
  }
}

view Walks(gaits: [Gait], order: [Gene]) {
  <div class="walks">
    for i, gait in gaits key i {
      <div class="walk">
        for gene in order { <Chip gene={gene} is_silly={gait.has(gene)}/> " " }
      </div>
    }
  </div>
}

// The row after the last class has the totals.
pub data Row { place: Int, observed: Int, expected_millionths: Int }
pub Row is fields.Fields

fn rows_of(found: [Class]) -> List<Row> {
  var rows = List<Row>()
  for place, Class { observed, expected_millionths, .. } in found {
    rows.push(Row { place, observed, expected_millionths })
  }

  rows.push(Row {
    place: found.size,
    observed: found.sum(class => class.observed),
    expected_millionths: found.sum(class => class.expected_millionths),
  })

  rows
}

view Classes(trial: TestCross, seen: [Gait], genes: GeneSet) {
  live found = classes(trial, seen, genes, game.map)
  live columns = [
    data_table.column("class", "Crossovers and walks", has_data: false),
    data_table.column("observed", "Observed", sortable: false),
    data_table.column("expected_millionths", "Expected", sortable: false),
  ]
  live table = data_table.table(rows_of(@found), row => "{row.place}", @columns)

  <data_table.Table class="classes" table={@table} label="Classes" cards={false}>
    view cell(row, field) {
      match field {
        "observed" => <strong class="observed">"{row.observed}"</strong>
        "expected_millionths" => {
          tenths = to_tenths(row.expected_millionths)
          <span class="expected">"{tenths / 10}.{tenths % 10}"</span>
        }
        else => if @found.get(row.place) is some(class) {
          <ClassLabel class={class} trial={trial} genes={genes}/>
        } else {
          <strong>"Total"</strong>
        }
      }
    }
  </data_table.Table>
}

table multiple(crossovers: Int) -> Str {
  0    => "none"
  1    => "single"
  2    => "double"
  else => "triple"
}

view ClassLabel(class: Class, trial: TestCross, genes: GeneSet) {
  live order = genes.in_order(game.map.order)

  <div class="class">
    <p class="needs">
      <strong>"{multiple(class.crossovers.size)} "</strong>
      <span>{listed(class.crossovers.map(place => gap_name(@order, place)))}</span>
    </p>
    <Crossover sides={@order.map(gene => if class.swapped.has(gene) { 1 } else { 0 })}/>
    <Walks gaits={class.walks(trial, genes)} order={@order}/>
  </div>
}
