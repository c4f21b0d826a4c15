// A map, drawn to scale. A line leads from each gene to the middle of its quarter of the bottom
// edge, where the caller puts its label.
import ../rules/gene_map { GeneMap }
import ../rules/linkage { Linkage }
import ../words { gene_names }

const width = 480.0

// The arcs spring from this far up, above the middle of each gene's quarter, and only their feet
// bend to the genes. So no gap, however narrow, can crowd their labels.
const arc_base = -40.0

// These are for genes that are one, two and three places apart. Each clears the labels below it.
const arc_heights = [18.0, 54.0, 84.0]

// Maps of up to this many units share one scale, so that they can be compared by eye.
const usual_length = 60

fn x_of(map: GeneMap, place: Int) -> F64 {
  length = map.gaps.sum()
  unit = 390.0 / F64(max(length, usual_length))
  width / 2.0 + (F64(map.gaps[..place].sum()) - F64(length) / 2.0) * unit
}

fn middle_of_quarter(place: Int) -> F64 { (F64(place) + 0.5) * width / 4.0 }

fn spell_out(map: GeneMap) -> Text {
  steps = [0, 1, 2].map(i => "{map.gaps[i]} units to {map.order[i + 1].name}")
  "{map.order[0].title}, {steps.join(", ")}"
}

pub view Chromosome(map: GeneMap, linkages: [Linkage] = []) {
  live headroom = if linkages.any(it => it.counted > 0) { 138 } else { 18 }

  <svg
    class="chromosome"
    viewBox="0 {-@headroom} {width} {@headroom + 42}"
    role="group"
    aria-label={spell_out(map)}
  >
    for linkage in linkages { <Arc map={map} linkage={linkage}/> }
    <rect class="strand" x="16" y="-13" width={width - 32.0} height="26" rx="13"/>
    <path class="banding" d="M 30 0 H {width - 30.0}"/>
    for place, gene in map.order key gene {
      (x, label_x) = (x_of(map, place), middle_of_quarter(place))
      <g class="gene-{gene.name}">
        <path class="leader" d="M {x} 15 C {x} 34 {label_x} 22 {label_x} 42"/>
        <rect class="locus" x={x - 6.0} y="-16" width="12" height="32" rx="4"/>
      </g>
    }
  </svg>
}

view Arc(map: GeneMap, linkage: Linkage) {
  percent = linkage.percent() else return
  [from, to] = [0, 1, 2, 3].filter(place => linkage.pair.has(map.order[place])) else return
  (start, end) = (x_of(map, from), x_of(map, to))
  (left, right) = (middle_of_quarter(from), middle_of_quarter(to))
  height = arc_heights[to - from - 1]
  rise = "M {start} -16 C {start} -34 {left} -22 {left} {arc_base}"
  fall = "C {right} -22 {end} -34 {end} -16"

  <g
    class="arc"
    role="img"
    aria-label="{gene_names(linkage.pair)} parted in {linkage.parted} of {linkage.counted}"
  >
    <path d="{rise} A {(right - left) / 2.0} {height} 0 0 1 {right} {arc_base} {fall}"/>
    <g transform="translate({(left + right) / 2.0} {arc_base - height})">
      <rect x="-22" y="-9" width="44" height="18" rx="9"/>
      <text y="4.5">"{percent}%"</text>
    </g>
  </g>
}
