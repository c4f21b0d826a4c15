// Traces a gamete along two chromosomes. `sides` says which one each gene comes from.

const step = 55

pub view Crossover(sides: [Int]) {
  live y = sides.map(side => 14 + side * 28)
  live right = sides.size * step - 7

  <svg class="crossover" viewBox="0 0 {@right + 12} 56" aria-hidden="true">
    <g class="route">
      <path d="M 12 {@y[0]} H 30 M {@right - 18} {@y[@y.size - 1]} H {@right}"/>
      for i in 1..sides.size {
        x = 30 + i * step
        <path d="M {x - step} {@y[i - 1]} h 15 L {x - 15} {@y[i]} H {x}"/>
      }
    </g>
    <path class="strands" d="M 12 14 H {@right} M 12 42 H {@right}"/>
    for i in 0..sides.size {
      <circle class="filled" cx={30 + i * step} cy="14" r="6"/>
      <circle cx={30 + i * step} cy="42" r="6"/>
    }
  </svg>
}
