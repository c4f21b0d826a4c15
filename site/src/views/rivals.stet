// The adviser's ratings of the orders that the student has put forward. The others are only rated
// together, so that the adviser never gives away a map that the student hasn't thought of.
import icons { Icon }
import ../advice/ratings { rough_caution }
import ../game
import ../rules/adviser { Rating, rate }
import ../rules/gene_map { is_same_order }
import ../words { chance_text }
import ./professor { Professor }

pub view Rivals() {
  live seen = game.notebook.seen_count()

  <Professor class="remark">
    <span class="offer">
      "Show me rival maps, and I'll say how likely each order is. I don't know the answer either."
      if @seen == 0 {
        " I go only by the offspring that you sort."
      } else {
        " I go only by the {@seen} offspring that you've sorted."
      }
    </span>
  </Professor>
  <RateButton/>
  <div class="ratings" aria-live="polite">
    if not game.draft.rivals.is_empty() { <Ratings/> }
  </div>
}

view RateButton() {
  live is_rated = game.draft.has_rival(game.draft.map.order)

  <button aria-disabled={@is_rated} on.click={game.put_forward()}>
    <Icon name={icons.scale}/>
    if @is_rated { "This order is rated" } else { "Rate this order" }
  </button>
}

view Ratings() {
  live ratings = rate(game.notebook)
  live others = @ratings.filter(rating => not game.draft.has_rival(rating.order))

  if rough_caution(game.notebook, game.known) is some(caution) {
    <p class="alert warning">{caution}</p>
  }
  <ol aria-label="Rival maps">
    for rating in @ratings key rating.order {
      if game.draft.has_rival(rating.order) { <Rival rating={rating}/> }
    }
    if not @others.is_empty() {
      <li>
        <span class="muted">{@others.size.with_noun("other order", "other orders")}</span>
        <Chance chance={@others.sum(rating => rating.chance)}/>
      </li>
    }
  </ol>
}

view Rival(rating: Rating) {
  live is_drawn = is_same_order(rating.order, game.draft.map.order)
  live order =
    game.draft.rivals.first_where(it => is_same_order(it, rating.order)) else rating.order

  <li class.drawn={@is_drawn}>
    <button
      class="plain order"
      aria-label="Draw {@order.map(gene => "{gene.name}").join(", ")}"
      on.click={if not @is_drawn { game.set_order(@order) }}
    >
      for gene in @order { <span class="gene-{gene.name}">"{gene.name} "</span> }
    </button>
    <Chance chance={rating.chance}/>
  </li>
}

view Chance(chance: F64) {
  <span class="gauge"><span style.width="{chance * 100.0}%"></span></span>
  <strong>{chance_text(chance)}</strong>
}
