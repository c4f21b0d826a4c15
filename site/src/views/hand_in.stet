// The button that ends a study.
import icons { Icon }
import widgets/dialog
import widgets/toasts
import ../game
import ../words { gene_names }

live obstacle: Text? = if game.draft.answer() is none {
  "To hand in, first name the dominant form of {gene_names(game.draft.named.opposite())}."
} else if game.is_parading {
  "To hand in, first finish sorting the brood."
} else {
  none
}

action hand_in() {
  skip if running

  entry = game.entry else return
  left = game.broods_left
  reminder = if left > 0 { " You still have {left.with_noun("brood", "broods")}." } else { "" }
  detail = "You'll see the truth, and this study will be over.{reminder}"
  if await dialog.confirm(
    "Hand in your answer?",
    detail: detail,
    accept: "Hand it in",
    decline: "Not yet",
  ) {
    game.hand_in(entry)
    if not game.is_over {
      toasts.show("Nothing was handed in, because your study has changed in another tab.")
      return
    }

    Window.focus("results")
    Window.scroll_to("top")
  }
}

pub view HandIn() {
  <footer>
    <small class="obstacle muted">{@obstacle else "You get one try."}</small>
    <button class="primary" disabled={@obstacle is not none} on.click={hand_in()}>
      <Icon name={icons.award}/>"Hand in"
    </button>
  </footer>
}
