// The adviser's view of the next cross, and the button that makes it.
import icons { Icon }
import ../advice/hints
import ../game
import ../words { name_of }
import ./professor { Professor }
import ./taps

fn start_parade(click: PointerEvent) {
  if taps.is_stray(click) { return }
  game.cross()
  Window.scroll_into_view("stage")
}

pub view Matchmaker() {
  live has_broods = game.broods_left > 0
  live next_step = hints.next_step(game.notebook, game.broods_left)
  live hint = match game.parents {
    _ if not @has_broods => hints.out_of_broods
    [mother, father] => hints.forecast(game.notebook, game.known, mother, father)
    else => @next_step
  }

  <Professor class="hint" role="status">
    <strong>{@hint.headline}</strong>
    <span>{@hint.detail}</span>
  </Professor>
  <button
    class="primary"
    disabled={game.parents.size < 2 or not @has_broods}
    on.click={start_parade(event)}
  >
    <Icon name={icons.heart}/>
    match game.parents {
      _ if not @has_broods => "No broods left"
      [mother, father] => "Cross {name_of(mother)} × {name_of(father)}"
      [first] => "Pick a mate for {name_of(first)}"
      else => "Pick two parents"
    }
  </button>
}
