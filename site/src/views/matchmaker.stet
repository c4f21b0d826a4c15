// The button that crosses the two parents.
import icons { Icon }
import ../game
import ../words { name_of }

pub view Matchmaker() {
  <button
    class="primary"
    disabled={game.parents.size < 2 or game.study.broods_left() == 0}
    on.click={game.cross()}
  >
    <Icon name={icons.heart}/>
    match game.parents {
      _ if game.study.broods_left() == 0 => "No broods left"
      [mother, father] => "Cross {name_of(mother)} × {name_of(father)}"
      [first] => "Pick a mate for {name_of(first)}"
      else => "Pick two parents"
    }
  </button>
}
