// The title, the broods that are left, and the buttons for the whole page.
import icons { Icon }
import ../game

pub view Masthead(edit is_still: Bool, on.help, on.new_study) {
  <header>
    <hgroup>
      <h1>"Genes for a " <em>"Silly"</em> " Walk"</h1>
      <p>"Four hidden genes. Which forms dominate, and in what order do they lie?"</p>
    </hgroup>
    <Eggs/>
    <div class="row">
      <button
        class="icon"
        aria-label="Hold still"
        data-tip="Hold still"
        aria-pressed={@is_still}
        on.click={@is_still = not @is_still}
      >
        <Icon name={if @is_still { icons.play } else { icons.pause }}/>
      </button>
      <button on.click={on.help()}>
        <Icon name={icons.book_open}/>"How to play"
      </button>
      <button on.click={on.new_study()}><Icon name={icons.dna}/>"New study"</button>
    </div>
  </header>
}

view Eggs() {
  live left = game.broods_left

  <p class="eggs">
    for i in 0..game.level.broods { <span class="egg" class.spent={i >= @left}></span> }
    <span class="caption">
      <strong>"{@left.with_noun("brood", "broods")} left"</strong>
      <small class="muted">"{game.level.title}, no. {game.number}"</small>
    </span>
  </p>
}
