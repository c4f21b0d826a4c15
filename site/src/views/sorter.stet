// The controls with which the student names each new walk in a parade.
import icons { Icon }
import widgets/shortcuts
import ../game
import ../rules/genes { Gene, no_genes }

const commands = Gene.all.map(gene => {
  shortcuts.Command { id: gene, label: gene.silly, keys: "{Int(gene) + 1}" }
})

table second_look(gene: Gene) -> Str {
  :hop     => "Watch its shadow. Does it leave the ground?"
  :shuffle => "Watch its legs. Are those tiny dusty steps, or great high kicks?"
  :swivel  => "Watch its waist. Does it spin round to look behind?"
  :bow     => "Watch its hat. Does its head dip down low?"
}

pub view Sorter() {
  var guess = no_genes
  var mistake: Gene? = none
  var listener = shortcuts.Listener()

  fn toggle(gene: Gene) {
    @guess = @guess.toggled(gene)
    @mistake = none
  }

  fn open_pen() {
    if not game.has_newcomer() { return }
    @mistake = game.queue()[0].differences(@guess).list().first()
    if game.sort_as(@guess) { @guess = no_genes }
  }

  fn hurry() {
    game.hurry()
    if game.is_parading { Window.focus("open-pen") }
  }

  <form
    on.submit={open_pen()}
    on.keydown={if @listener.press(event, commands) is some(gene) { toggle(gene) }}
  >
    <p role="status">
      if not game.has_newcomer() {
        "These have a pen already, and know the way. The parade will stop at the next new walk."
      } else if @mistake is some(gene) {
        <strong class="danger">"Not quite. "</strong> {second_look(gene)}
      } else {
        <strong>"How does the one in the spotlight walk? "</strong>
        "Tick each move that it makes, if any, and open a pen for it."
      }
    </p>
    <div class="moves">
      for command in commands key command.id {
        <label class="gene-{command.id.name}">
          <input
            type="checkbox"
            aria-label={command.label}
            checked={@guess.has(command.id)}
            on.change={toggle(command.id)}
          />
          {command.label}
          <span class="wide-only"><shortcuts.KeyCaps keys={command.keys}/></span>
        </label>
      }
    </div>
    // It's never really disabled, so that it keeps the focus from one newcomer to the next.
    <button class="primary" id="open-pen" autofocus aria-disabled={not game.has_newcomer()}>
      "Open a pen"
    </button>
    <div class="skips">
      <button type="button" class="small" aria-disabled={game.has_newcomer()} on.click={hurry()}>
        <Icon name={icons.fast_forward}/>"Hurry"
      </button>
      <button type="button" class="small" on.click={game.sort_rest()}>
        <Icon name={icons.skip_forward}/>"Sort the rest for me"
      </button>
    </div>
  </form>
}
