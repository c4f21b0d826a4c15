// Choosing the next study.
import widgets/dialog
import ../game
import ../rules/level { Level }
import ../rules/study { StudyNumber }

pub view NewStudy(on.close) {
  var level = game.level
  var number: StudyNumber? = game.random_number()

  fn begin() {
    game.begin(@level, @number else return)
    on.close()
  }

  <dialog.Dialog aria-label="Choose a study" on.close={on.close()}>
    <form on.submit={begin()}>
      <h2>"Choose a study"</h2>
      for level in Level.all {
        <label class="level">
          <input
            type="radio"
            name="level"
            aria-label={level.title}
            aria-description={level.blurb}
            checked={@level == level}
            on.change={@level = level}
          />
          <span>
            <strong>{level.title}</strong> " · {level.broods} broods" <small>{level.blurb}</small>
          </span>
        </label>
      }
      <label>
        "Study number"
        <input inputmode="numeric" aria-label="Study number" value={edit @number}/>
        <small>
          "From 1 to 9999. A friend who picks the same study and number gets the same puzzle."
        </small>
      </label>
      if not game.is_over and not game.notebook.crosses.is_empty() {
        <p class="alert warning">"The study that you're working on will be lost."</p>
      }
      <footer>
        <button type="button" on.click={on.close()}>"Cancel"</button>
        <button class="primary" disabled={@number is none}>"Begin"</button>
      </footer>
    </form>
  </dialog.Dialog>
}
