// The card with the question that's asked in front of a wall.
import ../expedition
import ../game/tips { reading_tip }
import ../game/unread { next_unread_after }
import ../pilot
import ../screens
import ../survey/outcrop { Outcrop }
import ./names { Name }

pub view Question(wall: Size, outcrop: Outcrop) {
  live answer = expedition.notebook.note_on(wall)?.older

  (first, second) = outcrop.choices()

  <section class="question" aria-label="Question" aria-live="polite">
    <h2>"Wall {wall + 1}: which came first?"</h2>
    <p>{reading_tip(first.feature, second.feature)}</p>
    <div class="row">
      for feature in [first.feature, second.feature] {
        <button
          class="choice"
          aria-pressed={@answer == feature}
          on.click={expedition.note(wall, feature)}
        >
          <Name feature={feature}/>
        </button>
      }
    </div>
    <div class="actions">
      <button on.click={pilot.toggle_labels()}>
        if pilot.hides_labels { "Show labels" } else { "Hide labels" }
      </button>
      if @answer is not none { <Onward wall={wall}/> }
    </div>
  </section>
}

view Onward(wall: Size) {
  if next_unread_after(expedition.canyon, expedition.notebook, wall) is some(next) {
    <button class="primary" on.click={pilot.fly_to(next)}>"Next wall"</button>
  } else {
    <button class="primary" on.click={screens.enter(:order)}>"Put them in order"</button>
  }
}
