// Going from one canyon to another.
import icons { Icon }
import widgets/dialog
import ../expedition
import ../invent/invent { CanyonNumber, last_canyon }
import ../pilot
import ../rig
import ../saving
import ../screens

// No screen is drawn while this is false, so each one starts afresh in a new canyon.
pub var has_arrived = false

action travel_to(number: CanyonNumber) {
  restart if running

  @has_arrived = false
  await next_draw()
  await expedition.open(number)
  pilot.take_off()
  rig.pack_up()
  screens.select(:walls)
  @has_arrived = true
}

task resume { travel_to(saving.journal.latest) }

action start_over() {
  skip if running

  question = "Start canyon {expedition.number} over?"
  if await dialog.confirm(
    question,
    detail: "Its notes and holes will be erased.",
    accept: "Erase them",
    is_destructive: true,
  ) {
    rig.pack_up()
    expedition.forget()
    travel_to(expedition.number)
  }
}

pub view NextCanyon() {
  if CanyonNumber.of(expedition.number + 1) is some(next) {
    <button class="primary" on.click={travel_to(next)}>"On to canyon {next}"</button>
  }
}

pub view CanyonPicker() {
  var is_open = false

  <button
    class="ghost end"
    disabled={not @has_arrived}
    on.click={
      pilot.release_all()
      @is_open = true
    }
  >
    <Icon name={icons.map}/>"Canyon {expedition.number}"
  </button>
  if @is_open {
    <CanyonForm on.close={@is_open = false} on.start_over={start_over()}/>
  }
  <dialog.ConfirmDialog/>
}

view CanyonForm(on.close, on.start_over) {
  var wanted: CanyonNumber? = expedition.number

  <dialog.Dialog aria-label="Choose a canyon" on.close={on.close()}>
    <form
      on.submit={
        travel_to(@wanted else return)
        on.close()
      }
    >
      <h2>"Choose a canyon"</h2>
      <label>
        "Canyon number"
        <input inputmode="numeric" value={edit @wanted}/>
      </label>
      <p class="muted">
        "There are {last_canyon}, and the first two are the gentlest. A number gives everyone the "
        "same canyon, and your notes on each are kept."
      </p>
      <footer>
        <button
          type="button"
          class="ghost"
          on.click={
            on.start_over()
            on.close()
          }
        >
          "Start this one over"
        </button>
        <button type="button" on.click={on.close()}>"Cancel"</button>
        <button class="primary" disabled={@wanted is none}>"Go"</button>
      </footer>
    </form>
  </dialog.Dialog>
}
