// The news that part of the save couldn't be read. It takes a row of its own, so that it hides
// neither a wall nor a question.
import icons { Icon }
import ../saving

pub view LostWork() {
  <div role="alert">
    if saving.journal.has_lost_work {
      <div class="alert warning">
        <Icon name={icons.triangle_alert}/>
        <p>"Some of your saved work couldn't be read."</p>
        <button class="small" on.click={saving.dismiss_lost_work()}>"Dismiss"</button>
      </div>
    }
  </div>
}
