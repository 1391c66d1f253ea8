// The notebook's page of walls.
import ../expedition
import ../pilot

pub view WallNotes() {
  <aside class="notebook light" aria-label="Notebook">
    <h2>"Field notes"</h2>
    <ol class="walls">
      for wall in 0..expedition.canyon.outcrops.size {
        <li>
          <button class="plain" on.click={pilot.fly_to(wall)}>
            <span class="pin">"{wall + 1}"</span>
            " "
            <span class="muted">"Not read yet"</span>
          </button>
        </li>
      }
    </ol>
    <p class="hint wide-only">
      "Pick a wall and the autopilot takes you there, or fly yourself with the arrow keys. "
      <kbd>"A"</kbd> " " <kbd>"D"</kbd> " slide, " <kbd>"Q"</kbd> " " <kbd>"E"</kbd>
      " sink and rise. Drag to look around, and point at any rock for its name."
    </p>
  </aside>
}
