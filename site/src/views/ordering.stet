// The notebook's page for putting events in order. As in a cliff, the youngest is on top.
import extra/sortable { Sortable }
import ../expedition
import ../game/notebook { Notebook }
import ../screens
import ./names { Name }

pub view Ordering() {
  live youngest_first = expedition.notebook.order.reversed()
  live last = @youngest_first.size - 1

  <aside class="notebook light" aria-label="Notebook">
    <h2>"Your order of events"</h2>
    if @youngest_first.is_empty() {
      <p>
        "There's nothing to put in order yet. Events appear here as you read them from the walls."
      </p>
    } else {
      <p>
        "Drag the events until every photograph agrees. As in a cliff, what came first goes lower."
      </p>
      <div class="timeline">
        <small>"Youngest"</small>
        <Sortable
          items={@youngest_first}
          id={feature => feature}
          name={feature => feature.title}
          label="Events, youngest first"
          on.move={expedition.move(@last - value.from.index, @last - value.to.index)}
        >
          view row(feature) { <Name feature={feature}/> }
        </Sortable>
        <small>"Oldest"</small>
      </div>
      <p class="progress" role="status">
        {progress(expedition.notebook, expedition.canyon.outcrops.size)}
      </p>
      <button
        class.primary={expedition.notebook.clashes().is_empty()}
        on.click={screens.enter(:drill)}
      >
        "Choose where to drill"
      </button>
    }
  </aside>
}

fn progress(notebook: Notebook, wall_count: Int) -> Text {
  clashes = notebook.clashes()
  unread = wall_count - notebook.notes.size
  if clashes.first() is some(note) {
    return "This order goes against {clashes.size} of your notes. "
      + "One puts the {note.older.title} below the {note.younger.title}."
  }

  if unread > 0 {
    return "This fits your notes so far, with {unread.with_noun("wall", "walls")} still to read."
  }

  "This fits all of your notes."
}
