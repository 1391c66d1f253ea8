// The notebook's page for putting events in order. As in a cliff, the youngest is on top.
import extra/sortable
import ../expedition
import ../game/comparison { compare }
import ../game/notebook { Notebook }
import ../rig
import ../rock/features { Feature }
import ../screens
import ./names { Name }

pub view Ordering() {
  live youngest_first = expedition.notebook.order.reversed()
  live last = @youngest_first.size - 1
  live lists = [@youngest_first]
  live board = sortable.board(
    @lists,
    feature => feature,
    feature => feature.title,
    on.move: expedition.move(@last - value.from.index, @last - value.to.index),
  )

  <aside class="notebook light" aria-label="Notebook">
    <h2>"Your order of events"</h2>
    if @youngest_first.is_empty() {
      <p>
        "There's nothing to put in order yet. Events appear here as you read them from the walls."
      </p>
    } else {
      <p>
        "Drag the events until every photograph agrees. As in a cliff, what came first goes lower."
      </p>
      if rig.missing_events == 0 and rig.finished_holes > 0 {
        <Evidence order={order_as_shown(@youngest_first, @board.planned)}/>
      }
      <div class="timeline">
        <small>"Youngest"</small>
        <sortable.Column board={@board} index={0} label="Events, youngest first">
          view row(feature) { <Name feature={feature}/> }
        </sortable.Column>
        <small>"Oldest"</small>
      </div>
      <p class="progress" role="status">
        {progress(expedition.notebook, expedition.canyon.outcrops.size)}
      </p>
      <button
        class.primary={expedition.notebook.clashes().is_empty()}
        on.click={screens.enter(:drill)}
      >
        "Choose where to drill"
      </button>
    }
  </aside>
}

// Oldest first, with any event that she's holding where it would land.
fn order_as_shown(
  take youngest_first: List<Feature>,
  held: sortable.Move<Feature>?,
) -> List<Feature> {
  if held is some(move) { move.apply(edit youngest_first, feature => feature) }
  youngest_first.reversed()
}

// It's above the list, where it stays in view as she drags.
view Evidence(order: [Feature]) {
  <div class="evidence" role="status">
    for index, hole in expedition.drilling.holes[..rig.finished_holes] key index {
      comparison = compare(expedition.canyon, order, hole) else continue
      <p>
        "Your order matches " <strong>"{comparison.matching()}"</strong>
        " of core {index + 1}'s {comparison.meters.size} m."
      </p>
    }
    <p class="caveat">"A wrong order can match every meter."</p>
  </div>
}

fn progress(notebook: Notebook, wall_count: Int) -> Text {
  clashes = notebook.clashes()
  unread = wall_count - notebook.notes.size
  if clashes.first() is some(note) {
    return "This order goes against {clashes.size} of your notes. "
      + "One puts the {note.older.title} below the {note.younger.title}."
  }

  if unread > 0 {
    return "This fits your notes so far, with {unread.with_noun("wall", "walls")} still to read."
  }

  "This fits all of your notes."
}
