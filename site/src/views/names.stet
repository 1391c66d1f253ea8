// How features and notes are written, wherever they appear.
import ../game/notebook { Note }
import ../paint/color { hex }
import ../rock/features { Feature }

pub view Name(feature: Feature) {
  color = hex(feature.color)

  <span class="name">
    <span
      class="swatch is-{feature.kind.name}"
      style.color="rgb({color.red} {color.green} {color.blue})"
    ></span>
    {feature.title}
  </span>
}

pub view NoteText(note: Note) {
  <span class="note">
    <Name feature={note.older}/><em>" before "</em><Name feature={note.younger}/>
  </span>
}
