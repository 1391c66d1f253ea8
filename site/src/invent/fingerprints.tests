// A saved game holds only its canyon's number, so a canyon that changed would cost players their
// notes and holes. fingerprints.txt has a checksum of each canyon, ten to a line. If one no longer
// matches, mend the code, unless those saves are meant to be lost.
import crc { crc32 }
import ../rock/bore { Bore }
import ../rock/core { drill }
import ../space { Point }
import ../survey/canyon { Canyon }
import ../survey/crown { trail_of }
import ./invent { CanyonNumber, last_canyon }

const recorded: [u8] = embed "fingerprints.txt"

expect recorded.words().list().size == last_canyon

pub fn recorded_fingerprint(number: CanyonNumber) -> Text {
  recorded.words().list()[number - 1].utf8_lossy()
}

// It covers what a save relies on: the order of events, each wall's question, and cores from around
// the crown. It covers each wall's place and viewpoint too, which a note's photograph shows.
pub fn fingerprint(canyon: Canyon) -> Text {
  var facts = canyon.history.map(event => "{event.feature.name}")
  for outcrop in canyon.outcrops {
    for place in [outcrop.wall.center, outcrop.wall.viewpoint] {
      facts.push("{place.x.to_fixed(1)} {place.y.to_fixed(1)} {place.z.to_fixed(1)}")
    }

    facts.push("{outcrop.older.feature.name} {outcrop.younger.feature.name}")
  }

  crown = trail_of(canyon.history)?.end else panic("every canyon has a pipe")
  for east in [-400.0, -45.0, 0.0, 60.0] {
    for north in [-60.0, 0.0, 45.0, 400.0] {
      // The checksums were recorded before the rig had a least depth.
      bore = Bore.past_the_river(canyon.terrain, crown.plus(Point { x: east, y: north }))
      core = drill(canyon.history, bore)
      facts.append(core.slices.map(slice => "{slice?.event else canyon.history.size}"))
    }
  }

  Int(crc32(0, facts.join(",").bytes)).hex(8)
}
