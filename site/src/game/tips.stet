// What a question tells her about how to read its wall.
import ../rock/features { Feature }

// Advice on telling two features' ages apart. It's the same whichever of them is the older.
pub fn reading_tip(first: Feature, second: Feature) -> Str {
  match (first.kind, second.kind) {
    (:fold, _) | (_, :fold) =>
      "A fold bends every layer that's already there. A layer that came later lies flat."
    (:fault, :fault) =>
      "The younger fault runs right through. The older one is snapped off where they meet."
    (:beds, _) | (_, :beds) =>
      "What breaks through beds is younger than they are. What's cut off under their base is older."
    (:fault, _) | (_, :fault) =>
      "A fault snaps older rock and carries half of it away. Younger rock runs across it unbroken."
    else => "Where two bodies of rock cross, the younger one runs through unbroken."
  }
}

claim every first: Feature {
  every second: Feature { reading_tip(first, second) == reading_tip(second, first) }
}
