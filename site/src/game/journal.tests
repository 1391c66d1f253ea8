import ./samples { canyon_numbered, read_rightly, true_order }

// Three entries, which between them have every part that a save can.
const entries: List<Text> = [
  `{"number":1,"notebook":{"notes":[{"wall":0,"older":"fold","younger":"sill"}],`
    + `"order":["sill","fold"]},"drilling":{"holes":[{"east":1.5,"north":2.5,`
    + `"meters_of_ore":0,"advice":{"look_again":0},"order":["fold"],"least_depth":150}]}}`,
  `{"number":20,"notebook":{"notes":[],"order":[]},"drilling":{"holes":[]}}`,
  `{"number":300,"notebook":{"notes":[{"wall":2,"older":"pipe","younger":"sill"}],`
    + `"order":["sill","pipe"]},"drilling":{"holes":[{"east":3.5,"north":4.5,"meters_of_ore":9}]}}`,
]

fn save_of(texts: [Text], latest: Str = "20") -> Text {
  `{"latest":` + latest + `,"visits":[` + texts.join(",") + `]}`
}

fn visits_in(texts: [Text]) -> List<Visit> { texts.map(text => json.decode<Visit>(text)) }

const scraps: List<Text> = [
  "{", "}", "[", "]", `"`, `\`, ",", ":", " ", "-", "0", "1000", "null", "x", "é", `"visits"`,
  `"latest":7`, `{"number":`,
]

// Puts the junk in place of part of one entry.
fn expect_others_kept(damaged: Size, from: Size, to: Size, junk: Str) {
  var texts = copy entries
  texts[damaged] = "{entries[damaged][..from]}{junk}{entries[damaged][to..]}"
  journal = read_save(save_of(texts)).journal
  expect journal.latest == 20
  for index, visit in visits_in(entries) {
    if index != damaged { expect journal.visits.has(visit) }
  }

  // She's told if the entry is gone, and not if it can still be read.
  if journal.visits.size < entries.size { expect journal.has_lost_work }
  if json.try_decode<Visit>(texts[damaged]) is not none { expect not journal.has_lost_work }
}

test "whatever takes the place of any part of one entry, the others are kept" (
  which: u8,
  ends: (u8, u8),
  junk: List<u8>,
) {
  damaged = Int(which) % entries.size
  (first, second) =
    (Int(ends.0) % (entries[damaged].size + 1), Int(ends.1) % (entries[damaged].size + 1))
  expect_others_kept(
    damaged,
    min(first, second),
    max(first, second),
    junk.map(pick => scraps[Int(pick) % scraps.size]).join(""),
  )
}

test "an entry that has a character wrong or missing, or has lost either end, costs no other" {
  damaged = each(0..entries.size)
  size = entries[damaged].size
  for at in 0..size {
    for junk in scraps + [""] { expect_others_kept(damaged, at, at + 1, junk) }
    expect_others_kept(damaged, 0, at, "")
    expect_others_kept(damaged, at, size, "")
  }
}

test "whatever is in place of the canyon that she was in, canyon 1 opens and all else is kept" {
  for latest in ["", "0", "-1", "1000", "2.5", "null", `"2"`, "two", "[2]", "\{", `"`, "2}"] {
    expect read_save(save_of(entries, latest: latest)).journal
      == Journal { visits: visits_in(entries) }
  }
}

test "a save that's cut short is lost work, and starts afresh unless an entry could be to blame" {
  whole = save_of(entries)
  for size in 0..whole.size {
    journal = read_save(whole[..size]).journal
    expect journal.has_lost_work

    // The last entry's losing its end could leave just the same text.
    if not whole[..size].ends_with("]}") { expect journal == Journal { has_lost_work: true } }
  }
}

test "a save that an editor has spaced out or rearranged still loses just the one entry" {
  texts: List<Text> = [entries[0], entries[1].replace("20", "1000"), entries[2]]
  saves: List<Text> = [
    json.pretty(save_of(texts)),
    json.pretty(save_of(texts)).replace("1000", "two"),
    `{"visits":[` + texts.join(",") + `],"latest":1}`,
  ]

  for journal in saves.map(text => read_save(text).journal) {
    expect journal.visits == visits_in([entries[0], entries[2]]) and journal.has_lost_work
  }
}

test "an entry with no work, or with another canyon's, never hides this one's" {
  canyon = canyon_numbered(1)
  hers = Visit { number: 1, notebook: read_rightly(canyon, true_order), drilling: Drilling() }
  for stray in visits_in(entries[1..]).map(visit => Visit { ..visit, number: 1 }) {
    expect Journal { visits: [stray, hers] }.work_in(1, canyon) == hers
    expect Journal { visits: [hers, stray] }.work_in(1, canyon) == hers
  }
}

test "of two entries that both fit, the first is taken" {
  canyon = canyon_numbered(1)
  visits = visits_in([entries[0], entries[0].replace("1.5", "50.5")])
  expect Journal { visits }.work_in(1, canyon) == visits[0]
}

// A panic would keep her in that canyon, and so from her work in the others.
test "a hole may be saved anywhere at all without a panic" {
  canyon = canyon_numbered(1)
  expect Journal { visits: visits_in(entries) }.work_in(1, canyon) is not none
  places = ["0", "-1e9", "1e308", "-1e308", `"NaN"`, `"Infinity"`]
  for east in places {
    for north in places {
      text = entries[0].replace("1.5", east).replace("2.5", north)
      _ = Journal { visits: visits_in([text]) }.work_in(1, canyon)
    }
  }
}

test "a save says what it was salvaged from, unless it was whole" {
  expect read_save(save_of(entries)).salvaged_from is none
  for text in ["", save_of(entries, latest: "0"), save_of(entries).replace("300", "3000")] {
    expect read_save(text).salvaged_from == text
  }
}
