// A history is a list of events, oldest first. No grid of rock is stored anywhere: cliffs, maps and
// cores all ask `rock_at`, which works out the answer from that list.
import ../space { Point }
import ./events { Event }

// `event` is the position in the history of what made this rock, and `origin` is where it formed.
pub data Rock { event: Size, origin: Point }

// The world after the first `count` events: each adds its own rock, and moves all that's older.
spec fn rock_after(history: [Event], count: Size, point: Point) -> Rock? {
  require count <= history.size
  claim if result is some(rock) { rock.event < count }

  if count == 0 { return none }
  latest = history[count - 1]
  if latest.fills(point) { return Rock { event: count - 1, origin: point } }
  rock_after(history, count - 1, latest.undo(point))
}

// The rock that's at a point today. It's none in the basement, which is older than every event.
pub fn rock_at(history: [Event], point: Point) -> Rock? {
  claim identical(result, rock_after(history, history.size, point))
  claim if result is some(rock) { rock.event < history.size }

  var origin = point
  for index in reverse 0..history.size {
    invariant identical(
      rock_after(history, index, origin),
      rock_after(history, history.size, point),
    )

    if history[index].fills(origin) { return Rock { event: index, origin } }
    origin = history[index].undo(origin)
  }

  none
}

// A feature never cuts anything younger than itself. Swap the events before `first` for any others
// at all, and every later one's rock is just where it was: none is removed, added or moved.
pub proof fn never_cuts_younger(history: [Event], other: [Event], first: Size, point: Point) {
  require other.size == history.size
  require every index in first..history.size { identical(history[index], other[index]) }
  claim if rock_at(history, point) is some(rock) and rock.event >= first {
    identical(rock_at(other, point), rock_at(history, point))
  }

  older_events_change_nothing(history, other, first, history.size, point)
}

proof fn older_events_change_nothing(
  history: [Event],
  other: [Event],
  first: Size,
  count: Size,
  point: Point,
) {
  require count <= history.size and other.size == history.size
  require every index in first..history.size { identical(history[index], other[index]) }
  claim if rock_after(history, count, point) is some(rock) and rock.event >= first {
    identical(rock_after(other, count, point), rock_after(history, count, point))
  }

  if count > first {
    older_events_change_nothing(history, other, first, count - 1, history[count - 1].undo(point))
  }
}

// Where these events, in turn, take the rock that was at a point.
pub fn carry(events: [Event], point: Point) -> Point {
  var place = point
  for event in events { place = event.carry(place) }
  place
}

// Where the rock that's at a point was before these events.
pub fn restore(events: [Event], point: Point) -> Point {
  var place = point
  for event in reverse events { place = event.undo(place) }
  place
}
