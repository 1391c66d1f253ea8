// One whole puzzle. Only `Canyon.checked` can make one, so however a canyon was invented, the rest
// of the page can rely on the claims below.
import ../land/terrain { Terrain }
import ../rock/events { Event }
import ../rock/features { Feature }
import ../rock/history { rock_at }
import ./crown { Trail, can_be_struck, is_buried, is_well_hidden, meters_of_ore_under, trail_of }
import ./outcrop { Label, Outcrop }
import ./sketch { Wall }

pub type Canyon {
  pub readonly history: List<Event>,
  pub readonly terrain: Terrain,
  pub readonly outcrops: List<Outcrop>,
}
  // Each outcrop is one question for the player. Its wall shows the answer, which is the true one.
  claim every outcrop in @outcrops { outcrop.is_shown(@history, @terrain) }
  claim every outcrop in @outcrops { is_true_to(outcrop, @history) }
  claim every outcrop in @outcrops {
    is_on_its_feature(outcrop.older, outcrop.wall, @history)
      and is_on_its_feature(outcrop.younger, outcrop.wall, @history)
  }
  // Each event shares a wall with the next.
  claim every index in 1..@history.size {
    has_wall_for(@outcrops, @history[index - 1].feature, @history[index].feature)
  }
  // The crown has been moved twice. Its trail leads to diamonds, and there are none at the vent.
  claim trail_of(@history) is some(trail)
    and trail.legs.filter(leg => leg.length() > 0.0).size >= 2
    and meters_of_ore_under(@history, @terrain, trail.end) >= 30
    and meters_of_ore_under(@history, @terrain, trail.start) == 0
  claim is_buried(@history, @terrain)

// Returns none if this wouldn't be a fair puzzle.
pub fn Canyon.checked(
  take history: List<Event>,
  take terrain: Terrain,
  take outcrops: List<Outcrop>,
) -> Canyon? {
  if not outcrops.all(outcrop => outcrop.is_shown(history, terrain)) { return none }
  if not outcrops.all(outcrop => is_true_to(outcrop, history)) { return none }
  if not outcrops.all(outcrop => is_labeled_rightly(outcrop, history)) { return none }
  for index in 1..history.size {
    if not has_wall_for(outcrops, history[index - 1].feature, history[index].feature) {
      return none
    }
  }

  if not can_be_struck(history, terrain) or not is_well_hidden(history, terrain) { return none }
  Canyon { history, terrain, outcrops }
}

// Whether an order, which is oldest first, has both features, and has them this way round.
pub fn comes_before(order: [Feature], older: Feature, younger: Feature) -> Bool {
  first = order.find(older) else return false
  second = order.find(younger) else return false
  first < second
}

fn is_true_to(outcrop: Outcrop, history: [Event]) -> Bool {
  comes_before(history.map(event => event.feature), outcrop.older.feature, outcrop.younger.feature)
}

fn is_labeled_rightly(outcrop: Outcrop, history: [Event]) -> Bool {
  is_on_its_feature(outcrop.older, outcrop.wall, history)
    and is_on_its_feature(outcrop.younger, outcrop.wall, history)
}

// A fold has no rock of its own, so its label points at the beds that it bent.
fn is_on_its_feature(label: Label, wall: Wall, history: [Event]) -> Bool {
  rock = rock_at(history, label.point) else return false
  wanted = if label.feature == :fold { Feature.red_beds } else { label.feature }
  history[rock.event].feature == wanted and wall.is_bare_at(label.point)
}

fn has_wall_for(outcrops: [Outcrop], older: Feature, younger: Feature) -> Bool {
  outcrops.any(outcrop => outcrop.older.feature == older and outcrop.younger.feature == younger)
}

// The events that an order names, in that order, each with its own shape and slip.
pub fn Canyon.events_in(self, order: [Feature]) -> List<Event> {
  order.flat_map(feature => @history.filter(event => event.feature == feature))
}

pub fn Canyon.true_trail(self) -> Trail { trail_of(@history) else panic("every canyon has a pipe") }

// The faults that are older than the pipe, and so can't have moved its crown.
pub fn Canyon.red_herrings(self) -> List<Feature> {
  order = @history.map(event => event.feature)
  order.filter(feature => feature.kind == :fault and comes_before(order, feature, :pipe))
}

// No two events leave the same feature.
pub proof fn features_differ(canyon: Canyon, first: Size, second: Size) {
  require first < second < canyon.history.size
  claim canyon.history[first].feature != canyon.history[second].feature

  walls_keep_events_apart(canyon, canyon.history.map(event => event.feature), first, second)
}

// Nobody has to guess. If an order of all the events agrees with every wall, it's the true one.
pub proof fn walls_settle_the_order(canyon: Canyon, order: [Feature], index: Size) {
  require order.size == canyon.history.size and index < order.size
  require agrees_with_walls(canyon, order)
  claim order[index] == canyon.history[index].feature

  walls_keep_events_apart(canyon, order, 0, index)
  walls_keep_events_apart(canyon, order, index, order.size - 1)
}

spec fn agrees_with_walls(canyon: Canyon, order: [Feature]) -> Bool {
  (every event in canyon.history { order.has(event.feature) })
    and every outcrop in canyon.outcrops {
      comes_before(order, outcrop.older.feature, outcrop.younger.feature)
    }
}

// Two events are at least as far apart in such an order as they are in the history.
proof fn walls_keep_events_apart(canyon: Canyon, order: [Feature], from: Size, to: Size) {
  require from <= to < canyon.history.size and agrees_with_walls(canyon, order)
  claim order.find(canyon.history[from].feature) is some(first)
    and order.find(canyon.history[to].feature) is some(last)
    and last - first >= to - from

  if from < to { walls_keep_events_apart(canyon, order, from, to - 1) }
}
