// Chooses which events a canyon has, and their order.
import random { Rng }
import ../rock/features { Feature, Kind }
import ../survey/canyon { comes_before }

// The first canyon has 7 events, the second has 9, and the rest have 10.
pub fn choose_plot(edit rng: Rng, number: Int) -> List<Feature> {
  var cast: List<Feature> = [:fold, :sill, :pipe, :pale_beds]
  cast.append(rng.sample(of_kind(:fault), if number == 1 { 2 } else { 3 }))
  cast.append(rng.sample(of_kind(:dike), (number - 1).clamp(0, 2)))

  // Left to chance, the fold would nearly always come late.
  is_folded_first = number % 2 == 1
  loop {
    rng.shuffle(edit cast)
    var plot: List<Feature> = [:red_beds]
    plot.extend(cast)
    if (cast[0] == :fold) == is_folded_first and is_good_plot(plot) { return plot }
  }
}

fn of_kind(kind: Kind) -> List<Feature> { Feature.all.filter(feature => feature.kind == kind) }

// Just two faults follow the pipe, so a third one is a red herring.
fn is_good_plot(plot: [Feature]) -> Bool {
  for index in 1..plot.size {
    if not can_show(plot[index - 1], plot[index]) { return false }
  }

  comes_before(plot, :pipe, :pale_beds)
    and comes_before(plot, :fold, :pale_beds)
    and plot.count(feature => feature.kind == :fault and comes_before(plot, :pipe, feature)) == 2
}

// Whether a wall could show that one of these followed the other.
fn can_show(older: Feature, younger: Feature) -> Bool {
  match (older.kind, younger.kind) {
    (:fold, other) | (other, :fold) => other is :beds | :sill
    (:sill, :beds) | (:beds, :sill) => false
    (:pipe, other) => other == :fault
    else => true
  }
}

test "a plot starts with the red beds, and has nothing twice" (seed: u16) {
  var rng = random.new(seed)
  for (number, size) in [(1, 7), (2, 9), (3, 10), (500, 10)] {
    plot = choose_plot(edit rng, number)
    expect plot[0] == :red_beds and plot.size == size and Set.of(plot).size == size
  }
}
