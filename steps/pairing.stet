// Keeps track of which two touching groups would add the least variation if they were joined.
//
// Each pair is looked after by the group that changed last, and each group has one offer in a heap,
// for the cheapest pair that it looks after. Until that group changes it can only lose pairs, so an
// offer that's out of date is never dearer than the one that will replace it.
import ./centers { Centers }
import ./points { Points }

// Pairs of items that touch. Each is listed both ways round, and is known by its position.
pub type Crossing = (Size, Size)

// The groups as they are now. No two may be joined if they'd weigh more than `max_weight`.
pub data Scene {
  crossings: [Crossing],
  labels: [Size],
  weights: [Int],
  centers: read Centers,
  points: read Points,
  max_weight: Int,
}

// `time` counts the joins, and `visit` counts the searches for an offer.
pub type Pairing { groups: List<Group>, offers: Heap<Offer>, time: Size = 0, visit: Size = 0 }

// `exits` has a crossing to each group that this one could join, and perhaps others.
type Group { exits: List<Size> = [], changed: Size = 0, visited: Size = 0 }

// `size` is what the two groups have together.
type Offer { cost: F64, size: Size, crossing: Size, time: Size }

// A tie goes to the smaller pair, so that an area of equal values is shared out evenly.
fn is_better(a: Offer, b: Offer) -> Bool {
  (a.cost, a.size, a.crossing) < (b.cost, b.size, b.crossing)
}

pub fn Pairing.new(scene: Scene) -> Pairing {
  var pairing = Pairing { groups: List.filled(scene.weights.size, Group {}), offers: Heap() }
  for crossing, (item, _) in scene.crossings {
    pairing.groups[scene.labels[item]].exits.push(crossing)
  }

  for label in 0..scene.weights.size { pairing.make_offer(label, scene) }
  pairing
}

// A crossing between the cheapest pair. The caller has to join them, and then call `note_join`.
pub fn Pairing.next(edit self, scene: Scene) -> Size? {
  loop {
    offer = try @offers.pop(is_better)
    (own, other) = scene.ends(offer.crossing)
    if @groups[own].changed > offer.time { continue }
    if @groups[other].changed <= offer.time { return offer.crossing }
    @make_offer(own, scene)
  }
}

pub fn Pairing.note_join(edit self, into: Size, from: Size, scene: Scene) {
  @time += 1
  @groups[into].changed = @time
  exits = @groups[from].exits.take()
  @groups[into].exits.append(exits)
  @make_offer(into, scene)
}

fn Pairing.make_offer(edit self, label: Size, scene: Scene) {
  @visit += 1
  var exits = @groups[label].exits.take(), best: Offer? = none
  exits.retain(crossing => @consider(crossing, edit best, scene))
  @groups[label].exits = exits
  if best is some(offer) { @offers.push(offer, is_better) }
}

// Makes the crossing's offer the best if it's better, and says whether the crossing is worth
// keeping.
fn Pairing.consider(edit self, crossing: Size, edit best: Offer?, scene: Scene) -> Bool {
  (own, other) = scene.ends(crossing)
  if own == other or scene.weights[own] + scene.weights[other] > scene.max_weight { return false }
  if replace(edit @groups[other].visited, @visit) == @visit { return false }
  if (@groups[other].changed, other) < (@groups[own].changed, own) {
    cost = scene.centers.cost_of_joining(own, other, scene.points)
    size = scene.centers.size(own) + scene.centers.size(other)
    offer = Offer { cost, size, crossing, time: @time }
    if not (best is some(rival) and is_better(rival, offer)) { best = offer }
  }

  true
}

// The groups that the crossing leads from and to.
fn Scene.ends(self, crossing: Size) -> (Size, Size) {
  (@labels[@crossings[crossing].0], @labels[@crossings[crossing].1])
}
