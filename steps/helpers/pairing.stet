// Keeps track of which two touching groups would add the least variation if they were joined.
//
// Each pair is looked after by the group that changed last, and each group has one offer in a heap,
// for the cheapest pair that it looks after. Until that group changes it can only lose pairs, so an
// offer that's out of date is never dearer than the one that will replace it.
import ../../regions { Options }
import ./centers { Centers }
import ./points { Points }
import ./shelves { Entry, Shelf }

// Two items that touch, and were in different groups. Each such pair is listed both ways round.
pub data Crossing { from: Size, to: Size }

// The groups that the crossing leads from and to.
pub fn Crossing.ends(self, labels: [Size]) -> (Size, Size) { (labels[@from], labels[@to]) }

// A crossing's position in a Scene's list.
pub type CrossingId = distinct Int

// The groups as they are now. No two may be joined if together they'd be overweight.
pub data Scene {
  crossings: [Crossing],
  labels: [Size],
  weights: [Int],
  centers: read Centers,
  points: read Points,
  options: read Options,
}

// A group shelves its exits once it has looked at each of them about this many times. It waits
// longer if it has only a few, since it then has little to gain.
const usual_patience = 4
const few_exits = 16

// `time` counts the joins, and `visit` counts the searches for an offer. `is_watched` says for each
// crossing whether it's in some group's `watchers`.
pub type Pairing {
  groups: List<Group>,
  offers: Heap<Offer>,
  is_watched: List<Bool>,
  patience: Size,
  time: Size = 0,
  visit: Size = 0,
}

type Group {
  // With those on `shelves`, a crossing to each group that this one could join, and perhaps others.
  exits: List<CrossingId> = [],
  // Each was filled with under half as many as the one before had then, so there are only a few.
  shelves: List<Shelf> = [],
  // Shelved crossings that lead here. They become exits again when this group changes.
  watchers: List<CrossingId> = [],
  changed: Size = 0,
  visited: Size = 0,
  // How many exits it has looked at since it last shelved them.
  work: Size = 0,
}

// `size` is what the two groups have together.
type Offer { cost: F64, size: Size, id: CrossingId, time: Size }

// A tie goes to the smaller pair, so that an area of equal values is shared out evenly.
fn is_better(a: Offer, b: Offer) -> Bool {
  if a.cost != b.cost { return a.cost < b.cost }
  (a.size, a.id) < (b.size, b.id)
}

pub fn Pairing.new(scene: Scene, patience: Size = usual_patience) -> Pairing {
  var pairing = Pairing {
    groups: List.filled(scene.weights.size, Group {}),
    offers: Heap(),
    is_watched: List.filled(scene.crossings.size, false),
    patience,
  }

  for at, crossing in scene.crossings {
    pairing.groups[scene.labels[crossing.from]].exits.push(CrossingId(at))
  }

  for label in 0..scene.weights.size { pairing.make_offer(label, scene) }
  pairing
}

// A crossing between the cheapest pair. The caller has to join them, and then call `note_join`.
pub fn Pairing.next(edit self, scene: Scene) -> Crossing? {
  claim if result is some(crossing) { scene.crossings.has(crossing) }

  loop {
    offer = try @offers.pop(is_better)
    (own, other) = scene.ends(offer.id)
    if @groups[own].changed > offer.time { continue }
    if @groups[other].changed <= offer.time { return scene.crossing(offer.id) }
    @make_offer(own, scene)
  }
}

pub fn Pairing.note_join(edit self, into: Size, from: Size, scene: Scene) {
  @time += 1
  @groups[into].changed = @time
  for label in [into, from] {
    for id in @groups[label].watchers.take() {
      @is_watched[Int(id)] = false
      @groups[scene.ends(id).0].exits.push(id)
    }
  }

  exits = @groups[from].take_exits()
  @groups[into].exits.append(exits)
  @make_offer(into, scene)
}

fn Pairing.make_offer(edit self, label: Size, scene: Scene) {
  @visit += 1
  var exits = @groups[label].exits.take(), best: Offer? = none

  // Fetching the neighbors from memory all at once is quicker than waiting for each in turn.
  for id in exits {
    other = scene.ends(id).1
    @groups.prefetch(other)
    scene.weights.prefetch(other)
    scene.centers.prefetch(other, scene.points)
  }

  exits.retain(id => @consider(id, edit best, scene))

  var shelves = @groups[label].shelves.take()
  for edit shelf in shelves {
    while shelf.take_rival(best?.cost else F64.infinity(), scene.centers, scene.points)
        is some(id) {
      if @consider(id, edit best, scene) { exits.push(id) }
    }
  }

  if best is some(offer) { @offers.push(offer, is_better) }
  edit group = @groups[label]
  group.work += exits.size
  is_overworked = group.work > @patience * (@patience * few_exits + exits.size)
  group.exits = exits
  group.shelves = shelves
  if is_overworked { @shelve(label, scene) }
}

// Moves the group's exits to a new shelf, along with what's on any shelves that aren't much larger.
fn Pairing.shelve(edit self, label: Size, scene: Scene) {
  edit group = @groups[label]
  while group.shelves.last() is some(shelf) and shelf.count <= 2 * group.exits.size {
    group.exits.append(shelf.ids())
    _ = group.shelves.pop()
  }

  @visit += 1
  var entries = List<Entry>()
  for id in @groups[label].exits.take() {
    neighbor = @new_partner(id, scene) else continue
    entries.push(Entry { id, neighbor })
    if not replace(edit @is_watched[Int(id)], true) { @groups[neighbor].watchers.push(id) }
  }

  @groups[label].shelves.push(Shelf.of(label, entries, scene.centers, scene.points))
  @groups[label].work = 0
}

fn Group.take_exits(edit self) -> List<CrossingId> {
  for shelf in @shelves.take() { @exits.append(shelf.ids()) }
  @exits.take()
}

// The group that the crossing leads to, if it can be joined and hasn't come up yet on this visit.
fn Pairing.new_partner(edit self, id: CrossingId, scene: Scene) -> Size? {
  (own, other) = scene.ends(id)
  if own == other or scene.options.is_overweight(scene.weights[own] + scene.weights[other]) {
    return none
  }

  if replace(edit @groups[other].visited, @visit) == @visit { none } else { other }
}

// Makes the crossing's offer the best if it's better, and says whether the crossing is worth
// keeping.
fn Pairing.consider(edit self, id: CrossingId, edit best: Offer?, scene: Scene) -> Bool {
  own = scene.ends(id).0
  other = @new_partner(id, scene) else return false
  if (@groups[other].changed, other) < (@groups[own].changed, own) {
    cost = scene.centers.cost_of_joining(own, other, scene.points)
    size = scene.centers.size(own) + scene.centers.size(other)
    offer = Offer { cost, size, id, time: @time }
    if not (best is some(rival) and is_better(rival, offer)) { best = offer }
  }

  true
}

fn Scene.crossing(self, id: CrossingId) -> Crossing { @crossings[Int(id)] }

fn Scene.ends(self, id: CrossingId) -> (Size, Size) { @crossing(id).ends(@labels) }
