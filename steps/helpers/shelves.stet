// Saves a group that has very many neighbors from pricing them all after each join.
//
// Neighbors of one size play a knockout tournament for which of their means is nearest to the
// group's. That mean moves a little with each join, so each result says how far it can travel
// before the match has to be played again. A tie between equal neighbors never has to be.
import ./centers { Centers, joining_factor }
import ./pairing { CrossingId }
import ./points { Points }

// A crossing, and the neighbor that it leads to.
pub data Entry { id: CrossingId, neighbor: Size }

pub type Shelf {
  label: Size,
  entries: List<Entry>,
  // Each entry's neighbor, as it was when the shelf was filled.
  means: Means,
  rows: List<Row>,
  // How far the group's mean was from its anchor, when the shelf last looked.
  offsets: List<F64>,
  // The length of the path that the mean has taken to there.
  travel: F64 = 0.0,
  pub readonly count: Size,
}

// The tournament for one size. The final is match 1, and match n is between the winners of 2n and
// 2n + 1. The second half of the list has the entries, from `first` on, each in a match of its own.
type Row { size: Size, first: Size, matches: List<Match> }

// `distance` was the winner's when the travel was `measured`, and it stays the winner until the
// travel passes `expires`. If it hasn't been measured, the distance is 0, which rules nothing out.
// Once all of a match's entries have been taken, it has no winner, and the distance is infinite.
type Match { winner: Size?, distance: F64 = 0.0, measured: F64? = none, expires: F64 }

// The `expires` of a match that has to be played, and of one whose result stands for good.
const expired = -F64.infinity()
const never_expires = F64.infinity()

// Costs that are this close count as a tie. Otherwise rounding could bring down every one of a
// thousand equal neighbors.
const clear_saving = 1.0 - 1e-13

pub fn Shelf.of(label: Size, unordered: [Entry], centers: Centers, points: Points) -> Shelf {
  entries = in_playing_order(label, unordered, centers, points)
  var rows = List<Row>(), first = 0
  for row in entries.chunks_by(entry => centers.size(entry.neighbor)) {
    var matches = List.filled(row.size, Match { winner: none, expires: expired })
    for at in 0..row.size {
      matches.push(Match { winner: first + at, expires: never_expires })
    }

    rows.push(Row { size: centers.size(row[0].neighbor), first, matches })
    first += row.size
  }

  means = Means.of(entries, centers, points.width)
  offsets = List.filled_by(points.width, feature => centers.offset(label, feature))
  Shelf { label, count: entries.size, entries, means, rows, offsets }
}

// Puts the entries in order of size, and then of how far their means lie in one fixed direction.
// Like neighbors have to meet early, or most matches would be close calls between unlike ones.
fn in_playing_order(
  label: Size,
  entries: [Entry],
  centers: Centers,
  points: Points,
) -> List<Entry> {
  // With equal shares, the features (1, 0) and (0, 1) would have the same height, and be mixed
  // together. No whole multiples of sin 1, sin 2 and so on cancel out, so with these, each pattern
  // of yes/no features or of counts has a height of its own.
  slant = List.filled_by(points.width, feature => F64(feature + 1).sin())
  entries
    .map(entry => {
      var height = 0.0
      for feature, share in slant {
        height += share * centers.gap(label, entry.neighbor, feature, points)
      }

      (centers.size(entry.neighbor), height, entry)
    })
    .sorted_by(((size, height, _)) => (size, height))
    .map(((_, _, entry)) => entry)
}

// Catches up with the group's mean, and adds that step to the travel.
fn Shelf.follow(edit self, centers: Centers) {
  var squares = 0.0
  for feature, edit offset in @offsets {
    now = centers.offset(@label, feature)
    squares += (now - replace(edit offset, now)).powi(2)
  }

  // This rounds up, so that a long journey can't hide a short step.
  if squares > 0.0 {
    @travel = (@travel + squares.sqrt()).nextafter(F64.infinity())
  }
}

// Removes the crossing that costs the least, if it beats `cost`. That goes by what the neighbors
// were like when they were shelved.
pub fn Shelf.take_rival(edit self, cost: F64, centers: Centers, points: Points) -> CrossingId? {
  @follow(centers)
  own = Mean { anchor: centers.anchor(@label), offsets: @offsets }
  view = View { own, means: @means, points, travel: @travel }
  var best: Size? = none, least = cost * clear_saving
  for at, edit row in @rows {
    factor = joining_factor(centers.size(@label), row.size)
    if row.matches[1].bound(view).powi(2) * factor >= least { continue }
    play(edit row.matches, 1, view)
    price = row.matches[1].distance.powi(2) * factor
    if price < least {
      best = at
      least = price
    }
  }

  winner = @rows[try best].take_winner()
  @count -= 1
  @entries[winner].id
}

// The crossings that are still on the shelf.
pub fn Shelf.ids(self) -> List<CrossingId> {
  @rows.flat_map(row => {
    row.matches[row.matches.size / 2..].filter_map(own => own.winner.map(at => @entries[at].id))
  })
}

fn Row.take_winner(edit self) -> Size {
  winner = @matches[1].winner else panic("a row that has a price has a winner")
  var at = @matches.size / 2 + winner - @first
  @matches[at] = Match { winner: none, distance: F64.infinity(), expires: never_expires }
  while at > 1 {
    at /= 2
    @matches[at].expires = expired
  }

  winner
}

// The shelved means, as seen from where the group's is now.
type View { own: Mean, means: read Means, points: read Points, travel: F64 }

// None of the match's entries can be nearer than this.
fn Match.bound(self, view: View) -> F64 {
  measured = @measured else return @distance
  max(@distance - (view.travel - measured), 0.0)
}

// Brings a match's winner and distance up to date.
// allow(deep-input): each call doubles `at`, so the depth is the log of the row's size.
fn play(edit matches: [Match], at: Size, view: View) {
  require 0 < at < matches.size
  decreases matches.size - at

  if matches[at].expires >= view.travel {
    edit known = matches[at]
    if known.measured != view.travel and known.winner is some(winner) {
      known.distance = view.own.distance(view.means.get(winner), view.points)
      known.measured = view.travel
    }

    return
  }

  var first = 2 * at, second = 2 * at + 1
  if matches[second].bound(view) < matches[first].bound(view) { (first, second) = (second, first) }
  play(edit matches, first, view)
  if matches[second].bound(view) <= matches[first].distance {
    play(edit matches, second, view)
    if matches[second].distance < matches[first].distance { (first, second) = (second, first) }
  }

  (near, far) = (matches[first], matches[second])
  matches[at] = Match { ..near, expires: min(near.expires, lead_expires(near, far, view)) }
}

// The travel up to which none of the entries in `far` can come nearer than the winner of `near`.
fn lead_expires(near: Match, far: Match, view: View) -> F64 {
  if not far.distance.is_finite() { return never_expires }
  by_distance = view.travel + (far.bound(view) - near.distance) / 2.0
  (some(one), some(other)) = (near.winner, far.winner) else return by_distance
  if far.measured != view.travel { return by_distance }

  max(by_distance, min(far.expires, view.travel + view.to_halfway(one, other)))
}

// How far the group's mean is on one's side of the plane that's halfway between two entries. If
// they're close together, the difference between their distances would be mostly rounding.
fn View.to_halfway(self, one: Size, other: Size) -> F64 {
  (near, far) = (@means.get(one), @means.get(other))
  var lead = 0.0, squares = 0.0
  for feature in 0..@points.width {
    apart = near.gap(far, feature, @points)
    lead += apart * (@own.gap(near, feature, @points) + apart / 2.0)
    squares += apart * apart
  }

  if squares == 0.0 { F64.infinity() } else { lead / squares.sqrt() }
}

// A copy of a group's mean. As in Centers, it's an item and how far the mean is from that.
type Mean { anchor: Size, offsets: [F64] }

// How far this mean is above the other in a feature.
inline fn Mean.gap(self, other: Mean, feature: Int, points: Points) -> F64 {
  points.gap(@anchor, other.anchor, feature) + @offsets[feature] - other.offsets[feature]
}

fn Mean.distance(self, other: Mean, points: Points) -> F64 {
  var total = 0.0
  for feature in 0..points.width {
    gap = @gap(other, feature, points)
    total += gap * gap
  }

  total.sqrt()
}

// A Mean for each entry, with their offsets end to end.
type Means { width: Size, anchors: List<Size>, offsets: List<F64> }

fn Means.of(entries: [Entry], centers: Centers, width: Size) -> Means {
  var offsets = List<F64>()
  offsets.reserve(entries.size * width)
  for entry in entries {
    for feature in 0..width { offsets.push(centers.offset(entry.neighbor, feature)) }
  }

  Means { width, anchors: entries.map(entry => centers.anchor(entry.neighbor)), offsets }
}

fn Means.get(self, entry: Size) -> Mean {
  Mean { anchor: @anchors[entry], offsets: @offsets[entry * @width..(entry + 1) * @width] }
}
