// A plan for new regions, which is made by replacing a few at a time with others on the same items.
import ./partition { Partition }
import ./terrain { Tally, Terrain }

// `members` is empty for an island, and for a label that's no longer used. `count` and `excess` are
// totals over the regions.
pub type Draft {
  labels: List<Size>,
  pub readonly members: List<List<Size>> = [],
  pub readonly tallies: List<Tally> = [],
  pub readonly count: Int = 0,
  pub readonly excess: Int = 0,
  pub readonly changes: Int = 0,
}

pub fn Draft.of(partition: Partition, terrain: Terrain) -> Draft {
  var draft = Draft { labels: partition.labels }
  for group in partition.members() {
    if terrain.options.qualifies(terrain.weight(group), group.size) {
      draft.add(group, terrain)
    } else {
      draft.members.push([])
      draft.tallies.push(Tally {})
    }
  }

  draft
}

// A label for each item, if anything has changed.
pub fn Draft.plan(self) -> List<Size>? {
  if @changes > 0 { @labels } else { none }
}

// How many more regions there are than were asked for.
pub fn Draft.surplus(self, terrain: Terrain) -> Int {
  @count - (terrain.options.region_count else @count)
}

// The labels of the regions.
pub fn Draft.regions(self) -> List<Size> {
  List<Size>
    .filled_by(@members.size, label => label)
    .filter(label => not @members[label].is_empty())
}

// The items of these regions.
pub fn Draft.area(self, pool: [Size]) -> List<Size> { pool.flat_map(label => @members[label]) }

// The other regions that this one touches.
pub fn Draft.touching(self, label: Size, terrain: Terrain) -> List<Size> {
  var found = Set<Size>()
  for item in @members[label] {
    for neighbor in terrain.neighbors[item] {
      if @labels[neighbor] != label { _ = found.add(@labels[neighbor]) }
    }
  }

  found.keys()
}

// The labels of the regions in each separate part of the map.
pub fn Draft.parts(self, terrain: Terrain) -> List<List<Size>> {
  var parts = List<List<Size>>(), is_seen = List.filled(@members.size, false)
  for first in @regions() {
    if replace(edit is_seen[first], true) { continue }
    var part: List<Size> = [first], next = 0
    while next < part.size {
      for label in @touching(part[next], terrain) {
        if not replace(edit is_seen[label], true) { part.push(label) }
      }

      next += 1
    }

    parts.push(part)
  }

  parts
}

// The pieces get new labels.
pub fn Draft.replace(edit self, pool: [Size], take pieces: List<List<Size>>, terrain: Terrain) {
  @changes += 1
  for label in pool {
    @members[label] = []
    @count -= 1
    @excess -= terrain.excess(@tallies[label])
  }

  for piece in take pieces { @add(piece, terrain) }
}

fn Draft.add(edit self, take region: List<Size>, terrain: Terrain) {
  tally = terrain.tally(region)
  for item in region { @labels[item] = @members.size }
  @members.push(region)
  @tallies.push(tally)
  @count += 1
  @excess += terrain.excess(tally)
}
