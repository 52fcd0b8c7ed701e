// A plan for new regions, which is made by replacing a few at a time with others on the same items.
import ./packing { pack }
import ./partition { Partition }
import ./sweeps { Sweeper }
import ./terrain { Terrain }

// `members` is empty for an island, and for a label that's no longer used.
pub type Draft {
  pub readonly labels: List<Size>,
  pub readonly has_changed: Bool = false,
  members: List<List<Size>>,
  sweeper: Sweeper,
}

pub fn Draft.of(partition: Partition, terrain: Terrain) -> Draft {
  var members = partition.members()
  for edit group in members {
    if not terrain.options.qualifies(terrain.weight(group), group.size) { group.clear() }
  }

  Draft { labels: partition.labels, members, sweeper: Sweeper.new(partition.labels.size) }
}

// Leaves no overweight region that one cut link would part into two that qualify.
pub fn Draft.pack_overweight(edit self, terrain: Terrain) {
  for label in 0..@members.size {
    area = @members[label]
    if not terrain.options.is_overweight(terrain.weight(area)) { continue }
    pieces = pack(area, area[0], edit @sweeper, terrain)
    if pieces.size > 1 { @replace([label], pieces) }
  }
}

fn Draft.replace(edit self, pool: [Size], take pieces: List<List<Size>>) {
  @has_changed = true
  for label in pool { @members[label] = [] }
  for piece in take pieces {
    for item in piece { @labels[item] = @members.size }
    @members.push(piece)
  }
}
