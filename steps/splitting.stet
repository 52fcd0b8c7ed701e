// Splits the overweight regions that a pass of trading has left in a shape that can be split. It
// may run after every pass, so unlike redrawing, it doesn't search.
import ./helpers/drafting { Draft }
import ./helpers/packing { pack_overweight }
import ./helpers/partition { Partition }
import ./helpers/sweeps { Sweeper }
import ./helpers/terrain { Terrain }

// Returns a label for each item, unless no region could be split.
pub fn split_overweight(partition: Partition, terrain: Terrain) -> List<Size>? {
  var draft = Draft.of(partition, terrain), sweeper = Sweeper.new(terrain.items.size)
  pack_overweight(edit draft, edit sweeper, terrain)
  draft.plan()
}
