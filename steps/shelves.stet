// Saves a group that has very many neighbors from pricing them all after each join.
//
// A shelf remembers how far each neighbor's mean was from the group's. If the group's mean has
// drifted since, it has come no closer to any of them than by that much. So only the nearest few
// need another look.
import ./centers { joining_factor }

// A crossing to a neighbor that had this size and distance.
pub data Entry { size: Size, distance: F64, crossing: Size }

// Each row has the entries of one size, with the nearest last. No row is empty.
pub type Shelf { rows: List<List<Entry>> }

// Costs that are this close count as a tie. Otherwise rounding could bring down every one of a
// thousand equal neighbors.
const clear_saving = 1.0 - 1e-13

pub fn Shelf.of(take entries: List<Entry>) -> Shelf {
  entries.sort_by(entry => (entry.size, -entry.distance))
  Shelf { rows: entries.chunks_by(entry => entry.size).map(row => copy row) }
}

// Removes the crossing that might cost the least, if it might beat `cost`. `size` is the group's.
pub fn Shelf.take_rival(edit self, cost: F64, size: Size, drift: F64) -> Size? {
  var best: Size? = none, least = cost * clear_saving
  for at, row in @rows {
    nearest = row[row.size - 1]
    bound = max(nearest.distance - drift, 0.0).powi(2) * joining_factor(size, nearest.size)
    if bound < least {
      best = at
      least = bound
    }
  }

  at = try best
  entry = @rows[at].pop() else panic("no row is empty")
  if @rows[at].is_empty() { _ = @rows.swap_remove(at) }
  entry.crossing
}

pub fn Shelf.crossings(self) -> List<Size> {
  @rows.flat_map(row => row.map(entry => entry.crossing))
}
