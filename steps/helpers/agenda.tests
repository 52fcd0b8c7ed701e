import ../../regions { grid_links }
import ../touching { find_neighbors }

test "after a move, its neighbors go first, and then the rest of its regions' borders" {
  neighbors = find_neighbors(12, grid_links(12, 1), [])
  var labels = List<Size>.filled_by(12, item => item / 3), agenda = Agenda.new(12, 4)
  while agenda.next() is some(item) { agenda.watch(item, false, labels, neighbors) }

  labels[2] = 1
  agenda.note_move(2, labels, neighbors)
  var turns = List<Size>()
  while agenda.next() is some(item) { turns.push(item) }
  expect turns[..2] == [1, 3] and Set.of(turns[2..]) == Set.of([2, 3, 5, 6])
}

test "close calls go after a move's neighbors, and before the rest of the borders" {
  neighbors = find_neighbors(12, grid_links(12, 1), [])
  var labels = List<Size>.filled_by(12, item => item / 3), agenda = Agenda.new(12, 4)
  close_call = each(2, 5, 6)
  while agenda.next() is some(item) { agenda.watch(item, item == close_call, labels, neighbors) }

  labels[2] = 1
  agenda.note_move(2, labels, neighbors)
  var turns = List<Size>()
  while agenda.next() is some(item) { turns.push(item) }
  expect turns[..3] == [1, 3, close_call] and Set.of(turns[2..]) == Set.of([2, 3, 5, 6])
}
