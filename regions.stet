// Groups linked items, such as cells or districts, into connected regions of similar values that
// each meet a minimum weight and size.
//
// An item is known by its position in the list of items.

pub module

// Says that two items touch. Their order doesn't matter, and nor does a repeat or a link from an
// item to itself.
pub type Link = (Int, Int)

// Something like a river or a state line. No item on one side touches any item on the other,
// whatever the links say. A region can still go around a barrier, through items on neither side.
pub data Barrier { one_side: List<Int>, other_side: List<Int> }

// The links of a grid whose cells are numbered row by row. A cell touches those that share a side
// with it.
pub fn grid_links(width: Size, height: Size) -> List<Link> {
  var links = List<Link>()
  for cell in 0..width * height {
    if cell % width + 1 < width { links.push((cell, cell + 1)) }
    if cell / width + 1 < height { links.push((cell, cell + width)) }
  }

  links
}
