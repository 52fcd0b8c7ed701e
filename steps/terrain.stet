// All that's known about the map, for the code that plans new regions.
import ../regions { Item, Options }
import ./points { Points }
import ./touching { Neighbors }

pub data Terrain {
  items: [Item],
  points: read Points,
  neighbors: read Neighbors,
  options: read Options,
}

pub fn Terrain.weight(self, members: [Size]) -> Int { members.sum(item => @items[item].weight) }
