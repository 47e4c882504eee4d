// The part of the demo that's not about the package: drones that drift through a box that wraps
// around, and a search for the pairs that are near each other.
import random
import slack { Position }
import vectors { vec3 }

pub data Swarm { side: F64, positions: List<Position>, velocities: List<Position> }

pub fn Swarm.new(drones: Size, side: F64) -> Swarm {
  var rng = random.new(1), swarm = Swarm { side, positions: [], velocities: [] }
  for _ in 0..drones {
    swarm.positions.push(vec3(rng.float(), rng.float(), rng.float()).scale(side))
    swarm.velocities.push(vec3(rng.normal(), rng.normal(), rng.normal()).scale(0.002))
  }

  swarm
}

pub fn Swarm.move(edit self) {
  side = @side
  for i, velocity in @velocities {
    @positions[i] = (@positions[i] + velocity).map(x => x - side * (x / side).floor())
  }
}

pub fn Swarm.is_within(self, i: Int, j: Int, reach: F64) -> Bool {
  gap = (@positions[i] - @positions[j]).map(x => min(x.abs(), @side - x.abs()))
  gap.length_squared() <= reach * reach
}

// Sorts the drones into cells at least as wide as the reach, and compares those in adjacent cells.
pub fn Swarm.pairs_within(self, reach: F64) -> List<(Int, Int)> {
  require @side >= 3.0 * reach  // With fewer cells, one would be adjacent on both sides.

  across = (@side / reach).floor().to_int() else panic("the reach is positive")
  var cells = List.filled(across.pow(3), List<Int>()), pairs = List<(Int, Int)>()
  for i, position in @positions {
    (x, y, z) = (@cell(position.x, across), @cell(position.y, across), @cell(position.z, across))
    for near in 0..27 {
      for j in cells[cell_index(x + near % 3 - 1, y + near / 3 % 3 - 1, z + near / 9 - 1, across)] {
        if @is_within(i, j, reach) { pairs.push((i, j)) }
      }
    }

    cells[cell_index(x, y, z, across)].push(i)
  }

  pairs
}

fn Swarm.cell(self, coordinate: F64, across: Int) -> Int {
  (coordinate / @side * F64(across)).floor().to_int() else panic("a drone is inside the box")
}

fn cell_index(x: Int, y: Int, z: Int, across: Int) -> Int {
  (x.floor_mod(across) * across + y.floor_mod(across)) * across + z.floor_mod(across)
}
