// Piles the bones up on the floor. It's given only the heap, so where a bone lands says nothing
// about whether it's an original.
import random { Rng }
import ../rules/anatomy { Bone }
import ../rules/deal { BoneId, Heap }
import ./point { Point, Rod }
import ./silhouette

const column_width = 5.0
const throws_per_bone = 70

// A spot at the pile's edge counts as this much higher than it is, which makes a mound.
const edge_penalty = 210.0

// Each bone sinks this far into those below it, so that they touch but none is buried.
const nestling = 3.0

pub data Piece { key id: BoneId, rod: Rod }

// The pieces are listed in the order in which they fell.
pub data Pile { pieces: List<Piece>, height: F64 }

// The top of what has fallen so far, as the y of each narrow column. The floor is at 0.
type Ground { width: F64, tops: List<F64> }

pub fn pile_up(heap: Heap, width: F64, seed: Int) -> Pile {
  var rng = random.stream(seed, 2)
  var ids = List.filled_by(heap.size, id => id)
  rng.shuffle(edit ids)

  columns = (width / column_width).ceil().to_int_clamped(1, 10_000)
  var ground = Ground { width, tops: List.filled(columns, 0.0) }
  var pieces = List<Piece>()
  for id in ids {
    edge = silhouette.edge(heap[id].shape, heap[id].length(), column_width)
    rod = ground.best_landing(heap[id], edge, edit rng)
    ground.cover(edge.map(point => rod.at(point.x, point.y)))
    pieces.push(Piece { id, rod })
  }

  Pile { pieces, height: nestling - (ground.tops.min() else 0.0) }
}

// Throws the bone several times, and keeps the throw that settles lowest.
fn Ground.best_landing(self, bone: Bone, edge: [Point], edit rng: Rng) -> Rod {
  var landings = List<Rod>()
  for _ in 0..throws_per_bone {
    flip = if rng.chance(0.3) { 180.0 } else { 0.0 }
    landings.push(@landing(bone, edge, flip + 100.0 * (rng.float() - 0.5), rng.float()))
  }

  landings.min_by(rod => @cost(rod.middle()).to_int_clamped()) else panic("a bone is always thrown")
}

// Where a bone comes to rest if it's dropped at this angle, this far across the floor.
fn Ground.landing(self, bone: Bone, edge: [Point], degrees: F64, across: F64) -> Rod {
  turned = edge.map(point => point.turned(degrees))
  leftmost = -@width / 2.0 - (turned.map(point => point.x).min() else 0.0)
  rightmost = @width / 2.0 - (turned.map(point => point.x).max() else 0.0)
  x = leftmost + across * (rightmost - leftmost)
  y = turned.map(point => @tops[@column(x + point.x)] - point.y).min() else 0.0
  Rod { start: Point { x, y }, degrees, length: bone.length() }
}

fn Ground.cost(self, middle: Point) -> F64 {
  -middle.y + edge_penalty * (2.0 * middle.x / @width).powi(2)
}

fn Ground.column(self, x: F64) -> Int {
  ((x + @width / 2.0) / column_width).to_int_clamped(0, @tops.size - 1)
}

fn Ground.cover(edit self, points: [Point]) {
  for point in points {
    column = @column(point.x)
    @tops[column] = min(@tops[column], point.y + nestling)
  }
}
