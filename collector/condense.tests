import ./shapes { Shape, is_exact, random_shape }

test "a chain is skipped, and what leads nowhere is forgotten" {
  condensed = Shape { edges: [[1, 4], [2, 4], [3], [], [5], [4]], boundary: [0, 3] }.condensed()
  expect condensed.boundary_nodes == [1, 0] and condensed.graph.to_lists() == [[], [0], []]
}

test "boundary objects on one cycle share a node" {
  condensed = Shape { edges: [[1], [2], [0]], boundary: [1, 2, 1], roots: [0] }.condensed()
  expect condensed.boundary_nodes == [0, 0, 0] and condensed.graph.to_lists() == [[], [0]]
}

test "many listeners reach many wrappers through one junction" {
  listeners = List.filled_by(20, i => u32(1 + i))
  wrappers = List.filled_by(20, i => u32(21 + i))
  var shape = Shape { edges: List.filled(41, List<u32>()), boundary: listeners + wrappers }
  shape.edges[0] = wrappers
  for listener in listeners { shape.edges[listener].push(0) }
  expect shape.condensed().graph.targets.size == 40 and is_exact(shape, shape.condensed())
}

fn members(bits: Int) -> List<u32> { [u32(0), 1, 2].filter(object => ((bits >> object) & 1) == 1) }

test "every heap of three objects condenses exactly" {
  for bits in 0..1 << 12 {
    edges = List.filled_by(3, object => members(bits >> (3 * object)))
    shape = Shape { edges, boundary: members(bits >> 9), roots: [0] }
    expect is_exact(shape, shape.condensed())
  }
}

test "a random heap condenses exactly" (seed: u32) {
  shape = random_shape(seed, 60, 16)
  expect is_exact(shape, shape.condensed())
}
