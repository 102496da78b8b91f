import ./shapes { Shape, is_exact, random_shape }

// The first `ends` objects each lead to a rung of a ladder, and its rungs lead in turn to the next
// `ends`. All of those are boundary objects.
fn ladder(ends: Int, rungs: Int) -> Shape {
  first_rung = 2 * ends
  var edges = List.filled(first_rung + rungs, List<u32>())
  for end in 0..ends { edges[end].push(u32(first_rung + end)) }
  for rung in 0..rungs {
    at = first_rung + rung
    edges[at].push(u32(ends + rung % ends))
    for next in at + 1..min(at + 3, edges.size) { edges[at].push(u32(next)) }
  }

  Shape { edges, boundary: List.filled_by(first_rung, object => u32(object)) }
}

test "a long list that only one listener reaches is merged into that listener" {
  var shape = ladder(10, 500)
  for end in 1..10 { shape.edges[end].clear() }
  merged = merge_junctions(shape.condensed())
  expect merged.graph.node_count == 21 and merged.graph.targets.size == 10
  expect is_exact(shape, merged)
}

test "a junction that saves links is left" {
  shape = Shape { edges: [[6], [6], [6], [], [], [], [3, 4, 5]], boundary: [0, 1, 2, 3, 4, 5] }
  expect shrink(shape.condensed()).graph.targets.size == 6
}

test "a tangle that no listener owns gives way to direct links" {
  ends = each(2, 32, 70)
  shape = ladder(ends, 5000)
  expect merge_junctions(shape.condensed()).graph.node_count > 4900
  shrunk = shrink(shape.condensed())
  expect shrunk.graph.node_count == 2 * ends + 1 and shrunk.graph.targets.size == ends * ends
  expect is_exact(shape, shrunk)
}

test "each way of shrinking is exact" (seed: u32) {
  shape = random_shape(seed, 200, each(6, 150))
  condensed = shape.condensed()
  expect is_exact(shape, merge_junctions(condensed))
  expect is_exact(shape, connect_directly(condensed, kept_nodes(condensed)))
}

test "a shrunk graph is exact, and no larger than its heap or its boundary's pairs" (seed: u32) {
  shape = random_shape(seed, 200, 8)
  shrunk = shrink(shape.condensed())
  expect is_exact(shape, shrunk)
  boundary_count = Set.of(shape.boundary).size
  link_count = shrunk.graph.targets.size
  expect link_count <= boundary_count * (boundary_count + 1) / 2
  expect link_count <= shape.edges.sum(targets => targets.size) + shape.roots.size
  expect shrunk.graph.node_count <= boundary_count + 1 + link_count / 2
}

test "each junction that's left has at least two links in" (seed: u32) {
  shrunk = shrink(random_shape(seed, 200, 60).condensed())
  for node in 0..shrunk.root_node() {
    expect shrunk.boundary_nodes.has(u32(node))
      or shrunk.graph.targets.count(target => target == node) >= 2
  }
}

test "a tangle is left if direct links would take too many passes" {
  shape = ladder(70, 5000)
  expect shrink(shape.condensed(), max_passes: 3).graph.node_count == 141
  left = shrink(shape.condensed(), max_passes: 2)
  expect left.graph.node_count > 4900 and is_exact(shape, left)
}
