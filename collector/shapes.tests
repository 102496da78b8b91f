// Script heaps for tests to condense, and the plain search that judges the results.

import random
import ../store/properties { References, Span }
import ../store/slots { no_slot }
import ./condense { Condensation, condense }

// `edges` has the objects that each object refers to.
pub data Shape { edges: List<List<u32>>, boundary: List<u32>, roots: List<u32> = [] }

pub fn Shape.condensed(self) -> Condensation {
  var heap = References {}
  for targets in @edges {
    start = u32(heap.targets.size)
    heap.targets.push(no_slot)  // Each object also has a property that isn't a reference.
    heap.targets.extend(targets)
    heap.spans.push(Span { start, end: u32(heap.targets.size) })
  }

  condense(heap, @boundary, @roots)
}

// Most references lead to a later object, since cycles everywhere would leave a single component.
pub fn random_shape(seed: u32, max_objects: Int, max_boundary: Int) -> Shape {
  var rng = random.new(seed)
  size = rng.between(1, max_objects)
  max_degree = rng.between(1, 5)
  reach = rng.between(1, size)
  backward_chance = F64(rng.below(4)) * 0.05
  var shape = Shape { edges: List.filled(size, List<u32>()), boundary: [] }
  for object in 0..size {
    for _ in 0..rng.between(0, max_degree) {
      step = if rng.chance(backward_chance) { -rng.below(reach) } else { rng.between(1, reach) }
      if 0 <= object + step < size { shape.edges[object].push(u32(object + step)) }
    }
  }

  for _ in 0..rng.between(0, max_boundary) { shape.boundary.push(u32(rng.below(size))) }
  for _ in 0..rng.below(4) { shape.roots.push(u32(rng.below(size))) }
  shape
}

fn Shape.reached(self, starts: [u32]) -> List<Bool> {
  var is_reached = List.filled(@edges.size, false), waiting = copy starts
  while waiting.pop() is some(object) {
    if not replace(edit is_reached[object], true) { waiting.extend(@edges[object]) }
  }

  is_reached
}

// Whether each boundary object, and the roots, reach the same boundary objects in both graphs.
pub fn is_exact(shape: Shape, condensed: Condensation) -> Bool {
  is_well_formed(condensed)
    and reach_alike(shape, shape.roots, condensed, condensed.root_node())
    and List.filled_by(shape.boundary.size, i => i).all(i => {
      reach_alike(shape, [shape.boundary[i]], condensed, condensed.boundary_nodes[i])
    })
}

fn reach_alike(shape: Shape, starts: [u32], condensed: Condensation, start_node: Size) -> Bool {
  in_heap = shape.reached(starts)
  in_graph = condensed.graph.reached([start_node])
  shape.boundary.map(object => in_heap[object])
    == condensed.boundary_nodes.map(node => in_graph[node])
}

fn is_well_formed(condensed: Condensation) -> Bool {
  for node in 0..condensed.graph.node_count {
    targets = condensed.graph.successors(node)
    if targets.any(target => target >= node) or Set.of(targets).size < targets.size { return false }
  }

  true
}
