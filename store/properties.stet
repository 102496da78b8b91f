// The properties of all script objects, in one arena. Each object has a run of cells whose capacity
// is a power of two, and a run that's given up goes to the next object that needs that capacity.

import ./slots { no_slot }
import ./strings { Strings }

// An object with more properties than this finds them by hashing, and the rest by scanning.
const max_scanned = 8

pub type Value = number(Int) | text(Str) | object(u32)

// Where an object's cells are.
pub data Span { start: u32 = 0, end: u32 = 0 }

// All that a tracer needs, kept apart from the cells so that it reads four bytes for each property.
// `targets` has the object that each cell refers to, or no_slot.
pub data References { spans: List<Span> = [], targets: List<u32> = [] }

pub fn References.of(self, object: u32) -> [u32] {
  span = @spans[object]
  @targets[span.start..span.end]
}

// For claims, each object's targets.
pub spec fn References.rows(self) -> [[u32]] {
  claim result.size == @spans.size

  @spans.map(span => if span.start <= span.end <= @targets.size {
    @targets[span.start..span.end]
  } else {
    []
  })
}

type Kind = number | text | object

// The payload is the number itself, a string's number or an object's slot.
type Cell { name: u32, kind: Kind, payload: Int }

pub type Properties {
  pub readonly references: References,
  cells: List<Cell>,
  capacities: List<u32>,
  // The starts of the unused runs, by the logarithm of their capacity.
  vacant_runs: List<List<u32>>,
  // For an object that's too large to scan, the offset in its run of each name.
  offsets: Map<(u32, u32), u32>,
  strings: Strings,
}

pub fn Properties.new() -> Properties {
  Properties {
    references: References {},
    cells: [],
    capacities: [],
    vacant_runs: List.filled(32, List<u32>()),
    offsets: Map(),
    strings: Strings.new(),
  }
}

// Makes room for one more object, which has no properties.
pub fn Properties.add_object(edit self) {
  @references.spans.push(Span {})
  @capacities.push(0)
}

pub fn Properties.get(self, object: u32, name: Str) -> Value? {
  cell = @cells[try @find(object, name)]
  match cell.kind {
    :number => :number(cell.payload)
    :text => :text(@strings.text(u32(cell.payload)))
    :object => :object(u32(cell.payload))
  }
}

pub fn Properties.names(self, object: u32) -> List<Text> {
  span = @references.spans[object]
  @cells[span.start..span.end].map(cell => Text(@strings.text(cell.name)))
}

pub fn Properties.set(edit self, object: u32, name: Str, value: Value) {
  name_id = @strings.acquire(name)
  cell = match value {
    :number(number) => Cell { name: name_id, kind: :number, payload: number }
    :text(text) => Cell { name: name_id, kind: :text, payload: @strings.acquire(text) }
    :object(target) => Cell { name: name_id, kind: :object, payload: target }
  }

  existing = @find_id(object, name_id)
  if existing is some(replaced) { @release_strings(@cells[replaced]) }
  at = existing else @append(object, name_id)
  @cells[at] = cell
  @references.targets[at] = if value is :object(target) { target } else { no_slot }
}

// Returns false if there was no such property. The object's last property moves into the gap.
pub fn Properties.delete(edit self, object: u32, name: Str) -> Bool {
  at = @find(object, name) else return false
  span = @references.spans[object]
  last = span.end - 1
  if span.end - span.start == max_scanned + 1 {
    @unindex(object)
  } else if span.is_indexed() {
    @offsets[(object, @cells[last].name)] = at - span.start
    @offsets.swap_remove((object, @cells[at].name))
  }

  @release_strings(@cells[at])
  @cells[at] = @cells[last]
  @references.targets[at] = @references.targets[last]
  @references.spans[object].end = last
  true
}

// Deletes all of an object's properties, and gives up its run.
pub fn Properties.clear(edit self, object: u32) {
  span = @references.spans[object]
  if span.is_indexed() { @unindex(object) }
  for at in span.start..span.end { @release_strings(@cells[at]) }
  @vacate_run(object)
  @references.spans[object] = Span {}
  @capacities[object] = 0
}

fn Span.is_indexed(self) -> Bool { @end - @start > max_scanned }

fn Properties.find(self, object: u32, name: Str) -> u32? {
  @find_id(object, try @strings.find(name))
}

fn Properties.find_id(self, object: u32, name: u32) -> u32? {
  span = @references.spans[object]
  if span.is_indexed() { return span.start + try @offsets.get((object, name)) }
  span.start + u32(try @cells[span.start..span.end].find_where(cell => cell.name == name))
}

// Adds a cell for a name that the object doesn't have, and returns where it is.
fn Properties.append(edit self, object: u32, name: u32) -> u32 {
  size = @references.spans[object].end - @references.spans[object].start
  if size == @capacities[object] { @move_to_run(object, max(2 * size, 2)) }
  @references.spans[object].end += 1
  span = @references.spans[object]
  @cells[span.start + size].name = name
  if span.is_indexed() {
    first_unindexed: u32 = if size == max_scanned { 0 } else { size }
    for offset in first_unindexed..=size {
      @offsets[(object, @cells[span.start + offset].name)] = offset
    }
  }

  span.start + size
}

fn Properties.move_to_run(edit self, object: u32, capacity: u32) {
  start = @vacant_runs[capacity.trailing_zeros()].pop() else {
    if @cells.size + capacity > no_slot { panic("the script heap has run out of 32-bit addresses") }
    @cells.grow_by(capacity, Cell { name: 0, kind: :number, payload: 0 })
    @references.targets.grow_by(capacity, no_slot)
    u32(@cells.size - capacity)
  }

  span = @references.spans[object]
  size = span.end - span.start
  @cells.copy_items(span.start, start, size)
  @references.targets.copy_items(span.start, start, size)
  @vacate_run(object)
  @references.spans[object] = Span { start, end: start + size }
  @capacities[object] = capacity
}

fn Properties.vacate_run(edit self, object: u32) {
  capacity = @capacities[object]
  if capacity > 0 {
    @vacant_runs[capacity.trailing_zeros()].push(@references.spans[object].start)
  }
}

fn Properties.unindex(edit self, object: u32) {
  span = @references.spans[object]
  for cell in @cells[span.start..span.end] { @offsets.swap_remove((object, cell.name)) }
}

fn Properties.release_strings(edit self, cell: Cell) {
  @strings.release(cell.name)
  if cell.kind == :text { @strings.release(u32(cell.payload)) }
}
