// The properties of all script objects, in one arena. Each object has a run of cells whose capacity
// is a power of two, and a run that's given up goes to the next object that needs that capacity.

part proofs/properties

import ../values { Object, Value }
import ./slots { Slots, no_slot }
import ./strings { Strings }

// An object with more properties than this finds them by hashing, and the rest by scanning.
const max_scanned = 8

// Where an object's cells are.
pub data Span { start: u32 = 0, end: u32 = 0 }

// All that a tracer needs, kept apart from the cells so that it reads four bytes for each property.
// `targets` has the object that each cell refers to, or no_slot.
pub data References { spans: List<Span> = [], targets: List<u32> = [] }

pub fn References.of(self, object: u32) -> [u32] {
  span = @spans[object]
  @targets[span.start..span.end]
}

// For claims, each object's targets.
pub spec fn References.rows(self) -> [[u32]] {
  claim result.size == @spans.size

  @spans.map(span => if span.start <= span.end <= @targets.size {
    @targets[span.start..span.end]
  } else {
    []
  })
}

type Kind = number | text | object

// The payload is the number itself, a string's number or an object's slot.
type Cell { name: u32, kind: Kind, payload: Int }

pub type Properties {
  pub readonly references: References,
  cells: List<Cell>,
  capacities: List<u32>,
  // The starts of the unused runs, by the logarithm of their capacity.
  vacant_runs: List<List<u32>>,
  // For an object that's too large to scan, the offset in its run of each name.
  offsets: Map<(u32, u32), u32>,
  strings: Strings,
  owners: ProofOnly<List<Owner>>,
}

// A property as claims see it.
pub spec data Property { name: List<u8>, value: Content }

pub spec type Content = number(Int) | text(List<u8>) | object(Int)

pub spec fn content_of(value: Value) -> Content {
  match value {
    :number(number) => :number(number)
    :text(text) => :text(text.bytes)
    :object(object) => :object(object.handle.slot)
  }
}

// Each object's properties.
pub spec fn Properties.all(self) -> [[Property]] {
  claim result.size == @references.spans.size

  @rows().map(row => properties_of(@strings, row))
}

// Each method needs this, and makes it true again before it returns.
pub spec fn Properties.is_sound(self) -> Bool {
  opaque
  @is_arranged() and are_targets(@rows(), @references.rows()) and are_counted(@strings, @rows())
}

// No other object's properties have changed.
pub spec fn Properties.only_changed(self, earlier: Properties, object: Int) -> Bool {
  @all().size == earlier.all().size
    and every other, own in earlier.all() { other == object or @all()[other] == own }
}

// The references that the tracer and the collector follow are the properties that hold objects.
pub proof fn references_are_properties(properties: Properties) {
  require properties.is_sound()
  claim every object, own in properties.all() {
    properties.references.rows()[object].size == own.size and every at, property in own {
      properties.references.rows()[object][at]
        == if property.value is :object(target) { target } else { no_slot }
    }
  }
}

pub fn Properties.new() -> Properties {
  claim result.is_sound() and result.all().is_empty()

  Properties {
    references: References {},
    cells: [],
    capacities: [],
    vacant_runs: List.filled(32, List<u32>()),
    offsets: Map(),
    strings: Strings.new(),
    owners: proof_only([]),
  }
}

// Makes room for one more object, which has no properties.
pub fn Properties.add_object(edit self) {
  proved require @is_sound() and @all().size < no_slot
  claim @is_sound() and @all() == (old self).all() + [[]]

  @references.spans.push(Span {})
  @capacities.push(0)
}

// A cell only has room for an object's slot, so the rest of its handle comes from `slots`.
pub fn Properties.get(self, object: u32, name: Str, slots: Slots) -> Value? {
  proved require @is_sound() and object < @all().size
  claim if result is some(value) {
    @all()[object].has(Property { name: name.bytes, value: content_of(value) })
  }

  claim every property in @all()[object] {
    if property.name == name.bytes {
      result is some(value) and content_of(value) == property.value
    }
  }

  claim if result is some(:object(target)) { target.handle == slots.handle(target.handle.slot) }

  at = try @find(object, name)
  cell = @cells[at]
  prove @all()[object][at - @references.spans[object].start] == cell.property(@strings)
  match cell.kind {
    :number => :number(cell.payload)
    :text => :text(@strings.text(u32(cell.payload)))
    :object => :object(Object { handle: slots.handle(u32(cell.payload)) })
  }
}

pub fn Properties.names(self, object: u32) -> List<Text> {
  span = @references.spans[object]
  @cells[span.start..span.end].map(cell => Text(@strings.text(cell.name)))
}

pub fn Properties.set(edit self, object: u32, name: Str, value: Value) {
  spec property = Property { name: name.bytes, value: content_of(value) }

  proved require @is_sound() and object < @all().size
  claim @is_sound() and @only_changed(old self, object) and @all()[object].has(property)
  claim every was in (old self).all()[object] { was.name == name.bytes or @all()[object].has(was) }

  claim every now in @all()[object] { now == property or (old self).all()[object].has(now) }

  spec rows = @rows()
  name_id = @strings.acquire(name)
  cell = match value {
    :number(number) => Cell { name: name_id, kind: :number, payload: number }
    :text(text) => Cell { name: name_id, kind: :text, payload: @strings.acquire(text) }
    :object(target) => Cell { name: name_id, kind: :object, payload: target.handle.slot }
  }

  prove @rows() == rows
    and @strings.keeps_texts(old @strings)
    and cell.property(@strings) == property
  prove every id: Int { @strings.uses(id) == (old @strings).uses(id) + cell.uses(id) }
  spec acquired = @strings
  proof row_is_counted(old @strings, rows, object)
  existing = @find_id(object, name_id)
  if existing is some(replaced) { release_strings(edit @strings, @cells[replaced]) }
  prove @rows() == rows and @is_arranged()
  at = existing else @append(object, name_id)
  spec offset = at - @references.spans[object].start
  spec row = if existing is none {
    rows[object] + [cell]
  } else {
    rows[object].with_item_at(offset, cell)
  }

  @write(object, at, cell, if value is :object(target) { target.handle.slot } else { no_slot })
  prove @rows() == rows.with_item_at(object, row)
  prove every id: Int {
    @strings.uses(id) == (old @strings).uses(id) - uses_in(rows[object], id) + uses_in(row, id)
  }

  proof counts_follow(@strings, old @strings, rows, object, row)
  proof row_is_counted(@strings, @rows(), object)
  prove indexes(@offsets, object, row)
  prove is_index(@offsets, @rows())
  prove are_targets(@rows(), @references.rows())
  proof property_is_set(@strings, acquired, old @strings, rows[object], row, offset, cell)
  prove @all()[object] == properties_of(@strings, row)
  prove (old self).all()[object] == properties_of(old @strings, rows[object])
}

// Returns false if there was no such property. The object's last property moves into the gap.
pub fn Properties.delete(edit self, object: u32, name: Str) -> Bool {
  proved require @is_sound() and object < @all().size
  claim @is_sound() and @only_changed(old self, object)
  claim every was in (old self).all()[object] { was.name == name.bytes or @all()[object].has(was) }

  claim every now in @all()[object] { now.name != name.bytes and (old self).all()[object].has(now) }

  at = @find(object, name) else return false
  span = @references.spans[object]
  last = span.end - 1
  spec rows = @rows()
  spec offset = at - span.start
  spec size = rows[object].size
  spec row = rows[object].with_item_at(offset, rows[object][size - 1])[..size - 1]
  prove indexes(@offsets, object, rows[object])
    and @cells[at] == rows[object][offset]
    and @cells[last] == rows[object][size - 1]
  if span.end - span.start == max_scanned + 1 {
    unindex(edit @offsets, object, @cells[span.start..span.end])
  } else if span.is_indexed() {
    @offsets[(object, @cells[last].name)] = at - span.start
    @offsets.swap_remove((object, @cells[at].name))
  }

  proof index_follows(@offsets, old @offsets, rows, object, row)
  release_strings(edit @strings, @cells[at])
  @write(object, at, @cells[last], @references.targets[last])
  @shorten(object, last)
  prove @rows() == rows.with_item_at(object, row)

  proof counts_follow(@strings, old @strings, rows, object, row)
  prove are_targets(@rows(), @references.rows())
  prove every i, now in @all()[object] {
    now == (old self).all()[object][if i == offset { size - 1 } else { i }]
  }

  prove every i, was in (old self).all()[object] {
    i == offset or was == @all()[object][if i == size - 1 { offset } else { i }]
  }

  true
}

// Deletes all of an object's properties, and gives up its run.
pub fn Properties.clear(edit self, object: u32) {
  proved require @is_sound() and object < @all().size
  claim @is_sound() and @only_changed(old self, object) and @all()[object].is_empty()

  spec rows = @rows()
  span = @references.spans[object]
  if span.is_indexed() { unindex(edit @offsets, object, @cells[span.start..span.end]) }
  proof index_follows(@offsets, old @offsets, rows, object, [])
  for at, cell in @cells[span.start..span.end] {
    invariant every id: Int {
      @strings.uses(id) == (old @strings).uses(id) - uses_in(rows[object][..at], id)
    }

    release_strings(edit @strings, cell)
  }

  @vacate_run(object)
  @references.spans[object] = Span {}
  @capacities[object] = 0
  prove @rows() == rows.with_item_at(object, [])
  prove @references.rows() == (old @references).rows().with_item_at(object, [])
  proof counts_follow(@strings, old @strings, rows, object, [])
}

fn Span.is_indexed(self) -> Bool { @end - @start > max_scanned }

fn Properties.find(self, object: u32, name: Str) -> u32? {
  spec span = @references.spans[object]

  proved require @is_sound() and object < @all().size
  claim if result is some(at) {
    span.start <= at < span.end and @all()[object][at - span.start].name == name.bytes
  }

  claim every offset, property in @all()[object] {
    if property.name == name.bytes { result is some(at) and at == span.start + offset }
  }

  proof row_is_counted(@strings, @rows(), object)
  @find_id(object, try @strings.find(name))
}

fn Properties.find_id(self, object: u32, name: u32) -> u32? {
  spec start = @references.spans[object].start

  proved require @is_arranged() and object < @rows().size
  claim if result is some(at) {
    0 <= at - start < @rows()[object].size and @rows()[object][at - start].name == name
  }

  claim every offset, cell in @rows()[object] {
    if cell.name == name { result is some(at) and at == start + offset }
  }

  span = @references.spans[object]
  if span.is_indexed() { return span.start + try @offsets.get((object, name)) }
  span.start + u32(try @cells[span.start..span.end].find_where(cell => cell.name == name))
}

inline fn Properties.write(edit self, object: u32, at: u32, cell: Cell, target: u32) {
  spec span = old @references.spans[object]

  proved require @is_laid_out() and object < @rows().size and span.start <= at < span.end
  claim @is_laid_out() and @only_moved(old self) and @references.spans == old @references.spans
  claim @rows() == (old self).rows()
    .with_item_at(object, (old self).rows()[object].with_item_at(at - span.start, cell))
  claim @references.rows() == (old @references).rows()
    .with_item_at(object, (old @references).rows()[object].with_item_at(at - span.start, target))

  @cells[at] = cell
  @references.targets[at] = target
  prove every other, run in @references.spans {
    other == object or not (run.start <= at < run.end)
  } by {
    prove @owners[at] == :object(object)
  }
}

inline fn Properties.shorten(edit self, object: u32, end: u32) {
  spec span = old @references.spans[object]

  proved require @is_laid_out() and object < @rows().size and span.start <= end <= span.end
  claim @is_laid_out() and @only_moved(old self)
  claim @rows()
    == (old self).rows().with_item_at(object, (old self).rows()[object][..end - span.start])
  claim @references.rows() == (old @references).rows()
    .with_item_at(object, (old @references).rows()[object][..end - span.start])

  @references.spans[object].end = end
}

// Adds a cell for a name that the object doesn't have, and returns where it is.
fn Properties.append(edit self, object: u32, name: u32) -> u32 {
  spec rows = (old self).rows()
  spec targets = (old @references).rows()

  proved require @is_arranged() and object < rows.size
  proved require every cell in rows[object] { cell.name != name }
  claim @is_arranged() and identical(@strings, old @strings) and @rows().size == rows.size
  claim result == @references.spans[object].start + rows[object].size
  claim result < @cells.size and @cells[result].name == name
  claim @rows() == rows.with_item_at(object, rows[object] + [@cells[result]])
  claim @references.rows()
    == targets.with_item_at(object, targets[object] + [@references.targets[result]])

  size = @references.spans[object].end - @references.spans[object].start
  if size == @capacities[object] {
    capacity = max(2 * size, 2)
    proof doubles_to_run_size(size)
    @move_to_run(object, capacity)
  }

  spec moved = self
  @references.spans[object].end += 1
  span = @references.spans[object]
  @cells[span.start + size].name = name
  spec end = span.start + size
  spec row = rows[object] + [@cells[end]]
  prove every other, run in @references.spans {
    other == object or not (run.start <= end < run.end)
  } by {
    prove @owners[end] == :object(object)
  }

  prove @rows() == moved.rows().with_item_at(object, row)
  prove @references.rows()
    == moved.references.rows().with_item_at(object, targets[object] + [@references.targets[end]])
  prove indexes(@offsets, object, rows[object])
  if span.is_indexed() {
    index_last(edit @offsets, object, @cells[span.start..span.end])
  }

  proof index_follows(@offsets, old @offsets, rows, object, row)
  span.start + size
}

fn Properties.move_to_run(edit self, object: u32, capacity: u32) {
  proved require @is_laid_out() and object < @rows().size
  proved require is_run_size(capacity) and capacity >= @capacities[object]
  claim @is_laid_out() and @only_moved(old self) and @capacities[object] == capacity
  claim @rows() == (old self).rows() and @references.rows() == (old @references).rows()

  start = @take_run(capacity)
  spec taken = self
  span = @references.spans[object]
  size = span.end - span.start
  @cells.copy_items(span.start, start, size)
  @references.targets.copy_items(span.start, start, size)
  @vacate_run(object)
  @references.spans[object] = Span { start, end: start + size }
  @capacities[object] = capacity
  @owners = proof_only(given_to(@owners, :object(object), start, capacity))
  prove every other, run in taken.references.spans {
    every at in run.start..run.start + taken.capacities[other] {
      taken.owners[at] == :object(other) and not (start <= at < start + capacity)
    }
  }

  proof copy_keeps_rows(@cells, taken.cells, @references.spans, taken.references.spans, object)
}

// Takes an unused run, or else makes one at the end of the arena, and returns its start.
inline fn Properties.take_run(edit self, capacity: u32) -> u32 {
  proved require @is_laid_out() and is_run_size(capacity)
  claim @is_laid_out() and @only_moved(old self) and owns(@owners, :taken, result, capacity)
  claim @references.spans == old @references.spans and @capacities == old @capacities
  claim @rows() == (old self).rows() and @references.rows() == (old @references).rows()

  if @vacant_runs[capacity.trailing_zeros()].pop() is some(start) {
    @owners = proof_only(given_to(@owners, :taken, start, capacity))
    return start
  }

  if @cells.size + capacity > no_slot { panic("the script heap has run out of 32-bit addresses") }
  @cells.grow_by(capacity, Cell { name: 0, kind: :number, payload: 0 })
  @references.targets.grow_by(capacity, no_slot)
  @owners = proof_only(@owners + range_list(0, capacity).map(_ => Owner.taken))
  u32(@cells.size - capacity)
}

fn Properties.vacate_run(edit self, object: u32) {
  spec start = old @references.spans[object].start

  proved require object < @capacities.size == @references.spans.size
    and are_vacant(@owners, @vacant_runs)
  proved require @capacities[object] == 0 or is_run_size(@capacities[object])
  proved require owns(@owners, :object(object), start, @capacities[object])
  claim identical(self, Properties { ..old self, vacant_runs: @vacant_runs, owners: @owners })
  claim are_vacant(@owners, @vacant_runs) and @owners.size == old @owners.size
  claim every at, owner in old @owners { owner == :object(object) or @owners[at] == owner }

  capacity = @capacities[object]
  if capacity > 0 {
    class = capacity.trailing_zeros()
    @vacant_runs[class].push(@references.spans[object].start)
    @owners =
      proof_only(given_to(@owners, :vacant(class, @vacant_runs[class].size - 1), start, capacity))
  }
}

// Indexes a large object's last cell, and the others too if that one is what made it large.
fn index_last(edit offsets: Map<(u32, u32), u32>, object: u32, cells: [Cell]) {
  proved require cells.size > max_scanned and indexes(offsets, object, cells[..cells.size - 1])
  proved require every at in 0..cells.size - 1 { cells[at].name != cells[cells.size - 1].name }
  claim indexes(offsets, object, cells) and differ_at(offsets, old offsets, object)

  first_unindexed = if cells.size == max_scanned + 1 { 0 } else { cells.size - 1 }
  for offset in first_unindexed..cells.size {
    invariant every at in 0..offset {
      offsets.get((object, cells[at].name)) is some(known) and known == at
    }

    invariant every name: u32 {
      if offsets.get((object, name)) is some(at) { at < offset and cells[at].name == name }
    }

    offsets[(object, cells[offset].name)] = u32(offset)
  }
}

fn unindex(edit offsets: Map<(u32, u32), u32>, object: u32, cells: [Cell]) {
  proved require indexes(offsets, object, cells)
  claim differ_at(offsets, old offsets, object)
    and every name: u32 { offsets.get((object, name)) is none }

  for done, cell in cells {
    invariant every name: u32 {
      if offsets.get((object, name)) is some(at) {
        done <= at < cells.size and cells[at].name == name
      }
    }

    offsets.swap_remove((object, cell.name))
  }
}

fn release_strings(edit strings: Strings, cell: Cell) {
  claim strings.keeps_texts(old strings)
  claim every id: Int { strings.uses(id) == (old strings).uses(id) - cell.uses(id) }

  strings.release(cell.name)
  if cell.kind == :text { strings.release(u32(cell.payload)) }
}
