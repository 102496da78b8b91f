// What the arena keeps true, so that a change to one object can't show in another.

part of properties

// Each object's cells.
spec fn Properties.rows(self) -> [[Cell]] {
  claim result.size == @references.spans.size

  @references.spans.map(span => if span.start <= span.end <= @cells.size {
    @cells[span.start..span.end]
  } else {
    []
  })
}

// Runs

// Who has a cell. Since a cell has one owner, no two runs overlap.
spec type Owner = object(Int) | vacant(Int, Int) | taken

spec fn owns(owners: [Owner], owner: Owner, start: Int, size: Int) -> Bool {
  0 <= start <= start + size <= owners.size
    and every at in start..start + size { owners[at] == owner }
}

spec fn given_to(owners: [Owner], owner: Owner, start: Int, size: Int) -> [Owner] {
  claim result.size == owners.size
  claim every at, was in owners {
    result[at] == if start <= at < start + size { owner } else { was }
  }

  range_list(0, owners.size).map(at => if start <= at < start + size { owner } else { owners[at] })
}

// The size of the runs in one list of `vacant_runs`.
spec fn run_size(class: Int) -> Int {
  opaque
  if 0 <= class < 32 { 1 << class } else { 0 }
}

spec fn is_run_size(capacity: u32) -> Bool {
  capacity > 0 and capacity == run_size(capacity.trailing_zeros())
}

proof fn doubles_to_run_size(capacity: u32) {
  require capacity == 0 or is_run_size(capacity), 2 * capacity <= no_slot
  claim is_run_size(u32(max(2 * capacity, 2)))
}

spec fn are_vacant(owners: [Owner], vacant_runs: [[u32]]) -> Bool {
  every class, starts in vacant_runs {
    every at, start in starts { owns(owners, :vacant(class, at), start, run_size(class)) }
  }
}

spec fn Properties.is_laid_out(self) -> Bool {
  @capacities.size == @references.spans.size <= no_slot
    and @cells.size == @references.targets.size == @owners.size
    and are_vacant(@owners, @vacant_runs)
    and every object, span in @references.spans {
      capacity = @capacities[object]
      (capacity == 0 or is_run_size(capacity))
        and span.start <= span.end <= span.start + capacity
        and owns(@owners, :object(object), span.start, capacity)
    }
}

// An object's items have been copied to where no other object has any.
proof fn copy_keeps_rows<T: Exact>(
  items: [T],
  earlier: [T],
  spans: [Span],
  old_spans: [Span],
  object: Int,
) {
  require items.size == earlier.size, 0 <= object < old_spans.size == spans.size

  from = old_spans[object]
  to = spans[object]

  require spans == old_spans.with_item_at(object, to)
  require to.start <= to.end <= items.size, to.end - to.start == from.end - from.start
  require every span in old_spans {
    span.start <= span.end <= items.size
      and every at in span.start..span.end { not (to.start <= at < to.end) }
  }

  require every at, item in items {
    identical(item, earlier[if to.start <= at < to.end { from.start + at - to.start } else { at }])
  }

  claim every other, was in old_spans {
    identical(items[spans[other].start..spans[other].end], earlier[was.start..was.end])
  }
}

// The strings and the index are as they were.
spec fn Properties.only_moved(self, earlier: Properties) -> Bool {
  identical(@strings, earlier.strings) and identical(@offsets, earlier.offsets)
}

spec fn Properties.is_arranged(self) -> Bool { @is_laid_out() and is_index(@offsets, @rows()) }

// What's kept beside the cells

spec fn Cell.target(self) -> Int {
  if @kind == :object { @payload } else { no_slot }
}

spec fn are_targets(rows: [[Cell]], targets: [[u32]]) -> Bool {
  rows.size == targets.size and every object, row in rows {
    targets[object].size == row.size
      and every at, cell in row { targets[object][at] == cell.target() }
  }
}

// No object has a name twice, and `offsets` has just the names of the large objects.
spec fn is_index(offsets: Map<(u32, u32), u32>, rows: [[Cell]]) -> Bool {
  rows.size <= no_slot
    and (every key, _ in offsets { key.0 < rows.size })
    and every object, row in rows { indexes(offsets, u32(object), row) }
}

spec fn indexes(offsets: Map<(u32, u32), u32>, object: u32, row: [Cell]) -> Bool {
  (every later in 0..row.size {
    every at in 0..later { row[at].name != row[later].name }
  })
    and (row.size <= max_scanned or every at, cell in row {
      offsets.get((object, cell.name)) is some(offset) and offset == at
    })
    and every name: u32 {
      if offsets.get((object, name)) is some(at) {
        row.size > max_scanned and at < row.size and row[at].name == name
      }
    }
}

spec fn differ_at(
  offsets: Map<(u32, u32), u32>,
  earlier: Map<(u32, u32), u32>,
  object: u32,
) -> Bool {
  every key: (u32, u32) { key.0 == object or offsets.get(key) == earlier.get(key) }
}

proof fn index_follows(
  offsets: Map<(u32, u32), u32>,
  earlier: Map<(u32, u32), u32>,
  rows: [[Cell]],
  object: u32,
  row: [Cell],
) {
  require is_index(earlier, rows),
    object < rows.size,
    differ_at(offsets, earlier, object),
    indexes(offsets, object, row)
  claim is_index(offsets, rows.with_item_at(object, row))
}

// Strings

spec fn Cell.uses(self, id: Int) -> Int {
  Int(@name == id) + Int(@kind == :text and @payload == id)
}

spec fn uses_in(row: [Cell], id: Int) -> Int {
  claim result >= 0

  row.sum(cell => cell.uses(id))
}

// A string's count is its number of uses, so none is forgotten while a cell has it.
spec fn are_counted(strings: Strings, rows: [[Cell]]) -> Bool {
  every id: Int { strings.uses(id) == rows.sum(row => uses_in(row, id)) }
}

proof fn row_is_counted(strings: Strings, rows: [[Cell]], object: Int) {
  require are_counted(strings, rows), 0 <= object < rows.size
  claim every id: Int { strings.uses(id) >= uses_in(rows[object], id) }
  claim every cell in rows[object] { cell.has_strings(strings) }
}

spec fn Cell.has_strings(self, strings: Strings) -> Bool {
  strings.uses(@name) > 0 and (@kind != :text or strings.uses(@payload) > 0)
}

// An object's cells have been replaced, and the counts have changed to match.
proof fn counts_follow(
  strings: Strings,
  earlier: Strings,
  rows: [[Cell]],
  object: Int,
  row: [Cell],
) {
  require are_counted(earlier, rows), 0 <= object < rows.size, strings.keeps_texts(earlier)
  require every id: Int {
    strings.uses(id) == earlier.uses(id) - uses_in(rows[object], id) + uses_in(row, id)
  }

  claim are_counted(strings, rows.with_item_at(object, row))
  claim every other, cells in rows {
    other == object or properties_of(strings, cells) == properties_of(earlier, cells)
  }

  claim every cell in row {
    if rows[object].has(cell) { cell.property(strings) == cell.property(earlier) }
  }

  new_rows = rows.with_item_at(object, row)
  prove every other, cells in rows {
    other == object or properties_of(strings, cells) == properties_of(earlier, cells)
  } by {
    row_is_counted(earlier, rows, other)
    row_is_counted(strings, new_rows, other)
  }

  row_is_counted(earlier, rows, object)
  row_is_counted(strings, new_rows, object)
}

// Properties

spec fn Cell.property(self, strings: Strings) -> Property {
  Property {
    name: strings.bytes(@name),
    value: match @kind {
      :number => :number(@payload)
      :text => :text(strings.bytes(@payload))
      :object => :object(@payload)
    },
  }
}

spec fn properties_of(strings: Strings, row: [Cell]) -> [Property] {
  row.map(cell => cell.property(strings))
}

// A cell has replaced the one with its name, or been added at the end. Its strings were acquired
// before any were released.
proof fn property_is_set(
  strings: Strings,
  acquired: Strings,
  earlier: Strings,
  was: [Cell],
  row: [Cell],
  offset: Int,
  cell: Cell,
) {
  require 0 <= offset <= was.size, offset == was.size or was[offset].name == cell.name
  require row == if offset == was.size { was + [cell] } else { was.with_item_at(offset, cell) }
  require strings.keeps_texts(acquired),
    acquired.keeps_texts(earlier),
    strings.keeps_texts(earlier),
    cell.has_strings(acquired)
  require (every each in was { each.has_strings(earlier) }),
    every each in row { each.has_strings(strings) }

  property = cell.property(acquired)

  claim properties_of(strings, row).has(property)
  claim every each in properties_of(earlier, was) {
    each.name == property.name or properties_of(strings, row).has(each)
  }

  claim every each in properties_of(strings, row) {
    each == property or properties_of(earlier, was).has(each)
  }

  prove row[offset] == cell and cell.property(strings) == property
  prove every at, each in was {
    at == offset or (row[at] == each and each.property(strings) == each.property(earlier))
  }
}
