import random

fn with_objects(count: Size) -> Properties {
  var properties = Properties.new()
  for _ in 0..count { properties.add_object() }
  properties
}

// The slots of the hundred objects that a property here may hold.
const all_slots = taken_slots(100)

fn taken_slots(count: Size) -> Slots {
  var taken = Slots.new()
  for _ in 0..count { _ = taken.acquire() }
  taken
}

fn object_value(slot: u32) -> Value { :object(Object { handle: all_slots.handle(slot) }) }

test "a property can be set, replaced by another kind, and deleted" {
  var properties = with_objects(2)
  properties.set(0, "cover", object_value(1))
  expect properties.get(0, "cover", all_slots) == object_value(1)
    and properties.references.of(0) == [1]
  expect properties.get(1, "cover", all_slots) is none
  properties.set(0, "cover", :text("cover"))
  expect properties.get(0, "cover", all_slots) == :text("cover")
    and properties.references.of(0) == [no_slot]
  expect properties.delete(0, "cover") and not properties.delete(0, "cover")
  expect properties.strings.count() == 0
}

test "a steady turnover of objects needs no more room" {
  var properties = with_objects(1)
  for round in 0..10 {
    for n in 0..20 { properties.set(0, "photo {round} {n}", :number(n)) }
    properties.clear(0)
    expect properties.cells.size == 2 + 4 + 8 + 16 + 32
  }
}

fn value_for(n: Int) -> Value {
  match n % 3 {
    0 => :number(-n)
    1 => :text(if n % 2 == 0 { "1" } else { "silk" })
    else => object_value(u32(n))
  }
}

// With twice max_scanned names, and as many deletions as additions, objects keep crossing the size
// at which they're indexed.
test "objects behave like separate maps" (seed: u32) {
  var rng = random.new(seed), properties = with_objects(3), model = List.filled(3, Map<Text, Int>())
  for _ in 0..300 {
    object = u32(rng.below(3))
    name = "{rng.below(2 * max_scanned)}"
    match rng.below(100) {
      0 => {
        properties.clear(object)
        model[object].clear()
      }
      1..=40 =>
        expect properties.delete(object, name) == (model[object].swap_remove(name) is not none)
      else => {
        n = rng.below(100)
        properties.set(object, name, value_for(n))
        model[object][name] = n
      }
    }

    expect properties.get(object, name, all_slots) == model[object].get(name).map(n => value_for(n))
  }

  for object, expected in model {
    expect properties.names(u32(object)).sorted() == expected.keys().sorted()
    expect expected.all((name, n) => properties.get(u32(object), name, all_slots) == value_for(n))
    targets = expected.map((_, n) => if n % 3 == 2 { u32(n) } else { no_slot })
    expect properties.references.of(u32(object)).sorted() == targets.sorted()
    properties.clear(u32(object))
  }

  expect properties.strings.count() == 0 and properties.offsets.is_empty()
}
