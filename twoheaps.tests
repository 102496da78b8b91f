// What a caller can't see: how much room the heaps have taken.

import ./support/scenes { open_gallery, rooted_weak_map }

fn Heaps.room(self) -> (Size, Size, Size) {
  (@script.slots.end(), @panels.slots.end(), @script.properties.references.targets.size)
}

// Opens a few galleries, each with names and texts that no other has, and closes them again.
fn browse(edit heaps: Heaps, round: Int) {
  galleries = List.filled_by(3, _ => open_gallery(edit heaps))
  for gallery in galleries {
    for n in 0..12 {
      heaps.set(gallery.listener, "photo {round} {n}", :text("seen {round}"))
    }

    heaps.release(gallery.panel)
  }

  expect heaps.collect().freed_panels.size == 6
}

test "opening, closing and collecting galleries over and over needs no more room" {
  var heaps = Heaps.new()
  browse(edit heaps, 0)
  browse(edit heaps, 1)
  room = heaps.room()
  expect room.0 == 6 and room.1 == 6
  for round in 2..300 {
    browse(edit heaps, round)
    expect heaps.room() == room
  }
}

test "the entries of freed keys leave nothing behind, in any map" {
  var heaps = Heaps.new()
  maps = List.filled_by(3, _ => rooted_weak_map(edit heaps))
  for round in 0..100 {
    key = heaps.new_object()
    heaps.set_entry(heaps.new_weak_map(), maps[0], :object(heaps.new_weak_reference(key)))
    for map in maps { heaps.set_entry(map, key, :text("seen {round}")) }
    heaps.collect()
    weak = heaps.script.weak
    expect weak.entries.is_empty() and weak.targets.is_empty() and weak.sizes.size == 3
    expect heaps.room() == (6, 0, 0)
  }
}
