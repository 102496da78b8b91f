// What a caller can't see: how much room the heaps have taken.

import ./tests/helpers { open_gallery }

fn Heaps.room(self) -> (Size, Size, Size) {
  (@script.slots.end(), @panels.slots.end(), @script.properties.references.targets.size)
}

// Opens a few galleries, each with names and texts that no other has, and closes them again.
fn browse(edit heaps: Heaps, round: Int) {
  galleries = List.filled_by(3, _ => open_gallery(edit heaps))
  for gallery in galleries {
    for n in 0..12 {
      heaps.set(gallery.listener, "photo {round} {n}", :text("seen {round}"))
    }

    heaps.release(gallery.panel)
  }

  expect heaps.collect().freed_panels.size == 6
}

test "opening, closing and collecting galleries over and over needs no more room" {
  var heaps = Heaps.new()
  browse(edit heaps, 0)
  browse(edit heaps, 1)
  room = heaps.room()
  expect room.0 == 6 and room.1 == 6
  for round in 2..300 {
    browse(edit heaps, round)
    expect heaps.room() == room
  }
}
