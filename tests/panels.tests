import random
import twoheaps { Heaps }
import ../support/scenes { add_child }

test "the last release frees a tree at once, apart from what's held from elsewhere" {
  var heaps = Heaps.new()
  gallery = heaps.new_panel()
  strip = add_child(edit heaps, gallery)
  photo = add_child(edit heaps, strip)
  heaps.retain(photo)
  expect heaps.reference_count(photo) == 2
  heaps.release(gallery)
  expect not heaps.has_panel(gallery) and not heaps.has_panel(strip)
  expect heaps.reference_count(photo) == 1 and heaps.parent(photo) is none
}

test "children keep their order as they're moved and detached" {
  var heaps = Heaps.new()
  gallery = heaps.new_panel()
  first = add_child(edit heaps, gallery)
  second = add_child(edit heaps, gallery)
  third = add_child(edit heaps, gallery)
  heaps.append_child(gallery, first)
  expect heaps.children(gallery) == [second, third, first]
  heaps.append_child(second, third)
  expect heaps.children(gallery) == [second, first] and heaps.parent(third) == second
  expect heaps.detach(second) and not heaps.detach(gallery)
  expect heaps.children(gallery) == [first] and heaps.panel_count() == 2
}

test "a panel can't be put inside itself" {
  var heaps = Heaps.new()
  gallery = heaps.new_panel()
  photo = add_child(edit heaps, add_child(edit heaps, gallery))
  expect heaps.append_child(photo, gallery) fails :inside_itself
  expect heaps.append_child(photo, photo) fails :inside_itself
}

test "an append is refused just when the parent is inside the child, at any depth" (seed: u32) {
  var rng = random.new(seed), heaps = Heaps.new()
  panels = List.filled_by(60, _ => heaps.new_panel())
  spread = rng.between(1, 8)
  for at in 1..panels.size {
    heaps.append_child(panels[at - 1 - rng.below(min(spread, at))], panels[at])
  }

  for _ in 0..30 {
    parent = panels[rng.below(panels.size)]
    child = panels[rng.below(panels.size)]
    var above = parent
    while above != child { above = heaps.parent(above) else break }
    if above == child {
      expect heaps.append_child(parent, child) fails :inside_itself
    } else {
      heaps.append_child(parent, child)
      expect heaps.parent(child) == parent
    }
  }
}

test "a release can't take away a parent's count" {
  var heaps = Heaps.new()
  photo = add_child(edit heaps, heaps.new_panel())
  expect heaps.release(photo) fails :not_retained
  expect heaps.reference_count(photo) == 1
}

test "a cycle of links outlives its retains, until a link is removed" {
  var heaps = Heaps.new()
  gallery = heaps.new_panel()
  photo = add_child(edit heaps, gallery)
  heaps.add_link(photo, gallery)
  heaps.release(gallery)
  expect heaps.links(photo) == [gallery] and not heaps.remove_link(gallery, photo)
  expect heaps.remove_link(photo, gallery) and heaps.panel_count() == 0
}

test "a freed panel is refused" {
  var heaps = Heaps.new()
  gone = heaps.new_panel()
  heaps.release(gone)
  fresh = heaps.new_panel()
  expect heaps.retain(gone) fails :freed_panel
  expect heaps.append_child(fresh, gone) fails :freed_panel
  expect heaps.reference_count(fresh) == 1
}

test "100,000 cards that each come with a caption can be nested without a stall" {
  var heaps = Heaps.new()
  window = heaps.new_panel()
  var innermost = window
  for _ in 0..100_000 {
    card = heaps.new_panel()
    _ = add_child(edit heaps, card)
    heaps.append_child(innermost, card)
    heaps.release(card)
    innermost = card
  }

  expect heaps.append_child(innermost, window) fails :inside_itself
  heaps.release(window)
  expect heaps.panel_count() == 0
}
