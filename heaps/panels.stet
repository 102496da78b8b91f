// The heap of panels, which counts references and frees a panel when its count reaches zero. It
// takes slots that are known to be in use.
//
// It can't see inside a script object. A panel has tokens for its listeners and its wrapper, which
// this module only stores and gives back.

part proofs/panels

import graph { Graph }
import ../collector/reach {
  add_edge, add_edges, count_in, end_row, lists, open_row, reaches_by_edges, way_has_first_edge,
  edge_is_a_way, reaches_itself, reaches_on, reaches_through, rows_of, spreads,
}
import ../store/slots { Slots, no_slot, present }

// Only claims can get one of these from outside this module.
pub type Record {
  // One for the parent, one for the wrapper, and one for each retain and each link to this panel.
  pub readonly count: Size = 0,
  // The part of the count that's the app's. It's only here so that a release too many is refused.
  pub readonly retains: Size = 0,
  // These five are weak, though a parent counts each of its children once.
  pub readonly parent: u32 = no_slot,
  first_child: u32 = no_slot,
  last_child: u32 = no_slot,
  previous: u32 = no_slot,
  next: u32 = no_slot,
  // What those pointers stand for.
  pub readonly children: ProofOnly<List<u32>> = proof_only([]),
  pub readonly wrapper: u32 = no_slot,
  pub readonly links: List<u32> = [],
  pub readonly listeners: List<u32> = [],
}

pub type PanelHeap {
  pub readonly slots: Slots,
  records: List<Record>,
  // Panels whose count has reached zero. Freeing from a list lets a tree be of any depth.
  unheld: List<u32>,
}
  claim is_tree(@records)

pub spec fn PanelHeap.all(self) -> [Record] { @records }

// How many links there are to a panel.
pub spec fn PanelHeap.links_to(self, panel: Int) -> Int { count_links(all_links(@records), panel) }

// What's left of a panel's count after its retains, its parent and the links to it.
pub spec fn PanelHeap.script_counts(self, panel: Int) -> Int {
  require 0 <= panel < @all().size

  record = @records[panel]
  record.count - record.retains - Int(record.parent != no_slot) - @links_to(panel)
}

// Each method needs this, and makes it true again before it returns. Every reference has its count,
// and the panels that exist are those with a count.
pub spec fn PanelHeap.is_sound(self) -> Bool { @is_freeing() and @unheld.is_empty() }

// No panel is new, none has gained a listener, and script's holds on them are as they were.
pub spec fn PanelHeap.keeps_boundary(self, earlier: PanelHeap) -> Bool {
  @slots.only_freed(earlier.slots)
    and @all().size == earlier.all().size
    and every panel, was in earlier.all() {
      @script_counts(panel) == earlier.script_counts(panel)
        and @all()[panel].wrapper == was.wrapper
        and every token in @all()[panel].listeners { was.listeners.has(token) }
    }
}

pub spec fn PanelHeap.retains(self) -> [Int] { @records.map(record => Int(record.retains)) }

pub spec fn Record.holds_same(self, other: Record) -> Bool {
  @children == other.children and @links == other.links and @listeners == other.listeners
}

pub fn PanelHeap.new() -> PanelHeap {
  claim result.is_sound() and result.all().is_empty()

  PanelHeap { slots: Slots.new(), records: [], unheld: [] }
}

// Makes a panel that's retained once.
pub fn PanelHeap.allocate(edit self) -> u32 {
  proved require @is_sound()
  claim @is_sound() and @slots.follows(old @slots)
  claim @slots.is_taken(result) and not (old @slots).is_taken(result)
  claim @all().size == max((old self).all().size, result + 1) and result <= (old self).all().size
  claim @all()[result].retains == 1
    and @script_counts(result) == 0
    and @all()[result].listeners.is_empty()
  claim every panel, was in (old self).all() {
    @script_counts(panel) == (old self).script_counts(panel)
      and (panel == result or (@slots.is_same(old @slots, panel) and @all()[panel] == was))
  }

  panel = @slots.acquire()
  proof no_links_beyond(all_links(@records), @records.size)
  if panel == @records.size { @records.push(Record {}) }
  prove every each: Int { @links_to(each) == (old self).links_to(each) } by {
    prove all_links(@records) == all_links(old @records)
      or all_links(@records) == all_links(old @records) + [[]]
  }

  spec links = all_links(@records)
  @records[panel].retains += 1
  @records[panel].count += 1
  prove all_links(@records) == links
  panel
}

pub fn PanelHeap.count(self, panel: u32) -> Size { @records[panel].count }

pub fn PanelHeap.retain(edit self, panel: u32) {
  proved require @is_sound() and @slots.is_taken(panel)
  claim @is_sound() and @keeps_boundary(old self) and identical(@slots, old @slots)
  claim @retains() == (old self).retains().with_item_at(panel, (old self).retains()[panel] + 1)

  @records[panel].retains += 1
  @records[panel].count += 1
}

// Returns false if the panel isn't retained.
pub fn PanelHeap.release(edit self, panel: u32) -> Bool {
  proved require @is_sound() and @slots.is_taken(panel)
  claim @is_sound() and @keeps_boundary(old self) and (result or identical(self, old self))
  claim result == ((old self).retains()[panel] > 0)
  claim @retains()
    == (old self).retains().with_item_at(panel, (old self).retains()[panel] - Int(result))

  if @records[panel].retains == 0 { return false }
  @records[panel].retains -= 1
  prove all_links(@records) == all_links(old @records)
  @drop_reference(panel)
  true
}

// Gives up one of a panel's counts, and frees all that this leaves unheld.
pub fn PanelHeap.drop_reference(edit self, panel: u32) {
  proved require @is_sound() and @has_spare_count(panel)
  claim @is_sound() and @has_only_freed(old self)
  claim every each in 0..@all().size {
    @script_counts(each) == (old self).script_counts(each) - Int(each == panel)
  }

  @decrement(panel)
  @free_unheld()
}

// Whether a panel has a count that none of its holders needs.
pub spec fn PanelHeap.has_spare_count(self, panel: Int) -> Bool {
  0 <= panel < @all().size and @script_counts(panel) > Int(@all()[panel].wrapper != no_slot)
}

// Every panel that's left holds all that it did.
pub spec fn PanelHeap.has_only_freed(self, earlier: PanelHeap) -> Bool {
  @slots.only_freed(earlier.slots)
    and @all().size == earlier.all().size
    and every panel, was in earlier.all() {
      now = @all()[panel]
      now.retains == was.retains
        and now.wrapper == was.wrapper
        and (now.holds_same(was) or not @slots.is_taken(panel))
    }
}

// The tree

pub fn PanelHeap.parent(self, panel: u32) -> u32? { present(@records[panel].parent) }

pub fn PanelHeap.children(self, panel: u32) -> List<u32> {
  claim panel < @records.size and result == @records[panel].children

  var children = List<u32>(), child = @records[panel].first_child
  while child != no_slot {
    invariant child == child_at(@records[panel].children, children.size)

    children.push(child)
    child = @records[child].next
  }

  children
}

// Adds an edge to each of a panel's children, without making a list of them.
fn PanelHeap.add_child_edges(self, panel: Size, edit graph: Graph) {
  spec children = @records[panel].children

  proved require panel < @records.size
  claim rows_of(graph) == rows_of(old graph) and open_row(graph) == open_row(old graph) + children
  claim graph.targets == old graph.targets + children

  spec var at = 0
  var child = @records[panel].first_child
  while child != no_slot {
    invariant 0 <= at <= children.size and child == child_at(children, at)

    add_edge(edit graph, child)
    child = @records[child].next
    spec at += 1
  }
}

// Whether going from parent to parent leads from a panel to the top, in any number of steps or
// none.
pub spec fn is_inside(records: [Record], panel: Int, top: Int) -> Bool {
  reaches_by_edges(parents_of(records), panel, top)
}

spec fn parents_of(records: [Record]) -> [[u32]] {
  records.map(record => if record.parent == no_slot { [] } else { [record.parent] })
}

// Returns false if that would put the child inside itself.
pub fn PanelHeap.append_child(edit self, parent: u32, child: u32) -> Bool {
  proved require @is_sound() and @slots.is_taken(parent) and @slots.is_taken(child)
  claim @is_sound() and @keeps_boundary(old self) and @retains() == (old self).retains()
  claim result or identical(self, old self)
  claim result == not is_inside((old self).all(), parent, child)
  claim if result { not is_inside(@all(), parent, child) } by {
    makes_no_cycle(@records, old @records, parent, child)
  }

  claim identical(@slots, old @slots) and every panel, was in (old self).all() {
    now = @all()[panel]
    now.links == was.links
      and now.listeners == was.listeners
      and if result {
        if panel == parent {
          now.children.last() == child
            and lacks_newest(now.children[..now.children.size - 1], was.children, child)
        } else {
          lacks_newest(now.children, was.children, child)
        }
      }
  }

  if @is_within(parent, child) { return false }
  ready_for_new_parent(edit @records, child)
  spec left = @records
  join_parent(edit @records, parent, child, no_slot)
  prove @records[parent].children[..left[parent].children.size] == left[parent].children
  prove all_links(@records) == all_links(old @records)
  true
}

// Returns false if the panel has no parent.
pub fn PanelHeap.detach(edit self, panel: u32) -> Bool {
  proved require @is_sound() and @slots.is_taken(panel)
  claim @is_sound() and @keeps_boundary(old self) and @retains() == (old self).retains()
  claim result == ((old self).all()[panel].parent != no_slot)
  claim every each, was in (old self).all() {
    now = @all()[each]
    if @slots.is_taken(each) {
      now.links == was.links
        and now.listeners == was.listeners
        and lacks_newest(now.children, was.children, panel)
    }
  }

  if @parent(panel) is none { return false }
  leave_parent(edit @records, panel)
  prove all_links(@records) == all_links(old @records)
  @drop_reference(panel)
  true
}

// Searches up from the panel and down from the top by turns. Either search would settle it, so this
// is quick unless the panel is deep and there's also a lot inside the top.
pub fn PanelHeap.is_within(self, panel: u32, top: u32) -> Bool {
  proved require panel < @records.size and top < @records.size
  claim result == is_inside(@records, panel, top)

  // `below` is the child at `at` of the panel that was opened last.
  spec var opened = top
  spec var at = 0
  proof inside_by_child(@records, panel, top)
  var above = panel, below = @records[top].first_child, unopened = List<u32>()
  while above != top {
    invariant above < @records.size and (panel != top or above == top)
    invariant is_inside(@records, above, top) == is_inside(@records, panel, top)
    invariant opened < @records.size and is_inside(@records, opened, top)
    invariant 0 <= at <= @records[opened].children.size
      and below == child_at(@records[opened].children, at)
    invariant every each in unopened {
      each < @records.size and each != panel and is_inside(@records, each, top)
    }

    invariant if panel != top and is_inside(@records, panel, top) {
      is_inside_any(@records, panel, @records[opened].children[at..])
        or is_inside_any(@records, panel, unopened)
    }

    proof inside_by_parent(@records, above, top)
    above = @parent(above) else return false
    if below == panel { return true }
    if below == no_slot {
      next = unopened.pop() else return false
      below = @records[next].first_child
      spec opened = next
      spec at = 0

      // What's inside this panel is inside one of its children, so they can stand for it.
      proof inside_by_child(@records, panel, next)
    } else {
      unopened.push(below)
      below = @records[below].next
      spec at += 1
    }
  }

  true
}

// Leaves a panel with no parent, and with the count that its next parent will own. That's the old
// parent's if it had one, so a panel that's moved is never unheld on the way.
inline fn ready_for_new_parent(edit records: [Record], panel: u32) {
  if records[panel].parent == no_slot {
    records[panel].count += 1
  } else {
    leave_parent(edit records, panel)
  }
}

// Puts a child in a parent's list just before `next`, or at the end if that's no_slot. It leaves
// the child's count to the caller.
fn join_parent(edit records: [Record], parent: u32, child: u32, next: u32) {
  proved require is_tree(records) and child < records.size and records[child].parent == no_slot
  proved require parent < records.size
  proved require next == no_slot or (next < records.size and records[next].parent == parent)

  spec siblings = (old records)[parent].children
  spec at = position_of(siblings, next)

  claim is_tree(records) and differ_in_tree(records, old records)
  claim every panel, was in old records {
    records[panel].parent == (if panel == child { parent } else { was.parent })
      and records[panel].children
        == if panel == parent { inserted(siblings, at, child) } else { was.children }
  }

  prove 0 <= at <= siblings.size and next == child_at(siblings, at)
  previous = if next == no_slot { records[parent].last_child } else { records[next].previous }
  prove previous == child_at(siblings, at - 1)
  records[child].parent = parent
  make_neighbors(edit records, parent, previous, child)
  make_neighbors(edit records, parent, child, next)
  records[parent].children = proof_only(inserted(siblings, at, child))
  proof gap_is_filled(records, old records, parent, at, child)
  prove every panel in 0..records.size { lists_children(records, panel) }
  prove every panel, record in records {
    record.parent == no_slot
      or (record.parent < records.size and records[record.parent].children.has(u32(panel)))
  }
}

// Takes a child out of its parent's list, and leaves its count to the caller.
fn leave_parent(edit records: [Record], child: u32) {
  proved require is_tree(records) and child < records.size and records[child].parent != no_slot
  claim is_tree(records) and differ_in_tree(records, old records)
  claim every panel, was in old records {
    records[panel].parent == (if panel == child { no_slot } else { was.parent })
      and (panel == (old records)[child].parent or records[panel].children == was.children)
  }

  claim every panel, was in old records {
    lacks_newest(records[panel].children, was.children, child)
  }

  spec siblings = records[records[child].parent].children
  spec at = siblings.find_where(each => each == child) else 0
  prove 0 <= at < siblings.size and siblings[at] == child
  parent = replace(edit records[child].parent, no_slot)
  previous = replace(edit records[child].previous, no_slot)
  next = replace(edit records[child].next, no_slot)
  prove previous == child_at(siblings, at - 1) and next == child_at(siblings, at + 1)
  make_neighbors(edit records, parent, previous, next)
  records[parent].children = proof_only(siblings.without(at))
  proof gap_is_closed(records, old records, parent, at)
  prove every panel in 0..records.size { lists_children(records, panel) }

  prove every panel, record in records {
    record.parent == no_slot
      or (record.parent < records.size and records[record.parent].children.has(u32(panel)))
  }

  // Only the parent's list has changed.
  prove every panel, was in old records {
    records[panel].children == if panel == parent { siblings.without(at) } else { was.children }
  }

  proof leaves_one_list(old records, child, at)
}

// Points two of a parent's children at each other. Either may be no_slot, for that end of the list.
inline fn make_neighbors(edit records: [Record], parent: u32, left: u32, right: u32) {
  if left == no_slot { records[parent].first_child = right } else { records[left].next = right }
  if right == no_slot { records[parent].last_child = left } else { records[right].previous = left }
}

// Links

pub fn PanelHeap.links(self, panel: u32) -> [u32] { @records[panel].links }

pub fn PanelHeap.add_link(edit self, panel: u32, target: u32) {
  proved require @is_sound() and @slots.is_taken(panel) and @slots.is_taken(target)
  claim @is_sound() and @keeps_boundary(old self) and @retains() == (old self).retains()

  @records[panel].links.push(target)
  @records[target].count += 1
  proof links_replaced(@records, old @records, panel)
}

// Returns false if there's no such link.
pub fn PanelHeap.remove_link(edit self, panel: u32, target: u32) -> Bool {
  proved require @is_sound() and @slots.is_taken(panel)
  claim @is_sound() and @keeps_boundary(old self) and @retains() == (old self).retains()
  claim result == (old self).all()[panel].links.has(target)
  claim every each, was in (old self).all() {
    now = @all()[each]
    if @slots.is_taken(each) {
      now.children == was.children
        and now.listeners == was.listeners
        and if each == panel {
          lacks_newest(now.links, was.links, target)
        } else {
          now.links == was.links
        }
    }
  }

  was_there = remove_newest(edit @records[panel].links, target)
  proof links_replaced(@records, old @records, panel)
  if not was_there { return false }
  @drop_reference(target)
  true
}

// Script objects

pub fn PanelHeap.listeners(self, panel: u32) -> [u32] { @records[panel].listeners }

pub fn PanelHeap.add_listener(edit self, panel: u32, token: u32) {
  proved require @is_sound() and @slots.is_taken(panel)
  claim @is_sound() and identical(@slots, old @slots) and @retains() == (old self).retains()
  claim every each, was in (old self).all() {
    @script_counts(each) == (old self).script_counts(each)
      and @all()[each].wrapper == was.wrapper
      and @all()[each].listeners
        == if each == panel { was.listeners + [token] } else { was.listeners }
  }

  @records[panel].listeners.push(token)
}

// Returns false if there's no such listener.
pub fn PanelHeap.remove_listener(edit self, panel: u32, token: u32) -> Bool {
  proved require @is_sound() and @slots.is_taken(panel)
  claim @is_sound() and @keeps_boundary(old self) and @retains() == (old self).retains()

  was_there = remove_newest(edit @records[panel].listeners, token)
  was_there
}

pub fn PanelHeap.wrapper(self, panel: u32) -> u32? { present(@records[panel].wrapper) }

// The panel holds its wrapper from now on, and the wrapper has a count on the panel, which goes
// back by `drop_reference` once the wrapper is freed.
pub fn PanelHeap.adopt_wrapper(edit self, panel: u32, token: u32) {
  require @wrapper(panel) is none
  proved require @is_sound() and @slots.is_taken(panel)
  claim @is_sound() and identical(@slots, old @slots) and @retains() == (old self).retains()
  claim every each, was in (old self).all() {
    @script_counts(each) == (old self).script_counts(each) + Int(each == panel)
      and @all()[each].wrapper == (if each == panel { token } else { was.wrapper })
      and @all()[each].listeners == was.listeners
  }

  @records[panel].wrapper = token
  @records[panel].count += 1
}

// The tokens of the script objects that panels hold, once for each hold.
pub fn PanelHeap.held_tokens(self) -> List<u32> {
  claim @are_held(result, @all().size)

  var tokens = List<u32>()
  for record in @records {
    if record.wrapper != no_slot { tokens.push(record.wrapper) }
    tokens.extend(record.listeners)
  }

  tokens
}

// The tokens that a panel holds.
pub spec fn Record.tokens(self) -> [u32] {
  if @wrapper == no_slot { @listeners } else { [@wrapper] + @listeners }
}

// These are the tokens that the panels below `end` hold.
pub spec fn PanelHeap.are_held(self, tokens: [u32], end: Int) -> Bool {
  end <= @all().size
    and (every token in tokens {
      any panel in 0..end { @all()[panel].tokens().has(token) }
    })
    and every panel in 0..end {
      every token in @all()[panel].tokens() { tokens.has(token) }
    }
}

// Swapping

pub spec fn PanelHeap.is_linked_to(self, panel: u32) -> Bool {
  any record in @records { record.links.has(panel) }
}

// Whether a panel has a count besides its parent's and its wrapper's, from a retain or a link.
pub fn PanelHeap.is_retained_or_linked(self, panel: u32) -> Bool {
  proved require panel < @all().size and @script_counts(panel) == Int(@wrapper(panel) is not none)
  claim result == (@all()[panel].retains > 0 or @is_linked_to(panel)) by {
    links_are_counted(all_links(@records), panel)
  }

  @count(panel) > Int(@parent(panel) is not none) + Int(@wrapper(panel) is not none)
}

// Gives the gallery the placeholder's position, listeners and wrapper, and frees the placeholder.
pub fn PanelHeap.swap(edit self, placeholder: u32, gallery: u32) {
  proved require @is_sound() and @can_swap(placeholder, gallery)
  proved require not is_inside(@all(), placeholder, gallery)
  claim @is_sound() and @slots.only_freed(old @slots) and not @slots.is_taken(placeholder)
  claim @has_swapped(old self, placeholder, gallery)
  claim not is_inside(@all(), (old self).all()[placeholder].parent, gallery) by {
    parent = (old @records)[placeholder].parent
    inside_by_parent(old @records, placeholder, gallery)
    makes_no_cycle(@records, old @records, parent, gallery)
  }

  @move_position(placeholder, gallery)
  @move_script(placeholder, gallery)

  // The placeholder only has the count that its parent had, which nothing holds now.
  prove @records[placeholder].count == 1 and @script_counts(placeholder) == 1
  spec moved = self

  // This comes last, since what the placeholder lets go of may be all that holds its parent.
  @drop_reference(placeholder)
  proof gains_no_parent(self, moved)
  prove @records[placeholder].count == 0 by { gains_no_link(self, moved, placeholder) }
}

// Leaves the placeholder with no parent, but with the count that its parent had.
fn PanelHeap.move_position(edit self, placeholder: u32, gallery: u32) {
  proved require @is_sound() and @can_swap(placeholder, gallery)
  claim @is_sound() and identical(@slots, old @slots)
  claim @records[placeholder].count == (old @records)[placeholder].count
  claim every panel, was in old @records {
    now = @records[panel]
    @script_counts(panel) == (old self).script_counts(panel) + Int(panel == placeholder)
      and now.children == replaced(lacking(was.children, gallery), placeholder, gallery)
      and (panel == gallery
        or now.parent == if panel == placeholder { no_slot } else { was.parent })
      and now.retains == was.retains
      and now.wrapper == was.wrapper
      and now.links == was.links
      and now.listeners == was.listeners
  }

  ready_for_new_parent(edit @records, gallery)
  prove every panel, was in old @records {
    @records[panel].children == lacking(was.children, gallery)
  } by {
    lacks_the_only(@records[panel].children, was.children, gallery)
  }

  take_position(edit @records, placeholder, gallery)
  prove all_links(@records) == all_links(old @records)
}

// Hands the placeholder's listeners to the gallery, and its wrapper with the wrapper's count.
fn PanelHeap.move_script(edit self, placeholder: u32, gallery: u32) {
  proved require @is_sound() and @has_spare_count(placeholder) and @slots.is_taken(gallery)
  proved require placeholder != gallery
    and (@records[placeholder].wrapper == no_slot or @records[gallery].wrapper == no_slot)
  claim @is_sound() and identical(@slots, old @slots)
  claim all_links(@records) == all_links(old @records)
  claim every panel, was in old @records {
    now = @records[panel]
    gone = (old @records)[placeholder]
    gains = panel == gallery and gone.wrapper != no_slot
    loses = panel == placeholder and gone.wrapper != no_slot
    now == Record { ..was, count: now.count, wrapper: now.wrapper, listeners: now.listeners }
      and now.count == was.count + Int(gains) - Int(loses)
      and now.wrapper == (if gains { gone.wrapper } else if loses { no_slot } else { was.wrapper })
      and if panel != placeholder {
        now.listeners
          == if panel == gallery { was.listeners + gone.listeners } else { was.listeners }
      }
  }

  listeners = @records[placeholder].listeners.take()
  @records[gallery].listeners.extend(listeners)
  if present(replace(edit @records[placeholder].wrapper, no_slot)) is some(token) {
    @records[placeholder].count -= 1
    @records[gallery].wrapper = token
    @records[gallery].count += 1
  }

  prove all_links(@records) == all_links(old @records)
}

// Only its parent and its wrapper hold the placeholder, and at most one of the two has a wrapper.
pub spec fn PanelHeap.can_swap(self, placeholder: u32, gallery: u32) -> Bool {
  placeholder < @all().size
    and gallery < @all().size
    and placeholder != gallery
    and @slots.is_taken(gallery)
    and @all()[placeholder].parent != no_slot
    and @all()[placeholder].count == 1 + Int(@all()[placeholder].wrapper != no_slot)
    and (@all()[placeholder].wrapper == no_slot or @all()[gallery].wrapper == no_slot)
}

// The wrapper has moved with its count, and each panel that's left holds what a swap gives it.
pub spec fn PanelHeap.has_swapped(
  self,
  earlier: PanelHeap,
  placeholder: u32,
  gallery: u32,
) -> Bool {
  require placeholder < earlier.all().size

  gone = earlier.all()[placeholder]
  @all().size == earlier.all().size and every panel, was in earlier.all() {
    now = @all()[panel]
    gains = panel == gallery and gone.wrapper != no_slot
    loses = panel == placeholder and gone.wrapper != no_slot
    now.retains == was.retains
      and @script_counts(panel) == earlier.script_counts(panel) + Int(gains) - Int(loses)
      and now.wrapper == (if gains { gone.wrapper } else if loses { no_slot } else { was.wrapper })
      and if @slots.is_taken(panel) and panel != placeholder {
        now.children == replaced(lacking(was.children, gallery), placeholder, gallery)
          and now.links == was.links
          and now.listeners
            == if panel == gallery { was.listeners + gone.listeners } else { was.listeners }
      }
  }
}

// Puts a panel that has no parent where a child is, and leaves both their counts to the caller.
fn take_position(edit records: [Record], child: u32, successor: u32) {
  proved require is_tree(records) and child < records.size and records[child].parent != no_slot
  proved require successor < records.size and records[successor].parent == no_slot
  claim is_tree(records) and differ_in_tree(records, old records)
  claim records[child].parent == no_slot
    and records[successor].parent == (old records)[child].parent
  claim every panel, was in old records {
    records[panel].children == replaced(was.children, child, successor)
      and (panel == child or panel == successor or records[panel].parent == was.parent)
  }

  parent = records[child].parent
  join_parent(edit records, parent, successor, child)
  leave_parent(edit records, child)
  prove every panel, was in old records {
    records[panel].children == replaced(was.children, child, successor)
  } by {
    if panel == parent {
      takes_its_place(records[panel].children, was.children, child, successor)
    }
  }
}

pub spec fn lacking(items: [u32], item: u32) -> [u32] { items.filter(each => each != item) }

pub spec fn replaced(items: [u32], item: u32, successor: u32) -> [u32] {
  items.map(each => if each == item { successor } else { each })
}

// What the collector is told

// Each part has an entry for every slot, and a vacant slot has a count of zero.
pub data Census {
  counts: List<Size>,
  // The panels that each panel holds, as children or by links.
  held_panels: Graph,
  // The tokens that each panel holds. They aren't nodes, so this is only for its rows.
  held_tokens: Graph,
}

// A census tells of every count and every hold, and its held panels explain all of a panel's count
// but its retains and script's.
pub spec fn Census.is_of(self, heap: PanelHeap) -> Bool {
  @counts.size == @held_panels.node_count == @held_tokens.node_count == heap.all().size
    and heap.are_held(@held_tokens.targets, heap.all().size)
    and every panel, record in heap.all() {
      @counts[panel] == record.count
        and rows_of(@held_panels)[panel] == record.children + record.links
        and rows_of(@held_tokens)[panel] == record.tokens()
        and record.count
          == record.retains
            + heap.script_counts(panel)
            + rows_of(@held_panels).sum(row => count_in(row, panel))
    }
}

pub fn PanelHeap.census(self) -> Census {
  claim result.is_of(self)

  var census = Census { counts: [], held_panels: Graph.new(), held_tokens: Graph.new() }
  for panel, record in @records {
    invariant census.counts == @records[..panel].map(each => each.count)
    invariant rows_of(census.held_panels)
      == @records[..panel].map(each => each.children + each.links)
    invariant rows_of(census.held_tokens) == @records[..panel].map(each => each.tokens())
    invariant open_row(census.held_panels).is_empty() and open_row(census.held_tokens).is_empty()
    invariant @are_held(census.held_tokens.targets, panel)

    census.counts.push(record.count)
    @add_child_edges(panel, edit census.held_panels)
    add_edges(edit census.held_panels, record.links)
    end_row(edit census.held_panels)
    if record.wrapper != no_slot { add_edge(edit census.held_tokens, record.wrapper) }
    add_edges(edit census.held_tokens, record.listeners)
    end_row(edit census.held_tokens)
  }

  prove every panel, record in @records {
    rows_of(census.held_panels).sum(row => count_in(row, panel))
      == Int(record.parent != no_slot) + @links_to(panel)
  } by {
    holds_add_up(@records, rows_of(census.held_panels), panel, @records.size)
  }

  census
}

// Freeing

// A panel's children, and the panels that it links to, haven't been freed.
pub proof fn held_panels_exist(heap: PanelHeap) {
  require heap.is_sound()
  claim every record in heap.all() {
    every target in record.children + record.links { heap.slots.is_taken(target) }
  }

  prove every panel, record in heap.records {
    every target in record.links { heap.slots.is_taken(target) }
  } by {
    sum_without(all_links(heap.records), panel, row => count_in(row, target))
  }
}

// A panel that exists is retained, or held by script or by another panel.
pub proof fn has_a_holder(heap: PanelHeap, panel: Int) {
  require heap.is_sound(), heap.slots.is_taken(panel)
  claim heap.all()[panel].retains > 0
    or heap.script_counts(panel) > 0
    or any record in heap.all() { lists(record.children + record.links, panel) }

  if heap.links_to(panel) > 0 {
    prove any row in all_links(heap.records) { count_in(row, panel) > 0 }
  }
}

// Makes dead panels give up all that they hold. That frees them, apart from those that have a
// wrapper, which keep its count until the script heap frees it.
pub fn PanelHeap.unlink(edit self, dead: [u32]) {
  proved require @is_sound() and every panel in dead { panel < @all().size }
  claim @is_sound() and @slots.only_freed(old @slots) and @has_unlinked(old self, dead)

  for at, panel in dead {
    invariant @is_freeing()
      and identical(@slots, old @slots)
      and @has_unlinked(old self, dead[..at])

    @let_go(panel)
  }

  @free_unheld()
}

// The dead panels hold nothing, and the others that are left hold all that they did.
pub spec fn PanelHeap.has_unlinked(self, earlier: PanelHeap, dead: [u32]) -> Bool {
  @all().size == earlier.all().size and every panel, was in earlier.all() {
    now = @all()[panel]
    now.retains == was.retains
      and @script_counts(panel) == earlier.script_counts(panel)
      and if dead.has(u32(panel)) {
        now.holds_nothing()
      } else {
        now.wrapper == was.wrapper and (now.holds_same(was) or not @slots.is_taken(panel))
      }
  }
}

pub spec fn Record.holds_nothing(self) -> Bool {
  @children.is_empty() and @links.is_empty() and @listeners.is_empty() and @wrapper == no_slot
}

fn PanelHeap.decrement(edit self, panel: u32) {
  proved require @is_counted() and @has_spare_count(panel)
  claim @is_counted() and identical(@slots, old @slots) and @has_same_pending(old self)
  claim all_links(@records) == all_links(old @records)
  claim @records.size == old @records.size and every each, was in old @records {
    @records[each] == Record { ..was, count: @records[each].count }
      and @records[each].count == was.count - Int(each == panel)
  }

  @records[panel].count -= 1
  if @records[panel].count == 0 { @unheld.push(panel) }
}

fn PanelHeap.free_unheld(edit self) {
  proved require @is_freeing()
  claim @is_sound() and @has_only_freed(old self)
  claim every panel in 0..@all().size { @script_counts(panel) == (old self).script_counts(panel) }

  while @unheld.pop() is some(panel) {
    invariant @is_freeing() and @has_only_freed(old self)

    prove not @is_pending(panel) and @records[panel].wrapper == no_slot
    @let_go(panel)
    prove not @is_pending(panel)
    @slots.free(panel)
  }
}

// Makes a panel give up all that it holds.
fn PanelHeap.let_go(edit self, panel: u32) {
  proved require @is_counted() and panel < @all().size
  claim @has_let_go(old self, panel) and @all()[panel].holds_nothing()

  @drop_children(panel)
  @drop_links(panel)
  @records[panel].listeners = []
  @records[panel].wrapper = no_slot
}

inline fn PanelHeap.drop_children(edit self, panel: u32) {
  proved require @is_counted() and panel < @all().size
  claim @has_let_go(old self, panel) and @all()[panel].children.is_empty()

  while present(@records[panel].first_child) is some(child) { @drop_child(panel, child) }
}

inline fn PanelHeap.drop_child(edit self, panel: u32, child: u32) {
  proved require @is_counted()
    and panel < @all().size
    and child < @all().size
    and @all()[child].parent == panel
  claim @has_let_go(old self, panel)

  leave_parent(edit @records, child)
  prove all_links(@records) == all_links(old @records)
  @decrement(child)
}

inline fn PanelHeap.drop_links(edit self, panel: u32) {
  proved require @is_counted() and panel < @all().size and @all()[panel].children.is_empty()
  claim @has_let_go(old self, panel)
    and @all()[panel].children.is_empty()
    and @all()[panel].links.is_empty()

  targets = @records[panel].links.take()
  proof links_replaced(@records, old @records, panel)
  for at, target in targets {
    // Only the targets' counts change, and those still to come have one that nothing holds.
    invariant @is_counted() and @is_letting_go(old self, panel)
    invariant every each in 0..@all().size {
      @script_counts(each) == (old self).script_counts(each) + count_in(targets[at..], each)
    }

    @decrement(target)
  }
}

// One list is the other without the last of this item, if it had any.
pub spec fn lacks_newest(items: [u32], earlier: [u32], item: u32) -> Bool {
  opaque
  if not earlier.has(item) { return items == earlier }
  any at, each in earlier {
    each == item and not earlier[at + 1..].has(item) and items == earlier.without(at)
  }
}

fn remove_newest(edit items: List<u32>, item: u32) -> Bool {
  claim lacks_newest(items, old items, item)
  claim result == (old items).has(item) and every each in items { (old items).has(each) }
  claim every each: Int {
    count_in(items, each) == count_in(old items, each) - Int(result and each == item)
  }

  items.remove(items.find_last_where(each => each == item) else return false)
  true
}
