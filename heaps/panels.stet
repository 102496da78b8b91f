// The heap of panels, which counts references and frees a panel when its count reaches zero. It
// takes slots that are known to be in use.
//
// It can't see inside a script object. A panel has tokens for its listeners and its wrapper, which
// this module only stores and gives back.

part proofs/panels

import graph { Graph }
import ../collector/reach { add_link, open_row, rows_of }
import ../store/slots { Slots, no_slot, present }

type Record {
  // One for the parent, one for the wrapper, and one for each retain and each link to this panel.
  count: Size = 0,
  // The part of the count that's the app's. It's only here so that a release too many is refused.
  retains: Size = 0,
  // These five are weak, though a parent counts each of its children once.
  parent: u32 = no_slot,
  first_child: u32 = no_slot,
  last_child: u32 = no_slot,
  previous: u32 = no_slot,
  next: u32 = no_slot,
  // What those pointers stand for.
  children: ProofOnly<List<u32>> = proof_only([]),
  wrapper: u32 = no_slot,
  links: List<u32> = [],
  listeners: List<u32> = [],
}

pub type PanelHeap {
  pub readonly slots: Slots,
  records: List<Record>,
  // Panels whose count has reached zero. Freeing from a list lets a tree be of any depth.
  unheld: List<u32>,
}
  claim is_tree(@records)

pub fn PanelHeap.new() -> PanelHeap { PanelHeap { slots: Slots.new(), records: [], unheld: [] } }

// Makes a panel that's retained once.
pub fn PanelHeap.allocate(edit self) -> u32 {
  panel = @slots.acquire()
  if panel == @records.size { @records.push(Record {}) }
  @retain(panel)
  panel
}

pub fn PanelHeap.count(self, panel: u32) -> Size { @records[panel].count }

pub fn PanelHeap.retain(edit self, panel: u32) {
  @records[panel].retains += 1
  @records[panel].count += 1
}

// Returns false if the panel isn't retained.
pub fn PanelHeap.release(edit self, panel: u32) -> Bool {
  if @records[panel].retains == 0 { return false }
  @records[panel].retains -= 1
  @drop_reference(panel)
  true
}

// Gives up one of a panel's counts, and frees all that this leaves unheld.
pub fn PanelHeap.drop_reference(edit self, panel: u32) {
  claim @slots.only_freed(old @slots)

  @decrement(panel)
  @free_unheld()
}

// The tree

pub fn PanelHeap.parent(self, panel: u32) -> u32? { present(@records[panel].parent) }

pub fn PanelHeap.children(self, panel: u32) -> List<u32> {
  claim panel < @records.size and result == @records[panel].children

  var children = List<u32>(), child = @records[panel].first_child
  while child != no_slot {
    invariant children.is_prefix_of(@records[panel].children)
    invariant child == child_at(@records[panel].children, children.size)

    children.push(child)
    child = @records[child].next
  }

  children
}

// Adds a link to each of a panel's children, without making a list of them.
fn PanelHeap.link_children(self, panel: Size, edit graph: Graph) {
  spec children = @records[panel].children

  proved require panel < @records.size
  claim rows_of(graph) == rows_of(old graph) and open_row(graph) == open_row(old graph) + children
  claim graph.targets == old graph.targets + children

  spec var at = 0
  var child = @records[panel].first_child
  while child != no_slot {
    invariant 0 <= at <= children.size and child == child_at(children, at)
    invariant rows_of(graph) == rows_of(old graph)
    invariant open_row(graph) == open_row(old graph) + children[..at]
    invariant graph.targets == old graph.targets + children[..at]

    add_link(edit graph, child)
    child = @records[child].next
    spec at += 1
  }
}

// Returns false if that would put the child inside itself.
pub fn PanelHeap.append_child(edit self, parent: u32, child: u32) -> Bool {
  if @is_within(parent, child) { return false }
  if @parent(child) is none {
    @records[child].count += 1
  } else {
    leave_parent(edit @records, child)
  }

  join_parent(edit @records, parent, child)
  true
}

// Returns false if the panel has no parent.
pub fn PanelHeap.detach(edit self, panel: u32) -> Bool {
  if @parent(panel) is none { return false }
  leave_parent(edit @records, panel)
  @drop_reference(panel)
  true
}

fn PanelHeap.is_within(self, panel: u32, top: u32) -> Bool {
  // Without this, building a deep tree from the top down would take quadratic time.
  if @records[top].first_child == no_slot { return panel == top }
  var at = panel
  while at != top { at = @parent(at) else return false }
  true
}

// Puts a child at the end of a parent's list, and leaves its count to the caller.
fn join_parent(edit records: [Record], parent: u32, child: u32) {
  proved require is_tree(records) and child < records.size and records[child].parent == no_slot
  claim is_tree(records) and differ_in_tree(records, old records) and parent < records.size
  claim every panel, was in old records {
    records[panel].parent == (if panel == child { parent } else { was.parent })
      and records[panel].children
        == if panel == parent { was.children + [child] } else { was.children }
  }

  last = replace(edit records[parent].last_child, child)
  if last == no_slot { records[parent].first_child = child } else { records[last].next = child }
  records[child].parent = parent
  records[child].previous = last
  records[parent].children = proof_only(records[parent].children + [child])
  prove lists_children(records, parent)
  prove every panel in 0..records.size { panel == parent or lists_children(records, panel) }
}

// Takes a child out of its parent's list, and leaves its count to the caller.
fn leave_parent(edit records: [Record], child: u32) {
  proved require is_tree(records) and child < records.size and records[child].parent != no_slot
  claim is_tree(records) and differ_in_tree(records, old records)
  claim every panel, was in old records {
    records[panel].parent == (if panel == child { no_slot } else { was.parent })
      and (panel == (old records)[child].parent or records[panel].children == was.children)
  }

  spec siblings = records[records[child].parent].children
  spec at = siblings.find_where(each => each == child) else 0
  prove 0 <= at < siblings.size and siblings[at] == child
  parent = replace(edit records[child].parent, no_slot)
  previous = replace(edit records[child].previous, no_slot)
  next = replace(edit records[child].next, no_slot)
  prove previous == child_at(siblings, at - 1) and next == child_at(siblings, at + 1)
  if previous == no_slot {
    records[parent].first_child = next
  } else {
    records[previous].next = next
  }

  if next == no_slot {
    records[parent].last_child = previous
  } else {
    records[next].previous = previous
  }

  records[parent].children = proof_only(siblings.without(at))
  prove lists_children(records, parent)
  prove every panel in 0..records.size { panel == parent or lists_children(records, panel) }
}

// Links

pub fn PanelHeap.links(self, panel: u32) -> [u32] { @records[panel].links }

pub fn PanelHeap.add_link(edit self, panel: u32, target: u32) {
  @records[panel].links.push(target)
  @records[target].count += 1
}

// Returns false if there's no such link.
pub fn PanelHeap.remove_link(edit self, panel: u32, target: u32) -> Bool {
  if not remove_newest(edit @records[panel].links, target) { return false }
  @drop_reference(target)
  true
}

// Script objects

pub fn PanelHeap.listeners(self, panel: u32) -> [u32] { @records[panel].listeners }

pub fn PanelHeap.add_listener(edit self, panel: u32, token: u32) {
  @records[panel].listeners.push(token)
}

// Returns false if there's no such listener.
pub fn PanelHeap.remove_listener(edit self, panel: u32, token: u32) -> Bool {
  remove_newest(edit @records[panel].listeners, token)
}

pub fn PanelHeap.wrapper(self, panel: u32) -> u32? { present(@records[panel].wrapper) }

// The panel holds its wrapper from now on, and the wrapper has a count on the panel, which goes
// back by `drop_reference` once the wrapper is freed.
pub fn PanelHeap.adopt_wrapper(edit self, panel: u32, token: u32) {
  require @wrapper(panel) is none

  @records[panel].wrapper = token
  @records[panel].count += 1
}

// The tokens of the script objects that panels hold, once for each hold.
pub fn PanelHeap.held_tokens(self) -> List<u32> {
  var tokens = List<u32>()
  for record in @records { record.each_token(token => tokens.push(token)) }
  tokens
}

fn Record.each_token(self, visit: fn(u32)) {
  if @wrapper != no_slot { visit(@wrapper) }
  for listener in @listeners { visit(listener) }
}

// What the collector is told

// Each part has an entry for every slot, and a vacant slot has a count of zero.
pub data Census {
  counts: List<Size>,
  // The panels that each panel holds, as children or by links.
  links: Graph,
  // The tokens that each panel holds. They aren't nodes, so this is only for its rows.
  holds: Graph,
}

pub fn PanelHeap.census(self) -> Census {
  var census = Census { counts: [], links: Graph.new(), holds: Graph.new() }
  for panel, record in @records {
    census.counts.push(record.count)
    @link_children(panel, edit census.links)
    for target in record.links { census.links.add(target) }
    census.links.end_node()
    record.each_token(token => census.holds.add(token))
    census.holds.end_node()
  }

  census
}

// Freeing

// Makes dead panels give up all that they hold. That frees them, apart from those that have a
// wrapper, which keep its count until the script heap frees it.
pub fn PanelHeap.unlink(edit self, dead: [u32]) {
  for panel in dead { @let_go(panel) }
  @free_unheld()
}

fn PanelHeap.decrement(edit self, panel: u32) {
  @records[panel].count -= 1
  if @records[panel].count == 0 { @unheld.push(panel) }
}

fn PanelHeap.free_unheld(edit self) {
  while @unheld.pop() is some(panel) {
    @let_go(panel)
    @slots.free(panel)
  }
}

// Makes a panel give up all that it holds.
fn PanelHeap.let_go(edit self, panel: u32) {
  while present(@records[panel].first_child) is some(child) {
    leave_parent(edit @records, child)
    @decrement(child)
  }

  for target in @records[panel].links.take() { @decrement(target) }
  @records[panel].listeners = []
  @records[panel].wrapper = no_slot
}

fn remove_newest(edit items: List<u32>, item: u32) -> Bool {
  items.remove(items.find_last_where(each => each == item) else return false)
  true
}
