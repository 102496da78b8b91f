// Hands out the slots of a heap, and tells a handle to a slot's tenant from one to an earlier
// tenant. Each heap keeps its own data in lists that the slots index.

// Stands for no slot in a field of 32 bits, where an optional would take twice the room.
pub const no_slot: u32 = 0xffff_ffff

pub fn present(slot: u32) -> u32? {
  if slot == no_slot { none } else { slot }
}

// A slot that reaches this generation is retired, since starting over would revive its old handles.
const last_generation: u32 = 0xffff_fffe

pub data Handle { slot: u32, generation: u32 }

// A slot's generation goes up when it's taken and again when it's freed, so it's odd while in use.
pub type Slots { generations: List<u32>, vacant: List<u32>, pub readonly used_count: Size }
  claim every slot in @vacant {
    slot < @generations.size
      and @generations[slot] % 2 == 0
      and @generations[slot] < last_generation
  }
  claim every j in 0..@vacant.size {
    every i in 0..j { @vacant[i] != @vacant[j] }
  }
  // No slot is lost: each is in use, vacant or retired.
  claim every slot, generation in @generations {
    generation % 2 == 1 or generation >= last_generation or @vacant.has(u32.wrap(slot))
  }
  claim @generations.size <= no_slot
  claim @used_count == @generations.count(generation => generation % 2 == 1)

pub fn Slots.new() -> Slots { Slots { generations: [], vacant: [], used_count: 0 } }

// Every slot, whether it's in use or not, is below this.
pub fn Slots.end(self) -> Size { @generations.size }

pub fn Slots.is_used(self, slot: Size) -> Bool { @generations[slot] % 2 == 1 }

// The handle of a slot that's in use.
pub fn Slots.handle(self, slot: u32) -> Handle { Handle { slot, generation: @generations[slot] } }

pub fn Slots.has(self, handle: Handle) -> Bool {
  @generations.get(handle.slot) == handle.generation and handle.generation % 2 == 1
}

// Takes a vacant slot if there is one, and otherwise the new slot at the end.
pub fn Slots.acquire(edit self) -> u32 {
  claim @has(@handle(result)) and not (old self).has(@handle(result))
  claim every other: Handle {
    if (old self).has(other) { @has(other) }
  }

  claim @follows(old self)

  claim not (old self).is_taken(result) and @is_taken(result)
  claim @end() == max((old self).end(), result + 1) and result <= (old self).end()
  claim every slot in 0..(old self).end() { slot == result or @is_same(old self, slot) }

  // The heap only grows when no slot can be used again.
  claim if @end() != (old self).end() {
    every generation in old @generations { generation % 2 == 1 or generation >= last_generation }
  }

  slot = @vacant.pop() else {
    if @generations.size >= no_slot { panic("a heap has run out of 32-bit addresses") }
    @generations.push(0)
    u32(@generations.size - 1)
  }

  @generations[slot] += 1
  @used_count += 1
  slot
}

pub fn Slots.free(edit self, slot: u32) {
  require @is_used(slot)
  claim not @has((old self).handle(slot))
  claim every other: Handle {
    if other.slot != slot { @has(other) == (old self).has(other) }
  }

  claim @only_freed(old self) and not @is_taken(slot)
  claim every other in 0..@end() { other == slot or @is_same(old self, other) }

  @generations[slot] += 1
  @used_count -= 1
  if @generations[slot] < last_generation { @vacant.push(slot) }
}

pub spec fn Slots.is_taken(self, slot: Int) -> Bool {
  0 <= slot < @generations.size and @generations[slot] % 2 == 1
}

// Whether a slot has been neither taken nor freed since.
pub spec fn Slots.is_same(self, earlier: Slots, slot: Int) -> Bool {
  0 <= slot < min(@generations.size, earlier.generations.size)
    and @generations[slot] == earlier.generations[slot]
}

// Whether no slot has been taken since.
pub spec fn Slots.only_freed(self, earlier: Slots) -> Bool {
  @follows(earlier)
    and @end() == earlier.end()
    and every slot in 0..@end() { @is_same(earlier, slot) or not @is_taken(slot) }
}

// Whether these slots can be a later state of others: no generation has gone back.
pub spec fn Slots.follows(self, earlier: Slots) -> Bool {
  @generations.size >= earlier.generations.size
    and every slot, generation in earlier.generations { @generations[slot] >= generation }
}

pub proof fn freed_stays_freed(handle: Handle, before: Slots, after: Slots, later: Slots) {
  require after.follows(before), later.follows(after)
  claim later.follows(before)
  claim if before.has(handle) and not after.has(handle) { not later.has(handle) }
}
