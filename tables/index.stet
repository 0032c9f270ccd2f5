// A flat hash table from a hash to an id, with linear probing. It holds no keys: its owner keeps
// those, and says whether an id is the one that it's looking for.

const vacant: u32 = 0xffff_ffff

pub type Id = u32 where it != vacant

type Slot { hash: u32, id: u32 }

// At most half of the slots are in use, so a search soon meets a vacant one.
pub type Index { slots: List<Slot>, size: Size }
  claim @slots.size.is_power_of_two()
  claim can_reach_all(@slots)

// Whether this id was added with this hash.
pub spec fn Index.has(self, hash: u32, id: u32) -> Bool {
  opaque
  id != vacant and @slots.has(Slot { hash, id })
}

// No vacant slot stops a search before it gets to one that's in use.
spec fn can_reach_all(slots: [Slot]) -> Bool {
  every slot in slots {
    slot.id == vacant or any steps in 0..slots.size { reaches(slots, slot, steps) }
  }
}

spec fn reaches(slots: [Slot], slot: Slot, steps: Int) -> Bool {
  probed(slots, slot.hash, steps) == slot
    and every step in 0..steps { probed(slots, slot.hash, step).id != vacant }
}

spec fn probed(slots: [Slot], hash: u32, step: Int) -> Slot {
  slots.get((Int(hash) + step) & (slots.size - 1)) else Slot { hash: 0, id: vacant }
}

pub fn Index.new() -> Index {
  claim every hash: u32 {
    every id: u32 { not result.has(hash, id) }
  }

  Index { slots: vacant_slots(8), size: 0 }
}

pub inline fn Index.find(self, hash: u32, matches: fn(Id) -> Bool) -> Id? {
  claim if result is some(id) { @has(hash, id) and matches(id) }
  claim if result is none {
    every id: Id { not @has(hash, id) or not matches(id) }
  }

  mask = @slots.size - 1
  for step in 0..@slots.size {
    invariant every earlier in 0..step {
      passed = probed(@slots, hash, earlier)
      passed.id != vacant and (passed.hash != hash or not matches(passed.id))
    }

    slot = @slots[(Int(hash) + step) & mask]
    if slot.id == vacant { break }
    if slot.hash == hash and matches(slot.id) { return slot.id }
  }

  none
}

pub fn Index.add(edit self, hash: u32, id: Id) {
  claim every other_hash: u32 {
    every other: u32 {
      @has(other_hash, other)
        == ((old self).has(other_hash, other) or (other_hash == hash and other == id))
    }
  }

  if @size >= @slots.size / 2 { @grow() }
  place(edit @slots, Slot { hash, id })
  @size += 1
}

fn Index.grow(edit self) {
  claim every slot: Slot {
    slot.id == vacant or @slots.has(slot) == (old @slots).has(slot)
  }

  var larger = vacant_slots(@slots.size * 2)
  for at, slot in @slots {
    invariant can_reach_all(larger)
    invariant every other: Slot {
      other.id == vacant or larger.has(other) == @slots[..at].has(other)
    }

    if slot.id != vacant { place(edit larger, slot) }
  }

  @slots = larger
}

fn vacant_slots(count: Size) -> List<Slot> { List.filled(count, Slot { hash: 0, id: vacant }) }

fn place(edit slots: [Slot], slot: Slot) {
  proved require slot.id != vacant and can_reach_all(slots)
  claim can_reach_all(slots)
  claim every other: Slot {
    other.id == vacant or slots.has(other) == ((old slots).has(other) or other == slot)
  }

  for step in 0..slots.size {
    invariant slots == old slots
    invariant every earlier in 0..step { probed(slots, slot.hash, earlier).id != vacant }

    at = (Int(slot.hash) + step) & (slots.size - 1)
    if slots[at].id == vacant {
      slots[at] = slot
      prove reaches(slots, slot, step)
      prove every other in old slots {
        every steps in 0..slots.size {
          if other.id != vacant and reaches(old slots, other, steps) {
            reaches(slots, other, steps)
          }
        }
      }

      return
    }
  }

  panic("an index is never more than half full")
}
