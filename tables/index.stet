// A flat hash table from a hash to an id, with linear probing. It holds no keys: its owner keeps
// those, and decides whether an id is the one that it's looking for.

const vacant: u32 = 0xffff_ffff

pub type Id = u32 where it != vacant

type Slot { hash: u32, id: u32 }

// At most half of the slots are in use, so a search soon meets a vacant one.
pub type Index { slots: List<Slot>, size: Size }
  claim @slots.size.is_power_of_two()
  claim can_reach_all(@slots)

// Whether this id was added with this hash.
pub spec fn Index.has(self, hash: u32, id: u32) -> Bool {
  opaque
  id != vacant and @slots.has(Slot { hash, id })
}

// No vacant slot stops a search before it gets to one that's in use.
spec fn can_reach_all(slots: [Slot]) -> Bool {
  every slot in slots {
    slot.id == vacant or any steps in 0..slots.size { reaches(slots, slot, steps) }
  }
}

spec fn reaches(slots: [Slot], slot: Slot, steps: Int) -> Bool {
  probed(slots, slot.hash, steps) == slot
    and every step in 0..steps { probed(slots, slot.hash, step).id != vacant }
}

spec fn probed(slots: [Slot], hash: u32, step: Int) -> Slot {
  slots.get((Int(hash) + step) & (slots.size - 1)) else Slot { hash: 0, id: vacant }
}

pub fn Index.new() -> Index {
  claim every hash: u32 {
    every id: u32 { not result.has(hash, id) }
  }

  Index { slots: vacant_slots(8), size: 0 }
}

// A search for the ids that were added with one hash.
pub type Probe { pub readonly hash: u32, step: Size = 0 }

// Whether the search has yet to return this id.
pub spec fn Index.is_ahead(self, probe: Probe, id: u32) -> Bool {
  opaque
  id != vacant and any steps in probe.step..@slots.size {
    reaches(@slots, Slot { hash: probe.hash, id }, steps)
  }
}

pub inline fn Index.probe(self, hash: u32) -> Probe {
  claim result.hash == hash and every id: u32 {
    if @has(hash, id) { @is_ahead(result, id) }
  }

  Probe { hash }
}

pub inline fn Index.next(self, edit probe: Probe) -> Id? {
  claim probe.hash == old probe.hash
  claim if result is some(id) { @has(probe.hash, id) }
  claim every id: u32 {
    if @is_ahead(old probe, id) {
      result is some(found) and (found == id or @is_ahead(probe, id))
    }
  }

  for step in probe.step..@slots.size {
    invariant every earlier in probe.step..step {
      passed = probed(@slots, probe.hash, earlier)
      passed.id != vacant and passed.hash != probe.hash
    }

    slot = @slots[(Int(probe.hash) + step) & (@slots.size - 1)]
    prove slot == probed(@slots, probe.hash, step)
    if slot.id == vacant { break }
    if slot.hash == probe.hash {
      probe.step = step + 1
      return slot.id
    }
  }

  none
}

pub fn Index.add(edit self, hash: u32, id: Id) {
  claim every other_hash: u32 {
    every other: u32 {
      @has(other_hash, other)
        == ((old self).has(other_hash, other) or (other_hash == hash and other == id))
    }
  }

  if @size >= @slots.size / 2 { @grow() }
  place(edit @slots, Slot { hash, id })
  @size += 1
}

fn Index.grow(edit self) {
  claim every slot: Slot {
    slot.id == vacant or @slots.has(slot) == (old @slots).has(slot)
  }

  var larger = vacant_slots(@slots.size * 2)
  for slot in @slots {
    if slot.id != vacant { place(edit larger, slot) }
  }

  @slots = larger
}

fn vacant_slots(count: Size) -> List<Slot> { List.filled(count, Slot { hash: 0, id: vacant }) }

fn place(edit slots: [Slot], slot: Slot) {
  proved require slot.id != vacant and can_reach_all(slots)
  claim can_reach_all(slots)
  claim every other: Slot {
    other.id == vacant or slots.has(other) == ((old slots).has(other) or other == slot)
  }

  for step in 0..slots.size {
    at = (Int(slot.hash) + step) & (slots.size - 1)
    if slots[at].id == vacant {
      slots[at] = slot
      prove reaches(slots, slot, step)
      prove every other in old slots {
        every steps in 0..slots.size {
          if other.id != vacant and reaches(old slots, other, steps) {
            reaches(slots, other, steps)
          }
        }
      }

      return
    }
  }

  panic("an index is never more than half full")
}
