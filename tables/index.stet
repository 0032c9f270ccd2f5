// A flat hash table from a hash to an id, with linear probing. It holds no keys: its owner keeps
// those, and says whether an id is the one that it's looking for.

const vacant: u32 = 0xffff_ffff

pub type Id = u32 where it != vacant

type Slot { hash: u32, id: u32 }

// At most half of the slots are in use, so a search soon meets a vacant one.
pub type Index { slots: List<Slot>, size: Size }
  claim @slots.size.is_power_of_two()

pub fn Index.new() -> Index { Index { slots: vacant_slots(8), size: 0 } }

pub inline fn Index.find(self, hash: u32, matches: fn(Id) -> Bool) -> Id? {
  mask = @slots.size - 1
  for step in 0..@slots.size {
    slot = @slots[(Int(hash) + step) & mask]
    if slot.id == vacant { break }
    if slot.hash == hash and matches(slot.id) { return slot.id }
  }

  none
}

pub fn Index.add(edit self, hash: u32, id: Id) {
  if @size >= @slots.size / 2 { @grow() }
  place(edit @slots, Slot { hash, id })
  @size += 1
}

fn Index.grow(edit self) {
  var larger = vacant_slots(@slots.size * 2)
  for slot in @slots {
    if slot.id != vacant { place(edit larger, slot) }
  }

  @slots = larger
}

fn vacant_slots(count: Size) -> List<Slot> { List.filled(count, Slot { hash: 0, id: vacant }) }

fn place(edit slots: [Slot], slot: Slot) {
  for step in 0..slots.size {
    at = (Int(slot.hash) + step) & (slots.size - 1)
    if slots[at].id == vacant {
      slots[at] = slot
      return
    }
  }

  panic("an index is never more than half full")
}
