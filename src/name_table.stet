// Finds a station's number by its name. It's a hash table that's a fraction of the size of a Map,
// and several times as quick to fill.
import ./survey { Names }

// A slot has a station's number plus one, or 0 if it's empty.
pub type NameTable { slots: List<u32> }

const most_probes = 64

// It's none if a name is repeated, or if names collide too often.
pub fn build(names: Names) -> NameTable? {
  var numbers = NameTable { slots: List.filled(2 << names.count().bit_width(), 0) }
  for i in 0..names.count() {
    slot = try numbers.slot_for(names, names.at(i))
    if numbers.slots[slot] != 0 { return none }
    numbers.slots[slot] = try u32.of(i + 1)
  }

  numbers
}

// `names` are the ones that the table was built from.
pub fn NameTable.find(self, names: Names, name: Str) -> u32? {
  entry = @slots[try @slot_for(names, name)]
  if entry == 0 { none } else { entry - 1 }
}

// The slot that has the name, or else the empty one where it belongs.
inline fn NameTable.slot_for(self, names: Names, name: Str) -> Size? {
  var hash: u64 = 0
  for byte in name.bytes { hash = (hash ^ u64(byte)) *% 0x9e37_79b9_7f4a_7c15 }
  start = Int(hash.mul_high(u64(@slots.size)))
  for probe in 0..most_probes {
    slot = (start + probe) & (@slots.size - 1)
    if @slots[slot] == 0 or names.at(Int(@slots[slot]) - 1) == name { return slot }
  }

  none
}
