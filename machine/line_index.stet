// A hash table that numbers lines 0, 1, 2 and so on, in the order they're added.
//
// It's searched by every load and store, and emptied in every round. Its size follows the lines
// that a round writes and not the size of memory, so it usually stays in the host's cache.

import ./line { LineNumber }

// A sparse table settles most searches at the first slot, which the host can predict.
const slots_per_line = 8
const first_slot_count = 64
const vacant: u32 = 0xffff_ffff

type Slot { line: u32 = vacant, position: u32 = 0 }

// `occupied` has the slot of each line, so that clearing doesn't have to visit the others.
pub type LineIndex { slots: List<Slot>, occupied: List<Size> } where slots.size.is_power_of_two()

pub fn LineIndex.new() -> LineIndex {
  LineIndex { slots: List.filled(first_slot_count, Slot {}), occupied: [] }
}

pub inline fn LineIndex.find(self, line: LineNumber) -> Size? {
  slot = @slots[slot_for(@slots, line)]
  if slot.line == line { Int(slot.position) } else { none }
}

// Gives the next position to a line that isn't in the index yet.
pub fn LineIndex.add(edit self, line: LineNumber) {
  if @occupied.size * slots_per_line >= @slots.size { @grow() }
  at = slot_for(@slots, line)
  @slots[at] = Slot { line, position: u32(@occupied.size) }
  @occupied.push(at)
}

pub fn LineIndex.clear(edit self) {
  for at in @occupied { @slots[at] = Slot {} }
  @occupied.clear()
}

fn LineIndex.grow(edit self) {
  var larger = List.filled(@slots.size * 2, Slot {})
  for edit at in @occupied {
    slot = @slots[at]
    at = slot_for(larger, slot.line)
    larger[at] = slot
  }

  @slots = larger
}

// Returns the slot that has the line, or else the vacant one where it belongs.
inline fn slot_for(slots: [Slot], line: u32) -> Size {
  require slots.size.is_power_of_two()

  var at = Int((u64(line) *% 0x9e37_79b9_7f4a_7c15) >> 32) & (slots.size - 1)
  while slots[at].line != line and slots[at].line != vacant { at = (at + 1) & (slots.size - 1) }
  at
}
