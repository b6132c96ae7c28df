// Merges the write buffers into memory, and reports the writes that lose.
//
// Order matters only in a word that several cores wrote, and those are rare. So every write goes to
// memory as it comes, and the contested words are then found and put right.

import ./gang { Gang }
import ./overlap { Overlap, Rival, settle }
import ./write { SlotBits, first_slot, slot_bits_for, word_size }
import ./write_buffer { WriteBuffer }

// Scratch space, which is kept from round to round.
pub type Merger {
  writers: List<u64> = [],
  contested: List<Size> = [],
  most_gangs: Int = (1 << (64 - gang_shift)) - 1,
}

pub fn Merger.new() -> Merger { Merger {} }

pub fn Merger.merge(
  edit self,
  edit gangs: [Gang],
  edit memory: [u8],
  round: Int,
  edit overlaps: List<Overlap>,
) {
  // Each byte comes from the highest core that wrote it, or else stays as it was.
  tested claim if are_valid(old gangs) {
    every address in 0..memory.size {
      memory[address] == (winning_byte(old gangs, address) else (old memory)[address])
    }
  }

  writes = gangs.sum(gang => gang.buffer.count)
  if writes == 0 { return }
  for gang in gangs { gang.buffer.merge_into(edit memory) }

  if spans_are_apart(gangs) { return }
  @find_contested(gangs, writes)
  if @contested.is_empty() { return }
  overlaps.append(settle(rivals_for(@contested, edit gangs), edit memory, round))
}

spec fn are_valid(gangs: [Gang]) -> Bool {
  every i, gang in gangs {
    gang.first_core == i * gangs[0].size
      and gang.size <= gangs[0].size
      and gang.buffer.fits(gang.size)
  }
}

// The last byte that was written to an address by the highest core that wrote one.
spec fn winning_byte(gangs: [Gang], address: Int) -> u8? {
  highest = try gangs.last()
  highest.buffer.winning_byte(address) else winning_byte(gangs[..gangs.size - 1], address)
}

// A quick test, which passes when each core has kept to a part of memory of its own.
fn spans_are_apart(gangs: [Gang]) -> Bool {
  if gangs is [gang] { return gang.size == 1 or gang.buffer.spans_are_apart() }
  var free = u64(0)
  for gang in gangs {
    if gang.buffer.count == 0 { continue }
    (low, high) = gang.buffer.span()
    if low < free or not gang.buffer.spans_are_apart() { return false }
    free = high + word_size
  }

  true
}

// A slot of `writers` has the place of a word's last write, and from this bit up its gang's index
// plus 1. Gangs past `most_gangs` don't fit, and are taken to contest every word that they write.
const gang_shift = 45
const word_bits: u64 = (1 << gang_shift) - 256

// Lists the address of each word that several cores wrote, maybe more than once.
fn Merger.find_contested(edit self, gangs: [Gang], writes: Size) {
  @contested.clear()
  bits = slot_bits_for(writes)
  @writers.grow_to(1 << bits, 0)
  @writers[..1 << bits].fill(0)
  for index, gang in gangs {
    if index < @most_gangs {
      add_writers(
        gang.buffer,
        u64(index + 1) << gang_shift,
        edit @writers[..1 << bits],
        bits,
        edit @contested,
      )
    } else {
      gang.buffer.each_write(write => @contested.push(write.address()))
    }
  }
}

simd fn add_writers(
  buffer: WriteBuffer,
  gang: u64,
  edit slots: [u64],
  bits: SlotBits,
  edit contested: List<Size>,
) {
  buffer.each_write(write => {
    writer = gang | write.place()
    var at = first_slot(u64(write.address()), bits)

    // It's one branch, because the host can't predict which of these it will be.
    while min(slots[at], slots[at] ^ writer) != 0 {
      if (slots[at] ^ writer) & word_bits == 0 {
        contested.push(write.address())
        break
      }

      at = (at + 1) & (slots.size - 1)
    }

    slots[at] = writer
  })
}

// Returns each core's combined write to each of the words. A few other writes come with them, and
// do no harm.
fn rivals_for(words: [Size], edit gangs: [Gang]) -> List<Rival> {
  bits = slot_bits_for(words.size * 8)
  var is_wanted = List.filled(1 << bits, false), rivals = List<Rival>()
  for word in words { is_wanted[first_slot(u64(word), bits)] = true }
  for edit gang in gangs {
    gang.buffer.combine()
    gang.buffer.each_write(write => {
      if is_wanted[first_slot(u64(write.address()), bits)] {
        rivals.push(Rival { core: gang.first_core + write.lane(), write })
      }
    })
  }

  rivals
}
