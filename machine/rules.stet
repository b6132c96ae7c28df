// What the machine has to do, in the plainest terms. None of this is built. The claims in the other
// files say that their shortcuts give these answers.

part rules/core, rules/rounds, rules/following, rules/lemmas, rules/harms

import ../instruction { Instruction, Operation }
import ./input { Input }
import ./status { Cause, CoreFault, Fault, Status }

// No memory is larger than this.
pub const address_limit = 1 << 37

// For each address, the last byte that one core has stored there in this round, if any.
pub spec data Writes { bytes: List<u8?> }

pub spec fn Writes.at(self, address: Int) -> u8? {
  opaque
  if 0 <= address < @bytes.size { @bytes[address] } else { none }
}

pub spec fn Writes.fit(self, memory_size: Int) -> Bool {
  opaque
  every address in 0..address_limit { address < memory_size or @at(address) is none }
}

pub spec fn no_writes() -> Writes {
  opaque

  claim result.bytes.size == address_limit
  claim every address in 0..address_limit { result.at(address) is none }

  Writes { bytes: range_list(0, address_limit).map(_ => none) }
}

// A store replaces its own bytes, lowest first, and no others.
pub spec fn Writes.after_store(self, start: Int, width: Int, value: u64) -> Writes {
  opaque

  claim result.bytes.size == address_limit
  claim every address in 0..address_limit {
    result.at(address) == (stored_byte(start, width, value, address) else @at(address))
  }

  Writes {
    bytes: range_list(0, address_limit)
      .map(address => stored_byte(start, width, value, address) else @at(address)),
  }
}

pub spec fn stored_byte(start: Int, width: Int, value: u64, address: Int) -> u8? {
  if start <= address < start + width { byte_of(value, address - start) } else { none }
}

// A core sees its own write if it has made one, and otherwise memory as the round found it.
pub spec fn Writes.seen(self, memory: [u8], address: Int) -> u8 {
  @at(address) else (memory.get(address) else 0)
}

pub spec fn Writes.load(self, memory: [u8], start: Int, width: Int) -> u64 {
  opaque

  claim every i in 0..8 {
    byte_of(result, i) == if i < width { @seen(memory, start + i) } else { 0 }
  }

  word_from(range_list(0, 8).map(i => if i < width { @seen(memory, start + i) } else { 0 }))
}

// The highest core that wrote to an address, or -1. `writes` has an item for each core.
pub spec fn winner_of(writes: [Writes], address: Int) -> Int {
  opaque

  claim -1 <= result < writes.size and (result < 0 or wrote(writes, result, address))
  claim every core in result + 1..writes.size { not wrote(writes, core, address) }

  if writes.is_empty() or wrote(writes, writes.size - 1, address) { return writes.size - 1 }
  winner_of(writes[..writes.size - 1], address)
}

pub spec fn written(writes: [Writes], core: Int, address: Int) -> u8? {
  if 0 <= core < writes.size { writes[core].at(address) } else { none }
}

pub spec fn wrote(writes: [Writes], core: Int, address: Int) -> Bool {
  written(writes, core, address) is not none
}

pub spec fn winning_byte(writes: [Writes], address: Int) -> u8? {
  written(writes, winner_of(writes, address), address)
}

// Each byte comes from the highest core that wrote it, or else stays as it was.
pub spec fn merged(writes: [Writes], memory: [u8]) -> List<u8> {
  opaque

  claim result.size == memory.size
  claim every at in 0..memory.size { result[at] == (winning_byte(writes, at) else memory[at]) }

  range_list(0, memory.size).map(at => winning_byte(writes, at) else memory[at])
}

pub spec fn loses(writes: [Writes], core: Int, address: Int) -> Bool {
  wrote(writes, core, address) and core < winner_of(writes, address)
}

// The highest core that loses a byte, or -1 if there's no race for it.
pub spec fn runner_up(writes: [Writes], address: Int) -> Int {
  opaque

  claim if result >= 0 { loses(writes, result, address) }
  claim if result < 0 {
    every core in 0..writes.size { not loses(writes, core, address) }
  }

  winner_of(writes[..max(winner_of(writes, address), 0)], address)
}

pub spec fn loses_to(writes: [Writes], loser: Int, winner: Int, address: Int) -> Bool {
  loses(writes, loser, address) and winner_of(writes, address) == winner
}

// A run of bytes that one core lost to another.
pub spec data Loss { round: Int, address: Int, size: Int, loser: Int, winner: Int }

// All of a round's losses, each as long as it can be, by loser from the highest and then by
// address.
pub spec fn losses_in(writes: [Writes], round: Int) -> List<Loss> {
  losses_from(writes, round, writes.size - 1, 0)
}

pub spec fn losses_from(writes: [Writes], round: Int, loser: Int, address: Int) -> List<Loss> {
  opaque

  require 0 <= address <= address_limit
  decreases (max(loser + 1, 0), address_limit - address)

  if loser < 0 { return [] }
  if address == address_limit { return losses_from(writes, round, loser - 1, 0) }
  if not loses(writes, loser, address) { return losses_from(writes, round, loser, address + 1) }
  winner = winner_of(writes, address)
  end = loss_end(writes, loser, winner, address + 1)
  [Loss { round, address, size: end - address, loser, winner }]
    + losses_from(writes, round, loser, end)
}

pub spec fn loss_end(writes: [Writes], loser: Int, winner: Int, address: Int) -> Int {
  opaque

  require address <= address_limit
  decreases address_limit - address
  claim address <= result <= address_limit
  claim result == address_limit or not loses_to(writes, loser, winner, result)
  claim every at in address..result { loses_to(writes, loser, winner, at) }

  if address == address_limit or not loses_to(writes, loser, winner, address) { return address }
  loss_end(writes, loser, winner, address + 1)
}

pub spec fn byte_of(word: u64, i: Int) -> u8 {
  opaque
  if 0 <= i < 8 { u8.wrap(word >> (8 * i)) } else { 0 }
}

spec fn word_from(bytes: [u8]) -> u64 {
  opaque

  require bytes.size == 8
  claim every i in 0..8 { byte_of(result, i) == bytes[i] }

  bytes.load_le64(0)
}
