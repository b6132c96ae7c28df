// The writes that a host has made between runs, and what a machine remembers of them.

import bytes { Bytes }
import sha256 { Sha256, sha256_of }

// A write that was accepted when the machine had run `round` rounds.
pub data Input { round: Int, address: Size, bytes: List<u8> }

// Stands for all of a machine's past input, in a fixed size. `count` numbers the writes, and wraps.
pub data History is Bytes { count: u64, hash: [u8; 32] }

pub fn History.new() -> History { History { count: 0, hash: [0; 32] } }

// Checkpoints and segments from earlier releases hold these hashes, so they have to stay as they
// are.
pub fn History.after(self, round: Int, address: Size, bytes: [u8]) -> History {
  claim result == @with_input(Input { round, address, bytes })

  var hash = Sha256(), start = [u8(0); 48]
  start[..32].copy_from(@hash)
  start[32..40].copy_from(u64.wrap(round).le_bytes())
  start[40..].copy_from(u64(address).le_bytes())
  hash.add(start)
  proof hash.digest_after_matches_spec(start, bytes)
  History { count: @count +% 1, hash: hash.digest_with(bytes) }
}

// The hash covers the one before, and all of the write.
pub spec fn History.with_input(self, input: Input) -> History {
  opaque

  claim result.count == @count +% 1

  start = @hash[..] + u64.wrap(input.round).le_bytes()[..] + u64(input.address).le_bytes()[..]
  History { count: @count +% 1, hash: sha256_of(start + input.bytes) }
}

pub spec fn History.with_all(self, inputs: [Input]) -> History {
  claim result.count == @count +% u64.wrap(inputs.size)

  last = inputs.last() else return self
  @with_all(inputs[..inputs.size - 1]).with_input(last)
}

// The writes that a machine has accepted since it had run `round` rounds and had this history.
pub data Recording { round: Int, history: History, inputs: List<Input> }

// Whether its writes are in order, within its rounds and inside memory.
pub spec fn Recording.is_sound(self, end_round: Int, memory_size: Int) -> Bool {
  0 <= @round <= end_round and every j in 0..@inputs.size {
    @round <= @inputs[j].round <= end_round
      and @inputs[j].address + @inputs[j].bytes.size <= memory_size
      and every i in 0..j { @inputs[i].round <= @inputs[j].round }
  }
}

// The history after this many of its writes.
pub spec fn Recording.history_at(self, written: Int) -> History {
  require 0 <= written <= @inputs.size

  @history.with_all(@inputs[..written])
}
