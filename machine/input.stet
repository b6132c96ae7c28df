// The writes that a host has made between runs, and what a machine remembers of them.

import sha256 { Sha256 }

// A write that was accepted when the machine had run `round` rounds.
pub data Input { round: Int, address: Size, bytes: List<u8> }

// Stands for all of a machine's past input, in a fixed size. `count` numbers the writes, and wraps.
pub data History { count: u64, hash: [u8; 32] }

pub fn History.new() -> History { History { count: 0, hash: [0; 32] } }

// Checkpoints and segments from earlier releases hold these hashes, so they have to stay as they
// are.
pub fn History.after(self, round: Int, address: Size, bytes: [u8]) -> History {
  var hash = Sha256()
  hash.add(@hash)
  hash.add(u64.wrap(round).le_bytes())
  hash.add(u64(address).le_bytes())
  History { count: @count +% 1, hash: hash.digest_with(bytes) }
}

// The writes that a machine has accepted since it had run `round` rounds and had this history.
pub data Recording { round: Int, history: History, inputs: List<Input> }

// Whether their rounds never go down, and are all from `first` to `last`.
pub spec fn are_in_order(inputs: [Input], first: Int, last: Int) -> Bool {
  every j in 0..inputs.size {
    first <= inputs[j].round <= last and every i in 0..j { inputs[i].round <= inputs[j].round }
  }
}
