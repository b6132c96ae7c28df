// Finds the writes that a merge is about to discard.

import ./line { Line }
import ./line_index { LineIndex }

// In `round`, counted from 0, both cores wrote all of these bytes, and the merge kept the winner's.
pub data Overlap { round: Int, address: Size, size: Size, loser: Size, winner: Size }

Overlap is Shown {
  fn text(self) -> Text {
    bytes = @size.with_noun("byte", "bytes")
    "round {@round}: core {@loser} lost {bytes} at address {@address} to core {@winner}"
  }
}

// The bytes of one line that a core wins, as a bit for each. The shares of a line are chained by
// `next`. No two have a byte in common, so a chain has at most 64, however many cores there are.
type Share { core: Size, bytes: u64, next: Size? }

// `first_shares` has the start of the chain for each line in `index`.
pub type OverlapFinder { index: LineIndex, first_shares: List<Size>, shares: List<Share> }

pub fn OverlapFinder.new() -> OverlapFinder {
  OverlapFinder { index: LineIndex(), first_shares: [], shares: [] }
}

pub fn OverlapFinder.start_round(edit self) {
  @index.clear()
  @first_shares.clear()
  @shares.clear()
}

// Returns what a core loses, in order of address. A round's cores have to be added from the highest
// down, so that the first to be seen with a byte is its winner.
pub fn OverlapFinder.add_core(edit self, round: Int, core: Size, lines: [Line]) -> List<Overlap> {
  var losses = List<Overlap>()
  for line in lines {
    position = @index.find(line.number) else {
      @index.add(line.number)
      @first_shares.push(@shares.size)
      @shares.push(Share { core, bytes: line.written, next: none })
      continue
    }

    var won = line.written, next: Size? = @first_shares[position]
    while next is some(at) {
      share = @shares[at]
      each_run(line.written & share.bytes, (offset, size) => {
        address = line.address() + offset
        losses.push(Overlap { round, address, size, loser: core, winner: share.core })
      })

      won &= ~share.bytes
      next = share.next
    }

    if won != 0 {
      @shares.push(Share { core, bytes: won, next: @first_shares[position] })
      @first_shares[position] = @shares.size - 1
    }
  }

  joined(losses)
}

// Calls `visit` with the start and length of each run of ones.
inline fn each_run(bits: u64, visit: fn(Size, Size)) {
  var remaining = bits
  while remaining != 0 {
    start = remaining.trailing_zeros()

    // The carry clears this run, and stops just past its end.
    carried = remaining +% (u64(1) << start)
    visit(start, carried.trailing_zeros() - start)
    remaining &= carried
  }
}

// Sorts one core's losses, and joins neighbors, so that a report doesn't depend on where lines end.
fn joined(take pieces: List<Overlap>) -> List<Overlap> {
  if pieces.size <= 1 { return pieces }
  pieces.sort_by_int(piece => piece.address)
  var overlaps = List<Overlap>()
  for piece in pieces {
    if edit overlaps.last() is some(last)
        and last.winner == piece.winner
        and last.address + last.size == piece.address {
      last.size += piece.size
    } else {
      overlaps.push(piece)
    }
  }

  overlaps
}
