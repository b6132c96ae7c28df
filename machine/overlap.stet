// Settles the words that several cores wrote.

part proofs/rivals

import ./rules { Writes, address_limit, loses, runner_up, winner_of, winning_byte, written, wrote }
import ./write { Write, is_memory, word_size, word_start }

// In `round`, counted from 0, both cores wrote all of these bytes, and the merge kept the winner's.
pub data Overlap { round: Int, address: Size, size: Size, loser: Size, winner: Size }

Overlap is Shown {
  fn text(self) -> Text {
    bytes = @size.with_noun("byte", "bytes")
    "round {@round}: core {@loser} lost {bytes} at address {@address} to core {@winner}"
  }
}

pub data Rival { core: Size, write: Write }

// Gives each byte to the highest core that wrote it, and returns what the others lose, in order of
// loser from the highest, and then of address. A core has at most one write to each word.
pub fn settle(
  take rivals: List<Rival>,
  edit memory: [u8],
  round: Int,
  writes: ProofOnly<List<Writes>>,
) -> List<Overlap> {
  proved require are_rivals(rivals, writes, memory.size), has_racers(rivals, writes, writes.size)
  proved require is_memory(memory)
  claim is_settled(writes, address_limit, old memory, memory)

  spec unsorted = rivals
  rivals.sort_by_int(rival => rival.write.address())
  proof reordered(unsorted, rivals, writes, memory.size)
  spec sorted = rivals
  prove is_by_address(sorted)
  proof no_race_between(sorted, 0, writes)
  var losses = List<Overlap>(), start = 0
  while start < rivals.size {
    invariant 0 <= start <= rivals.size == sorted.size and rivals[start..] == sorted[start..]
    invariant starts_word(sorted, start)
    invariant is_settled(writes, reached(sorted, start), old memory, memory)
    decreases rivals.size - start

    word = rivals[start].write.address()
    var end = start + 1
    while end < rivals.size and rivals[end].write.address() == word {
      invariant start < end <= rivals.size
      invariant every i in start..end { sorted[i].write.address() == word }

      end += 1
    }

    prove rivals[start..end] == sorted[start..end]
    proof one_word(sorted, start, end, writes, memory.size)
    proof no_race_between(sorted, end, writes)
    if end - start > 1 {
      settle_word(edit rivals[start..end], edit memory, round, edit losses, writes)
    }

    start = end
  }

  losses.sort_by_int(loss => -loss.loser)
  joined(losses)
}

fn settle_word(
  edit rivals: [Rival],
  edit memory: [u8],
  round: Int,
  edit losses: List<Overlap>,
  writes: ProofOnly<List<Writes>>,
) {
  require rivals.size > 0
  spec word = (old rivals)[0].write.address()
  proved require are_rivals(rivals, writes, memory.size), is_one_word(rivals, writes, word)
  proved require is_memory(memory)
  claim is_word_settled(writes, word, old memory, memory)

  rivals.sort_by(rival => rival.core)
  proof reordered(old rivals, rivals, writes, memory.size)
  prove is_one_word(rivals, writes, word)
  prove is_by_core(rivals)
  winners = award(rivals, edit memory, writes)
  for rival in rivals[..rivals.size - 1] {
    Rival { core: loser, write } = rival
    var i = 0
    while i < word_size {
      (start, winner) = (i, winners[i])
      i += 1
      if not write.has_byte(start) or winner == loser { continue }
      while write.has_byte(i) and winners[i] == winner { i += 1 }
      losses.push(Overlap {
        round,
        address: write.address() + start,
        size: i - start,
        loser,
        winner,
      })
    }
  }
}

// Writes one word's rivals to memory from the lowest core up. Returns who wins each byte.
inline fn award(
  rivals: [Rival],
  edit memory: [u8],
  writes: ProofOnly<List<Writes>>,
) -> [Int; word_size] {
  require rivals.size > 0
  spec word = rivals[0].write.address()
  proved require are_rivals(rivals, writes, memory.size), is_one_word(rivals, writes, word)
  proved require is_memory(memory), is_by_core(rivals)
  claim is_word_settled(writes, word, old memory, memory)
  claim every rival in rivals {
    every i in 0..word_size {
      not rival.write.has_byte(i) or result[i] == winner_of(writes, word + i)
    }
  }

  proof has_winners(rivals, writes, word, memory.size)
  var winners = [0; word_size]
  for done, rival in rivals {
    invariant every at in 0..memory.size {
      memory[at] == (old memory)[at]
        or memory[at] == winning_byte(writes, at)
        or (word <= at < word + word_size and runner_up(writes, at) >= 0)
    }

    invariant every j in 0..done {
      every i in 0..word_size {
        rivals[j].core != winner_of(writes, word + i)
          or (memory[word + i] == winning_byte(writes, word + i) and winners[i] == rivals[j].core)
      }
    }

    spec before = winners
    rival.write.merge_into(edit memory)
    for i in 0..word_size {
      winners[i] = if rival.write.has_byte(i) { rival.core } else { winners[i] }
    }

    prove every i in 0..word_size {
      winners[i] == if wrote(writes, rival.core, word + i) { rival.core } else { before[i] }
    }
  }

  winners
}

// Joins neighbors, so that a report doesn't depend on where words end.
fn joined(pieces: [Overlap]) -> List<Overlap> {
  var overlaps = List<Overlap>()
  for piece in pieces {
    if edit overlaps.last() is some(last)
        and last.loser == piece.loser
        and last.winner == piece.winner
        and last.address + last.size == piece.address {
      last.size += piece.size
    } else {
      overlaps.push(piece)
    }
  }

  overlaps
}
