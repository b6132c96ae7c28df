// Settles the words that several cores wrote.

part proofs/rivals, proofs/losses

import ./rules {
  Loss, Writes, address_limit, loses, loses_to, loss_end, losses_from, losses_in, runner_up,
  winner_of, winning_byte, written, wrote,
}
import ./write { Write, is_memory, word_size, word_start }

// In `round`, counted from 0, both cores wrote all of these bytes, and the merge kept the winner's.
pub data Overlap { round: Int, address: Size, size: Size, loser: Size, winner: Size }

Overlap is Shown {
  fn text(self) -> Text {
    bytes = @size.with_noun("byte", "bytes")
    "round {@round}: core {@loser} lost {bytes} at address {@address} to core {@winner}"
  }
}

// Whether its loser did lose all of its bytes to its winner.
spec fn Overlap.is_true(self, writes: [Writes], round: Int) -> Bool {
  @round == round
    and @address < @address + @size <= address_limit
    and every at in @address..@address + @size { loses_to(writes, @loser, @winner, at) }
}

pub spec fn reports(overlaps: [Overlap], loser: Int, at: Int) -> Bool {
  opaque
  any overlap in overlaps {
    overlap.loser == loser and overlap.address <= at < overlap.address + overlap.size
  }
}

// Every write that loses to another core's is reported, and no other is.
pub spec fn are_all_losses(overlaps: [Overlap], writes: [Writes], round: Int) -> Bool {
  (every overlap in overlaps { overlap.is_true(writes, round) }) and every core in 0..writes.size {
    every at in 0..address_limit { not loses(writes, core, at) or reports(overlaps, core, at) }
  }
}

pub spec fn as_losses(overlaps: [Overlap]) -> List<Loss> {
  overlaps.map(overlap => {
    Overlap { round, address, size, loser, winner } = overlap
    Loss { round, address, size, loser, winner }
  })
}

pub data Rival { core: Size, write: Write }

// Gives each byte to the highest core that wrote it, and returns what the others lose, in order of
// loser from the highest, and then of address. A core has at most one write to each word.
pub fn settle(
  take rivals: List<Rival>,
  edit memory: [u8],
  round: Int,
  writes: ProofOnly<List<Writes>>,
) -> List<Overlap> {
  proved require are_rivals(rivals, writes, memory.size), has_racers(rivals, writes, writes.size)
  proved require is_memory(memory)
  claim is_settled(writes, address_limit, old memory, memory)
  claim are_all_losses(result, writes, round) and as_losses(result) == losses_in(writes, round)

  spec unsorted = rivals
  rivals.sort_by_int(rival => rival.write.address())
  proof reordered(unsorted, rivals, writes, memory.size)
  spec sorted = rivals
  proof no_race_between(sorted, 0, writes)
  var losses = List<Overlap>(), start = 0
  while start < rivals.size {
    invariant 0 <= start <= rivals.size == sorted.size and rivals[start..] == sorted[start..]
    invariant is_settled(writes, reached(sorted, start), old memory, memory)
    invariant are_pieces(losses, writes, round, reached(sorted, start))
    decreases rivals.size - start

    word = rivals[start].write.address()
    var end = start + 1
    while end < rivals.size and rivals[end].write.address() == word { end += 1 }

    proof one_word(sorted, start, end, writes, memory.size)
    proof no_race_between(sorted, end, writes)
    if end - start > 1 {
      settle_word(edit rivals[start..end], edit memory, round, edit losses, writes)
    }

    proof no_more_pieces(
      losses,
      writes,
      round,
      if end - start > 1 { word + word_size } else { word },
      reached(sorted, end),
    )

    start = end
  }

  spec pieces = losses
  losses.sort_by_int(loss => -loss.loser)
  proof sorted_by_loser(pieces, losses, writes, round)
  overlaps = joined(losses, writes, proof_only(round))
  proof is_the_report(overlaps, writes, round)
  overlaps
}

fn settle_word(
  edit rivals: [Rival],
  edit memory: [u8],
  round: Int,
  edit losses: List<Overlap>,
  writes: ProofOnly<List<Writes>>,
) {
  require rivals.size > 0
  spec word = (old rivals)[0].write.address()
  proved require are_rivals(rivals, writes, memory.size), is_one_word(rivals, writes, word)
  proved require is_memory(memory), are_pieces(losses, writes, round, word)
  claim is_word_settled(writes, word, old memory, memory)
  claim are_pieces(losses, writes, round, word + word_size)

  rivals.sort_by(rival => rival.core)
  proof reordered(old rivals, rivals, writes, memory.size)
  winners = award(rivals, edit memory, writes)
  proof has_winners(rivals, writes, word, memory.size)
  proof none_between(rivals, 0, writes, word)
  for done, rival in rivals[..rivals.size - 1] {
    invariant every core in 0..writes.size {
      every at in 0..word + word_size {
        not loses(writes, core, at)
          or (at >= word and core >= rivals[done].core)
          or reports(losses, core, at)
      }
    }

    add_losses(rival, winners, round, edit losses, writes)
    proof none_between(rivals, done, writes, word)
  }
}

// Adds a piece for each run of a word's bytes that a rival loses to one winner.
inline fn add_losses(
  rival: Rival,
  winners: [Size; word_size],
  round: Int,
  edit losses: List<Overlap>,
  writes: ProofOnly<List<Writes>>,
) {
  spec word = rival.write.address()
  proved require rival.write.is_valid(), rival.core < writes.size
  proved require every i in 0..word_size {
    rival.write.has_byte(i) == wrote(writes, rival.core, word + i)
      and (not rival.write.has_byte(i) or winners[i] == winner_of(writes, word + i))
  }

  proved require are_true(losses, writes, round, word + word_size)
  proved require every loss in losses { loss.end() <= word or loss.loser < rival.core }
  claim are_true(losses, writes, round, word + word_size),
    reports_as_much(losses, old losses, writes.size)
  claim every loss in losses { loss.end() <= word or loss.loser <= rival.core }
  claim every at in word..word + word_size {
    not loses(writes, rival.core, at) or reports(losses, rival.core, at)
  }

  Rival { core: loser, write } = rival
  var i = 0
  while i < word_size {
    invariant 0 <= i <= word_size and are_true(losses, writes, round, word + word_size)
    invariant every loss in losses {
      loss.end() <= word or loss.loser < loser or (loss.loser == loser and loss.end() <= word + i)
    }

    invariant every at in word..word + i {
      not loses(writes, loser, at) or reports(losses, loser, at)
    }

    (start, winner) = (i, winners[i])
    i += 1
    if not write.has_byte(start) or winner == loser { continue }
    while write.has_byte(i) and winners[i] == winner {
      invariant every at in word + start..word + i { loses_to(writes, loser, winner, at) }

      i += 1
    }

    piece = Overlap { round, address: write.address() + start, size: i - start, loser, winner }
    proof one_more_piece(losses, piece, writes.size)
    losses.push(piece)
  }
}

// Writes one word's rivals to memory from the lowest core up. Returns who wins each byte.
inline fn award(
  rivals: [Rival],
  edit memory: [u8],
  writes: ProofOnly<List<Writes>>,
) -> [Size; word_size] {
  require rivals.size > 0
  spec word = rivals[0].write.address()
  proved require are_rivals(rivals, writes, memory.size), is_one_word(rivals, writes, word)
  proved require is_memory(memory), is_by_core(rivals)
  claim is_word_settled(writes, word, old memory, memory)
  claim every rival in rivals {
    every i in 0..word_size {
      not rival.write.has_byte(i) or result[i] == winner_of(writes, word + i)
    }
  }

  proof has_winners(rivals, writes, word, memory.size)
  var winners: [Size; word_size] = [0; word_size]
  for done, rival in rivals {
    invariant every at in 0..memory.size {
      memory[at] == (old memory)[at]
        or memory[at] == winning_byte(writes, at)
        or (word <= at < word + word_size and runner_up(writes, at) >= 0)
    }

    invariant every j in 0..done {
      every i in 0..word_size {
        rivals[j].core != winner_of(writes, word + i)
          or (memory[word + i] == winning_byte(writes, word + i) and winners[i] == rivals[j].core)
      }
    }

    rival.write.merge_into(edit memory)
    for i in 0..word_size {
      winners[i] = if rival.write.has_byte(i) { rival.core } else { winners[i] }
    }
  }

  winners
}

// Joins neighbors, so that a report doesn't depend on where words end.
fn joined(
  pieces: [Overlap],
  writes: ProofOnly<List<Writes>>,
  round: ProofOnly<Int>,
) -> List<Overlap> {
  proved require are_all_losses(pieces, writes, round), are_in_order(pieces)
  claim are_all_losses(result, writes, round), are_in_order(result), are_longest(result)

  var overlaps = List<Overlap>()
  for done, piece in pieces {
    invariant are_joined(overlaps, pieces, done, writes, round)

    if edit overlaps.last() is some(last)
        and last.loser == piece.loser
        and last.winner == piece.winner
        and last.address + last.size == piece.address {
      last.size += piece.size
    } else {
      overlaps.push(piece)
    }
  }

  overlaps
}
