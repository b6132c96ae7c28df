// Settles the words that several cores wrote.

import ./write { Write, word_size }

// In `round`, counted from 0, both cores wrote all of these bytes, and the merge kept the winner's.
pub data Overlap { round: Int, address: Size, size: Size, loser: Size, winner: Size }

Overlap is Shown {
  fn text(self) -> Text {
    bytes = @size.with_noun("byte", "bytes")
    "round {@round}: core {@loser} lost {bytes} at address {@address} to core {@winner}"
  }
}

pub data Rival { core: Size, write: Write }

// Gives each byte to the highest core that wrote it, and returns what the others lose, in order of
// loser from the highest, and then of address. A core has at most one write to each word.
pub fn settle(take rivals: List<Rival>, edit memory: [u8], round: Int) -> List<Overlap> {
  rivals.sort_by_int(rival => rival.write.address())
  var losses = List<Overlap>(), start = 0
  while start < rivals.size {
    word = rivals[start].write.address()
    var end = start + 1
    while end < rivals.size and rivals[end].write.address() == word { end += 1 }
    if end - start > 1 {
      settle_word(edit rivals[start..end], edit memory, round, edit losses)
    }

    start = end
  }

  losses.sort_by_int(loss => -loss.loser)
  joined(losses)
}

fn settle_word(edit rivals: [Rival], edit memory: [u8], round: Int, edit losses: List<Overlap>) {
  rivals.sort_by(rival => rival.core)
  var winners = [0; word_size]
  for rival in rivals {
    rival.write.merge_into(edit memory)
    for i in 0..word_size {
      winners[i] = if rival.write.has_byte(i) { rival.core } else { winners[i] }
    }
  }

  for rival in rivals[..rivals.size - 1] {
    Rival { core: loser, write } = rival
    var i = 0
    while i < word_size {
      (start, winner) = (i, winners[i])
      i += 1
      if not write.has_byte(start) or winner == loser { continue }
      while write.has_byte(i) and winners[i] == winner { i += 1 }
      losses.push(Overlap {
        round,
        address: write.address() + start,
        size: i - start,
        loser,
        winner,
      })
    }
  }
}

// Joins neighbors, so that a report doesn't depend on where words end.
fn joined(pieces: [Overlap]) -> List<Overlap> {
  var overlaps = List<Overlap>()
  for piece in pieces {
    if edit overlaps.last() is some(last)
        and last.loser == piece.loser
        and last.winner == piece.winner
        and last.address + last.size == piece.address {
      last.size += piece.size
    } else {
      overlaps.push(piece)
    }
  }

  overlaps
}
