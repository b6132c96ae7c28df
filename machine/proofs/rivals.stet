// What a list of rivals says about the cores' writes.

part of overlap

// It has all that its core wrote to its word.
pub spec fn Rival.is_whole(self, writes: [Writes], memory_size: Int) -> Bool {
  @write.is_valid()
    and @write.address() < memory_size
    and @core < writes.size
    and every at in @write.address()..@write.address() + word_size {
      written(writes, @core, at) == @write.byte(@write.lane(), at)
    }
}

// Each is whole, and no core has two for one word.
pub spec fn are_rivals(rivals: [Rival], writes: [Writes], memory_size: Int) -> Bool {
  (every rival in rivals { rival.is_whole(writes, memory_size) })
    and rivals.all_distinct(rival => (rival.core, rival.write.address()))
}

pub spec fn has_rival(rivals: [Rival], core: Int, word: Int) -> Bool {
  opaque
  any rival in rivals { rival.core == core and rival.write.address() == word }
}

pub spec fn is_racer(writes: [Writes], core: Int, at: Int) -> Bool {
  wrote(writes, core, at) and runner_up(writes, at) >= 0
}

// Each core before `end` has a rival for every word in which it races for a byte.
pub spec fn has_racers(rivals: [Rival], writes: [Writes], end: Int) -> Bool {
  every core in 0..end {
    every at in 0..address_limit {
      not is_racer(writes, core, at) or has_rival(rivals, core, word_start(at))
    }
  }
}

proof fn reordered(before: [Rival], rivals: [Rival], writes: [Writes], memory_size: Int) {
  require is_permutation(rivals, before), are_rivals(before, writes, memory_size)
  claim are_rivals(rivals, writes, memory_size)
  claim every core in 0..writes.size {
    every word in 0..address_limit {
      not has_rival(before, core, word) or has_rival(rivals, core, word)
    }
  }
}

// Each byte before `end` that's raced for has its winner's value. Any other has that too, or is as
// it was.
pub spec fn is_settled(writes: [Writes], end: Int, start: [u8], memory: [u8]) -> Bool {
  memory.size == start.size and every at in 0..memory.size {
    memory[at] == winning_byte(writes, at)
      or (memory[at] == start[at] and (at >= end or runner_up(writes, at) < 0))
  }
}

// The same, for one word.
spec fn is_word_settled(writes: [Writes], word: Int, start: [u8], memory: [u8]) -> Bool {
  memory.size == start.size and every at in 0..memory.size {
    memory[at] == winning_byte(writes, at)
      or (memory[at] == start[at]
        and (at < word or at >= word + word_size or runner_up(writes, at) < 0))
  }
}

spec fn is_by_address(rivals: [Rival]) -> Bool {
  every j in 0..rivals.size {
    every i in 0..j { rivals[i].write.address() <= rivals[j].write.address() }
  }
}

spec fn is_by_core(rivals: [Rival]) -> Bool {
  every j in 0..rivals.size {
    every i in 0..j { rivals[i].core < rivals[j].core }
  }
}

// The address of the word of the rival at an index, or else one past that end of memory.
spec fn reached(rivals: [Rival], index: Int) -> Int {
  if index < 0 { return -word_size }
  if index < rivals.size { rivals[index].write.address() } else { address_limit }
}

spec fn starts_word(rivals: [Rival], index: Int) -> Bool {
  reached(rivals, index - 1) < reached(rivals, index)
}

// They're all for this word, and every core that races for one of its bytes is among them.
spec fn is_one_word(rivals: [Rival], writes: [Writes], word: Int) -> Bool {
  (every rival in rivals { rival.write.address() == word }) and every core in 0..writes.size {
    every at in word..word + word_size {
      not is_racer(writes, core, at) or has_rival(rivals, core, word)
    }
  }
}

proof fn no_race_between(rivals: [Rival], index: Int, writes: [Writes]) {
  require is_by_address(rivals), has_racers(rivals, writes, writes.size), 0 <= index <= rivals.size
  require every rival in rivals { rival.write.is_valid() }
  claim every at in reached(rivals, index - 1) + word_size..reached(rivals, index) {
    runner_up(writes, at) < 0
  }
}

proof fn one_word(rivals: [Rival], start: Int, end: Int, writes: [Writes], memory_size: Int) {
  require are_rivals(rivals, writes, memory_size), has_racers(rivals, writes, writes.size)
  require is_by_address(rivals), 0 <= start < end <= rivals.size, starts_word(rivals, start)

  spec word = rivals[start].write.address()

  require every i in start..end { rivals[i].write.address() == word }
  require end == rivals.size or rivals[end].write.address() != word

  claim are_rivals(rivals[start..end], writes, memory_size), starts_word(rivals, end)
  claim is_one_word(rivals[start..end], writes, word)
  claim if end - start == 1 {
    every at in word..word + word_size { runner_up(writes, at) < 0 }
  }
}

// The winner of each byte that a rival has, or that's raced for, is among them.
proof fn has_winners(rivals: [Rival], writes: [Writes], word: Int, memory_size: Int) {
  require are_rivals(rivals, writes, memory_size), is_one_word(rivals, writes, word)
  claim every rival in rivals {
    every i in 0..word_size {
      rival.write.has_byte(i) == wrote(writes, rival.core, word + i)
    }
  } by {
    unfold rival.write.byte(rival.write.lane(), word + i)
  }

  claim every i in 0..word_size {
    runner_up(writes, word + i) < 0
      or any rival in rivals { rival.core == winner_of(writes, word + i) }
  }
}
