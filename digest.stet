// Sums up a machine's state, so that two hosts can compare theirs without sending all of memory.

part of lockstep

// A SHA-256 hash of the program, the configuration, the rounds run, the clock if the program uses
// it, each core's next instruction, status and registers, and memory. It doesn't depend on how the
// machine came to that state.
pub fn Machine.digest(self) -> [u8; 32] {
  // Hosts with different releases compare digests, so this layout has to stay as it is.
  var hash = Sha256(), words = List<u8>()
  hash.add(@program.hash)
  for count in [Int(@config.cores), @config.memory_size, @config.allowance, @rounds_run] {
    hash.add(u64(count).le_bytes())
  }

  if @program.uses_clock { hash.add(u64(@clock).le_bytes()) }
  for core in 0..@config.cores {
    words.clear()
    words.put_le64(@crew.next_instruction(core))
    for word in status_words(@status(core)) { words.put_le64(word) }
    for register in @registers(core) { words.put_le64(register) }
    hash.add(words)
  }

  hash.digest_with(@memory())
}

// The kind of status, and a fault's instruction and address.
fn status_words(status: Status) -> [u64; 3] {
  match status {
    :running => [0, 0, 0]
    :halted => [1, 0, 0]
    :faulted(fault) => match fault.cause {
      :outside_program => [2, fault.instruction, 0]
      :outside_memory(address) => [3, fault.instruction, address]
      :misaligned(address) => [4, fault.instruction, address]
      :division_by_zero => [5, fault.instruction, 0]
    }
  }
}
