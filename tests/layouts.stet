// Checks that a round takes about as long wherever its words are. Time is simulated in ordinary
// tests, so test/layouts.sh builds and runs this.

import lockstep { Config, Count, Machine }
import random
import lockstep/assembler { assemble }

import ../machine/row { lane_count }
import ../machine/write { first_slot, place_of, word_size }

// The cores share out a list of addresses, and in each round they write and read back every one.
// Memory starts with the list's size in bytes, and then the list.
const source = """
         cores r2
         shli  r2, r2, 3
         ld64  r3, [r0]
  round: core  r1
         shli  r1, r1, 3
  next:  ld64  r4, [r1 + 8]
         st64  r4, [r4]
         ld64  r5, [r4]
         add   r1, r1, r2
         bltu  r1, r3, next
         fence
         ld64  r3, [r0]
         jmp   round
  """

const first_record = 1 << 20
const records = 4000
const largest_record = 1 << 16
const hostile_words = 30_000
const memory_size = 512 << 20

// A layout may take this many times as long as scattered words do. A busy host can slow any one
// round, so a layout gets several tries.
const most_slowdown = 20
const tries = 10

data TooSlow { cores: Count, layout: Text, time: Duration, usual: Duration }

TooSlow is Shown {
  fn text(self) -> Text {
    cores = @cores.with_noun("core", "cores")
    "on {cores}, a round of {@layout} takes {@time}, but scattered words take {@usual}"
  }
}

// Compares the addresses with ones that are each moved a random way toward the next. Those are no
// kinder to the host's caches, but have no pattern. The two take turns, since a host's speed
// drifts.
fn check_layout(edit machine: Machine, layout: Str, addresses: [Int]) {
  var rng = random.new(1), scattered = copy addresses
  for i in 0..addresses.size - 1 {
    scattered[i] += rng.below(addresses[i + 1] - addresses[i]).round_down(word_size)
  }

  var time = 0s, usual = 0s
  for _ in 0..tries {
    usual = time_round(edit machine, scattered)
    time = time_round(edit machine, addresses)
    if time <= usual * most_slowdown { return }
  }

  fail TooSlow { cores: machine.config.cores, layout, time, usual }
}

// The first round isn't timed, since it has to bring the words into the host's caches.
fn time_round(edit machine: Machine, addresses: [Int]) -> Duration {
  var list = List<u8>()
  list.put_le64(u64(word_size * addresses.size))
  for address in addresses { list.put_le64(u64(address)) }
  machine.write(0, list)
  _ = machine.run(1, max_threads: 1)

  start = Clock.monotonic()
  report = machine.run(1, max_threads: 1)
  if report.outcome is not :out_of_rounds { panic("the program has stopped") }
  Clock.monotonic() - start
}

// Arrays of records, of every size up to the largest.
fn check_records(edit machine: Machine) {
  for size in word_size..=largest_record by word_size {
    addresses = List.filled_by(records, i => first_record + i * size)
    check_layout(edit machine, "records of {size} bytes", addresses)
  }
}

// Anyone can read the hash, and choose addresses that crowd one part of a table. The merge hashes
// an address, and a buffer's index hashes a place.
fn check_hostile(edit machine: Machine) {
  cores = machine.config.cores
  var rng = random.new(cores)
  for table in ["the merge", "the index"] {
    // The last part runs over the table's end.
    for part in [0, rng.below(1024), 1023] {
      var addresses = List<Int>(), address = first_record
      while addresses.size < hostile_words {
        lane = addresses.size % cores % lane_count
        key = if table == "the merge" { u64(address) } else { place_of(lane, u64(address)) }
        if first_slot(key, 10) == part { addresses.push(address) }
        address += word_size
      }

      check_layout(edit machine, "words that crowd part {part} of {table}", addresses)
    }
  }
}

fn main() -> u8 {
  var status: u8 = 0
  counts: List<Count> = [1, 16, 40]
  for cores in counts {
    var machine = Machine(assemble(source), Config { cores, memory_size, allowance: 1 << 20 })
    check_records(edit machine) catch e {
      Log.line("{e}")
      status = 1
    }

    check_hostile(edit machine) catch e {
      Log.line("{e}")
      status = 1
    }
  }

  status
}
