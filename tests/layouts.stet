// Checks that a round takes about as long wherever its words are. Time is simulated in ordinary
// tests, so test/layouts.sh builds and runs this.

import lockstep { Config, Count, Machine }
import random
import lockstep/assembler { assemble }

// The cores share out a list of addresses, and in each round they write and read back every one.
// Memory starts with the list's size in bytes, and then the list.
const source = """
         cores r2
         shli  r2, r2, 3
         ld64  r3, [r0]
  round: core  r1
         shli  r1, r1, 3
  next:  ld64  r4, [r1 + 8]
         st64  r4, [r4]
         ld64  r5, [r4]
         add   r1, r1, r2
         bltu  r1, r3, next
         fence
         ld64  r3, [r0]
         jmp   round
  """

const first_record = 1 << 20
const memory_size = 256 << 20

// A layout may take this many times as long as scattered words do. A busy host can slow any one
// round, so the best of several counts.
const most_slowdown = 20
const tries = 10

data TooSlow { layout: Text, time: Duration, usual: Duration }

TooSlow is Shown {
  fn text(self) -> Text {
    "a round of {@layout} takes {@time}, but scattered words take {@usual}"
  }
}

// `usual` is the time of a round on `words` scattered words.
type Trial { machine: Machine, words: Size, usual: Duration }

fn Trial.new(cores: Count, words: Size) -> Trial {
  machine = Machine(assemble(source), Config { cores, memory_size, allowance: 1 << 20 })
  var trial = Trial { machine, words, usual: 0s }, rng = random.new(words)
  trial.use_addresses(List.filled_by(words, i => first_record + 8 * (64 * i + rng.below(64))))
  trial.usual = List.filled_by(tries, _ => trial.time_round()).min() else panic("no tries")
  trial
}

fn Trial.check_records(edit self, size: Size) {
  addresses = List.filled_by(@words, i => first_record + i * size)
  @check_layout("records of {size} bytes", addresses)
}

fn Trial.check_layout(edit self, layout: Str, addresses: [Int]) {
  @use_addresses(addresses)
  var best = 1h
  for _ in 0..tries {
    best = min(best, @time_round())
    if best <= @usual * most_slowdown { return }
  }

  fail TooSlow { layout, time: best, usual: @usual }
}

fn Trial.use_addresses(edit self, addresses: [Int]) {
  var list = List<u8>()
  list.put_le64(u64(8 * addresses.size))
  for address in addresses { list.put_le64(u64(address)) }
  @machine.write(0, list)
}

fn Trial.time_round(edit self) -> Duration {
  start = Clock.monotonic()
  report = @machine.run(1, max_threads: 1)
  if report.outcome is not :out_of_rounds { panic("the program has stopped") }
  Clock.monotonic() - start
}

fn main() -> u8 {
  var status: u8 = 0
  cases: List<(Count, Size)> = [(1, 13_544), (16, 46_368)]
  for (cores, size) in cases {
    var trial = Trial(cores, 4000)
    trial.check_records(size) catch e {
      Log.line("with {cores.with_noun("core", "cores")}, {e}")
      status = 1
    }
  }

  status
}
