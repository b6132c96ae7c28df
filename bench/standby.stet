// Times recording and following the payment network's day, and saving, restoring and a digest. One
// standby follows each batch as it's finished, and another joins at midday.

import codec
import lockstep { Machine, Segment }
import lockstep/assembler { assemble }

import ./day { batches, close_day, config, feed_batches }

fn timed<T: Owned, E>(title: Str, work: fn() -> T fails E) -> T fails E {
  start = Clock.monotonic()
  result = work()
  Console.print("{title}: {(Clock.monotonic() - start).ms()} ms")
  result
}

// Runs the day, and calls `after_batch` with the number of each batch, and once more at the close.
fn run_day<E>(edit primary: Machine, after_batch: fn(edit Machine, Int) fails E) {
  feed_batches(edit primary, none, _ => {}, after_batch)
  _ = close_day(edit primary, none)
  after_batch(edit primary, batches + 1)
}

fn catch_up(edit standby: Machine, taken: [u8]) {
  segment = Segment(taken)
  while not standby.follow(segment, 1000, max_threads: 1).is_caught_up {}
}

fn main() -> u8 {
  var primary = Machine(assemble(day.source), config), segments = List<List<u8>>()
  primary.start_recording()
  timed("recording, with a segment for each batch", () => {
    run_day(edit primary, (edit machine, _) => segments.push(machine.take_segment()))
  })

  var standby = Machine(assemble(day.source), config)
  timed("following those", () => {
    for taken in segments { catch_up(edit standby, taken) }
  })

  // Here the whole day is one segment.
  var other = Machine(assemble(day.source), config), midday = List<u8>()
  other.start_recording()
  run_day(edit other, (edit machine, number) => {
    if number == batches / 2 { midday = machine.save() }
  })

  whole_day = other.take_segment()
  var latecomer = Machine.restore(midday, config)
  timed("following the afternoon", () => catch_up(edit latecomer, whole_day))

  digest = timed("a digest", () => primary.digest())
  checkpoint = timed("saving", () => primary.save())
  restored = timed("restoring", () => Machine.restore(checkpoint, config))
  Console.print("a segment of {whole_day.size} bytes, and a checkpoint of {checkpoint.size}")
  Console.print("{primary.rounds_run} rounds, digest {codec.hex(digest)}")
  if standby.digest() != digest or latecomer.digest() != digest or restored.digest() != digest {
    Log.line("a standby disagrees")
    return 1
  }

  0
}
