// Measures the host memory that checkpoints take. A process has just one peak, so test/room.sh runs
// each case in a process of its own.

import bytes { encode_to }
import io
import lockstep { Config, Count, InvalidBytes, Machine, OtherConfig }
import random
import unix

import ../machine/format/frame { body_of, framed }
import ../machine/format/table { put_table_start }
import ../machine/format/wire { names_of, put_bytes, put_record_start }
import ./samples { config_for, machine_for }
import ./wrong { Wrong }

const mib = 1 << 20

// The most memory that this process has held so far.
fn peak() -> Int {
  :ok(_, _, bytes) = Process.resource_usage() else panic("the host doesn't report its memory")
  bytes
}

fn check_peak(work: Str, limit: Int) {
  if peak() >= limit {
    fail Wrong { problem: "{work} peaked at {peak() / mib} MiB, with a limit of {limit / mib}" }
  }
}

// A GiB of memory, with a word that isn't zero at every `step` bytes.
table Filling | step: Int | saved_size: Int | limit: Int {
  full        | 8         | 1_073_742_036   | 2150 * mib
  ledger      | 16        | 671_088_850     | 1750 * mib
  sparse      | 128       | 92_274_896      | 1200 * mib
}

const large = Config { cores: 1, memory_size: 1 << 30 }

fn save(filling: Filling) {
  source = "set r2, 1073741824 / set r3, -1 / go: st64 r3, [r1] / addi r1, r1, {filling.step}"
    + " / bltu r1, r2, go / halt"
  var machine = machine_for(source, large)
  _ = machine.run(1 << 30)
  saved = machine.save()
  check_peak("saving", filling.limit)
  if saved.size != filling.saved_size { fail Wrong { problem: "saved {saved.size} bytes" } }
  send(machine, saved)
}

fn restore(filling: Filling) {
  _ = receive(large)
  check_peak("restoring", filling.limit)
}

// Writes the digest and then the checkpoint to standard output.
fn send(machine: Machine, saved: [u8]) {
  Stdout.write(machine.digest())
  write_out(saved)
}

fn write_out(saved: [u8]) {
  for at in 0..saved.size by mib { Stdout.write(saved[at..].first_items(mib)) }
}

// Restores what another process has sent, and returns the checkpoint's size.
fn receive(config: Config) -> Size {
  input = io.read_stdin()
  digest = input.first_items(32)
  machine = Machine.restore(input[digest.size..], config)
  if machine.digest()[..] != digest { fail Wrong { problem: "the digest has changed" } }
  input.size - digest.size
}

const drawn = Config { cores: 3, memory_size: 256 * mib }

// What a host may take besides the machine and the checkpoint's bytes, whatever memory holds.
const spare = 64 * mib

// Memory is runs of zeros and of other bytes by turns. The seed draws a scale for each kind of run,
// from a few bytes to a few pages.
fn save_drawn(seed: Int) {
  var rng = random.new(seed), block = List<u8>()
  (most_zeros, most_others) = (16 << rng.below(1 + seed % 10), 16 << rng.below(1 + seed % 10))
  while block.size < mib {
    block.grow_by(rng.below(most_zeros), 0)
    block.grow_by(rng.below(most_others), u8(1 + rng.below(255)))
  }

  var machine = machine_for("halt", drawn)
  for address in 0..drawn.memory_size by mib { machine.write(address, block[..mib]) }
  before = peak()
  saved = machine.save()
  check_peak("saving memory {seed}", before + saved.size + spare)
  send(machine, saved)
}

fn restore_drawn(seed: Int) {
  before = peak()
  saved_size = receive(drawn)
  check_peak("restoring memory {seed}", before + saved_size + drawn.memory_size + spare)
}

const small = config_for(1)
const core_names = names_of(["status", "next", "registers"])

// A running core at instruction 0, with no registers.
const new_core: [u8] = [0xc0, 0x32, 0xa3, 0, 0x40]

fn table(count: Size, names: [u8], row: [u8]) -> List<u8> {
  var out = List<u8>()
  put_table_start(edit out, count, names)
  out + row.repeat(count)
}

// Writes the checkpoint of a new machine, with its one core repeated until there are ten million.
fn forge_crowd() {
  saved = machine_for("halt", small).save()
  (one, crowd) = (table(1, core_names, new_core), table(10_000_000, core_names, new_core))
  write_out(framed(:checkpoint, body_of(:checkpoint, saved).replace(one, crowd)))
}

// Checks that the bytes on standard input are refused in little memory. The reason has to be that
// they're of the `other` configuration, or else that they're damaged.
fn check_refusal(expected: Config, other: Config?) {
  due = if other is some(saved) { "{OtherConfig { saved }}" } else { "{InvalidBytes.damaged}" }
  before = peak()
  input = io.read_stdin()
  _ = Machine.restore(input, expected) catch reason {
    if "{reason}" != due { fail Wrong { problem: "it was refused because {reason}" } }
    return check_peak("refusing {input.size / mib} MiB", before + input.size + spare)
  }

  fail Wrong { problem: "a forgery was accepted" }
}

// Every part of a checkpoint whose length a forger can choose. With `stated_cores`, its
// configuration has that many too.
type Part = program | spans | cores | stated_cores | registers | hash

// A forgery has about this many bytes in its one long part.
const long = 80_000_000

// Its spans go past the end of memory, so no host can accept it.
fn forge(part: Part) {
  cores = if part is :cores | :stated_cores { long / 10 } else { 1 }
  var body = List<u8>(), core = copy new_core[..4]
  put_bytes(edit core, List.filled(if part is :registers { long } else { 5 }, u8(0)))
  put_record_start(edit body, names_of([
    "rounds_run", "config", "program", "memory", "cores", "history",
  ]))

  encode_to(0, edit body)
  encode_to(Config { ..small, cores: if part is :stated_cores { cores } else { 1 } }, edit body)
  put_bytes(edit body, List.filled(if part is :program { long } else { 8 }, u8(0)))
  spans = if part is :spans { long / 2 } else { 1 }
  body.append(table(spans, names_of(["zeros", "bytes"]), [17, 0x40]))
  body.append(table(cores, core_names, core))
  put_record_start(edit body, names_of(["hash", "count"]))
  put_bytes(edit body, List.filled(if part is :hash { long } else { 32 }, u8(0)))
  encode_to(0, edit body)
  write_out(framed(:checkpoint, body))
}

// Bytes that can't be read are damaged, whatever their configuration.
fn refuse(part: Part, cores: Count) {
  expected = Config { ..small, cores }
  saved = Config { ..small, cores: if part is :stated_cores { long / 10 } else { 1 } }
  is_damaged = part is :registers | :hash or saved == expected
  check_refusal(expected, if is_damaged { none } else { saved })
}

fn main() {
  match Env.args().map(arg => "{arg}")[..] {
    ["save", name] if Filling.from_name(name) is some(filling) => save(filling)
    ["restore", name] if Filling.from_name(name) is some(filling) => restore(filling)
    ["save", number] if number.to_int() is some(seed) => save_drawn(seed)
    ["restore", number] if number.to_int() is some(seed) => restore_drawn(seed)
    ["forge", "crowd"] => forge_crowd()
    ["refuse", "crowd", "1"] => check_refusal(small, none)
    ["refuse", "crowd", "2"] => check_refusal(Config { ..small, cores: 2 }, small)
    ["forge", name] if Part.from_name(name) is some(part) => forge(part)
    ["refuse", name, "1"] if Part.from_name(name) is some(part) => refuse(part, 1)
    ["refuse", name, "2"] if Part.from_name(name) is some(part) => refuse(part, 2)
    else => fail Wrong { problem: "there's no such case" }
  }
}
