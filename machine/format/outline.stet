// The layout of a checkpoint, and how it's written and read. Later releases have to read it.
//
// A checkpoint is frame.stet's header, and then a body in Stet's binary format (wire.stet). The
// body of version 1 is a record with these fields, in this order:
//
//   rounds_run  an integer
//   config      a record of memory_size, allowance and cores
//   program     the program's bytes
//   memory      a table (table.stet) with a row for each run of words that aren't zero (spans.stet)
//                 zeros      how many bytes of zeros there are since the run before
//                 bytes      the run itself
//   cores       a table with a row for each core, from core 0 upward (saved_core.stet)
//                 status     running, halted, or faulted with its instruction and cause
//                 next       the index of its next instruction
//                 registers  a list from r0 to the last that isn't zero
//   history     a record of the hash and the count of all the writes so far
//
// The body of version 2 is a record of `clock`, an integer, and then `checkpoint`, which is the
// body of version 1. It's only for a program that uses the clock, so any other program's bytes are
// the same in every release.

import bytes { encode_to, written }

import ../../lockstep { Config }
import ../input { History }
import ../rules { address_limit }
import ../write { word_size }
import ./frame { InvalidBytes, Kind, body_of, has_version_of, header_size, is_whole, write_header }
import ./saved_core { SavedCore, put_cores, read_cores }
import ./spans { Span, put_memory, skip_spans, spans_of }
import ./table { table_of }
import ./wire { Reader, names_of, put_bytes, put_record_start, record_start, sized }

const names = names_of(["rounds_run", "config", "program", "memory", "cores", "history"])
const clocked_names = names_of(["clock", "checkpoint"])

// What a checkpoint holds besides memory, which is written and read where it lies.
pub data Outline {
  config: Config,
  program: [u8],
  rounds_run: Int,
  history: History,
  cores: List<SavedCore>,
  clock: Int?,
}

fn Outline.kind(self) -> Kind {
  if @clock is none { :checkpoint } else { :clocked_checkpoint }
}

// Whether these bytes are the checkpoint of this outline and this memory.
pub spec fn Outline.is_in(self, saved: [u8], memory: [Span]) -> Bool {
  opaque
  is_whole(@kind(), saved) and saved[header_size..] == @body(memory)
}

spec fn Outline.body(self, memory: [Span]) -> List<u8> {
  opaque

  clock = @clock else return @fields(memory)
  record_start(clocked_names) + written(clock) + @fields(memory)
}

spec fn Outline.fields(self, memory: [Span]) -> List<u8> {
  record_start(names)
    + written(@rounds_run)
    + written(@config)
    + sized(@program)
    + table_of(memory)
    + table_of(@cores)
    + written(@history)
}

pub fn write_checkpoint(outline: Outline, memory: [u8]) -> List<u8> {
  require memory.size % word_size == 0, memory.size <= address_limit
  claim outline.is_in(result, spans_of(memory))

  var saved = List.filled(header_size, u8(0))
  if outline.clock is some(clock) {
    put_record_start(edit saved, clocked_names)
    encode_to(clock, edit saved)
  }

  put_record_start(edit saved, names)
  encode_to(outline.rounds_run, edit saved)
  encode_to(outline.config, edit saved)
  put_bytes(edit saved, outline.program)

  // What follows memory is written first, so that room can be made for all the rest at once.
  var ending = List<u8>()
  put_cores(edit ending, outline.cores)
  encode_to(outline.history, edit ending)
  put_memory(edit saved, memory, ending.size)
  saved.extend(ending)
  write_header(outline.kind(), edit saved)
  saved
}

// It checks every byte, in little memory. So the spans are left in their table, which is returned
// too, and the outline has no cores unless there are `core_count` of them.
pub fn read_checkpoint(saved: [u8], core_count: Size) -> (Outline, [u8]) fails InvalidBytes {
  claim every outline: Outline, memory: [Span] {
    if outline.is_in(saved, memory) and outline.cores.size == core_count {
      succeeds and result.0 == outline and result.1 == table_of(memory)
    }
  }

  (clock, fields) = unwrapped(saved)
  read_fields(fields, clock, core_count) else fail :damaged
}

// Takes off the header and any clock, and returns that clock and a body of version 1.
fn unwrapped(saved: [u8]) -> (Int?, [u8]) fails InvalidBytes {
  claim every outline: Outline, memory: [Span] {
    if outline.is_in(saved, memory) {
      succeeds and result.0 == outline.clock and result.1 == outline.fields(memory)
    }
  }

  if not has_version_of(:clocked_checkpoint, saved) { return (none, body_of(:checkpoint, saved)) }
  var reader = Reader { rest: body_of(:clocked_checkpoint, saved) }
  if not reader.record_start(clocked_names) { fail :damaged }
  clock = reader.value<Int>() else fail :damaged
  (clock, reader.rest)
}

inline fn read_fields(fields: [u8], clock: Int?, core_count: Size) -> (Outline, [u8])? {
  var reader = Reader { rest: fields }
  if not reader.record_start(names) { return none }
  rounds_run = try reader.value<Int>()
  config = try reader.value<Config>()
  program = try reader.bytes()
  memory_table = try skip_spans(edit reader)
  cores = try read_cores(edit reader, core_count)
  history = try reader.value<History>()
  if not reader.rest.is_empty() { return none }
  (Outline { config, program, rounds_run, history, cores, clock }, memory_table)
}
