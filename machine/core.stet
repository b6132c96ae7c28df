// One core, and the interpreter that runs it. A running core can only read shared memory, so any
// number of them can run at once, in any order, with the same results.

import ../instruction { Instruction }
import ./line { Width }
import ./timing { Activity, Ending }
import ./write_buffer { WriteBuffer }

pub type Status = running | halted | faulted(Fault)

// `instruction` is an index into the program. That instruction had no effect.
pub data Fault { instruction: u64, cause: Cause }

// The cases with a number hold the address.
pub type Cause = outside_program | outside_memory(u64) | misaligned(u64) | division_by_zero

Fault is Shown {
  fn text(self) -> Text {
    problem = match @cause {
      :outside_program => "is outside the program"
      :outside_memory(address) => "reaches outside memory at address {address}"
      :misaligned(address) => "uses the misaligned address {address}"
      :division_by_zero => "divides by zero"
    }

    "instruction {@instruction} {problem}"
  }
}

// What all cores read during a round. `memory` is padded past `memory_size` to a whole line.
pub data Shared { program: [Instruction], memory: [u8], memory_size: Size, core_count: Size }

// A synchronizing instruction that is waiting for the merge.
type Request = fence | update(Update)

// Changes the word at `address`, and puts its old value in `register`.
type Update { change: Change, address: Size, register: u8, operand: u64 }
type Change = replace | add | replace_if_equal

pub type Core {
  id: Size,
  next: u64 = 0,
  pub readonly status: Status = :running,
  pub readonly activity: Activity = Activity { instructions: 0, ending: :used_allowance },
  request: Request? = none,
  pub buffer: WriteBuffer,
  pub readonly registers: [u64; 256] = [0; 256],
}

pub fn Core.new(id: Size) -> Core { Core { id, buffer: WriteBuffer() } }

// Forgets the last round's writes. That's done here and not by the merge, so that the buffer stays
// in the cache of the thread that runs this core.
pub fn Core.start_round(edit self) {
  @activity = Activity { instructions: 0, ending: @ending() }
  @buffer.clear()
}

// Runs until the core has used `allowance` in this round, reaches a synchronizing instruction, or
// stops. Another call with a larger allowance carries on.
pub fn Core.run(edit self, shared: Shared, allowance: Size) {
  require allowance >= @activity.instructions

  if @activity.ending is not :used_allowance { return }
  Shared { program, memory, memory_size, core_count } = shared
  edit r = @registers
  var next = @next, remaining = allowance - @activity.instructions, current = next
  {
    while remaining > 0 {
      current = next
      if current >= u64(program.size) { fail Cause.outside_program }
      Instruction { operation, a, b, c, n: signed_n } = program[Int(current)]
      n = u64.wrap(signed_n)
      next = current + 1

      match operation {
        :halt => {
          @status = :halted
          remaining -= 1
          break
        }
        :set => r[a] = n
        :set_high => r[a] = (n <<% 32) | (r[a] & 0xffff_ffff)
        :core_id => r[a] = u64(@id)
        :core_count => r[a] = u64(core_count)
        :add => r[a] = r[b] +% r[c]
        :subtract => r[a] = r[b] -% r[c]
        :multiply => r[a] = r[b] *% r[c]
        :divide => r[a] = r[b] / divisor(r[c])
        :remainder => r[a] = r[b] % divisor(r[c])
        :bit_and => r[a] = r[b] & r[c]
        :bit_or => r[a] = r[b] | r[c]
        :bit_xor => r[a] = r[b] ^ r[c]
        :shift_left => r[a] = r[b] <<% shift_count(r[c])
        :shift_right => r[a] = r[b] >> shift_count(r[c])
        :shift_right_signed => r[a] = u64.wrap(Int.wrap(r[b]) >> shift_count(r[c]))
        :add_n => r[a] = r[b] +% n
        :multiply_n => r[a] = r[b] *% n
        :bit_and_n => r[a] = r[b] & n
        :bit_or_n => r[a] = r[b] | n
        :bit_xor_n => r[a] = r[b] ^ n
        :shift_left_n => r[a] = r[b] <<% shift_count(n)
        :shift_right_n => r[a] = r[b] >> shift_count(n)
        :shift_right_signed_n => r[a] = u64.wrap(Int.wrap(r[b]) >> shift_count(n))
        :load8 => r[a] = @buffer.load(memory, checked_address(r[b] +% n, 1, memory_size), 1)
        :load16 => r[a] = @buffer.load(memory, checked_address(r[b] +% n, 2, memory_size), 2)
        :load32 => r[a] = @buffer.load(memory, checked_address(r[b] +% n, 4, memory_size), 4)
        :load64 => r[a] = @buffer.load(memory, checked_address(r[b] +% n, 8, memory_size), 8)
        :store8 => @buffer.store(memory, checked_address(r[b] +% n, 1, memory_size), 1, r[a])
        :store16 => @buffer.store(memory, checked_address(r[b] +% n, 2, memory_size), 2, r[a])
        :store32 => @buffer.store(memory, checked_address(r[b] +% n, 4, memory_size), 4, r[a])
        :store64 => @buffer.store(memory, checked_address(r[b] +% n, 8, memory_size), 8, r[a])
        :jump => next = n
        :call => (r[a], next) = (next, n)
        :jump_register => next = r[a]
        :if_equal => if r[a] == r[b] { next = n }
        :if_not_equal => if r[a] != r[b] { next = n }
        :if_less_signed => if Int.wrap(r[a]) < Int.wrap(r[b]) { next = n }
        :if_at_least_signed => if Int.wrap(r[a]) >= Int.wrap(r[b]) { next = n }
        :if_less => if r[a] < r[b] { next = n }
        :if_at_least => if r[a] >= r[b] { next = n }
        :fence => {
          @request = :fence
          break
        }
        :swap | :fetch_add | :compare_swap => {
          address = checked_address(r[b] +% n, 8, memory_size)
          change: Change = match operation {
            :swap => :replace
            :fetch_add => :add
            else => :replace_if_equal
          }

          @request = :update(Update { change, address, register: a, operand: r[c] })
          break
        }
      }

      remaining -= 1
    }
  } catch cause {
    @status = :faulted(Fault { instruction: current, cause })
  }

  @next = next
  @activity = Activity { instructions: allowance - remaining, ending: @ending() }
}

fn Core.ending(self) -> Ending {
  if @status is not :running { return :stopped }
  if @request is none { :used_allowance } else { :synchronizing }
}

// Performs the synchronizing instruction that ended this core's round, if one did. It works on
// memory itself, so the next core to synchronize sees its result.
pub fn Core.synchronize(edit self, edit memory: [u8]) {
  claim @request is none
  claim if old @request is some(:update(update)) {
    @registers[update.register] == (old memory).load_le64(update.address)
      and every at in 0..memory.size {
        update.address <= at < update.address + 8 or memory[at] == (old memory)[at]
      }
  } else {
    memory == old memory
  }

  request = @request.take() else return
  :update(Update { change, address, register, operand }) = request else return
  found = memory.load_le64(address)
  memory.store_le64(address, match change {
    :replace => operand
    :add => found +% operand
    :replace_if_equal => if found == @registers[register] { operand } else { found }
  })

  @registers[register] = found
}

inline fn checked_address(address: u64, width: Width, memory_size: Size) -> Size fails Cause {
  if address % u64(width) != 0 { fail :misaligned(address) }
  if address >= u64(memory_size - memory_size % width) { fail :outside_memory(address) }
  Int(address)
}

inline fn divisor(value: u64) -> u64 fails Cause {
  if value == 0 { fail :division_by_zero }
  value
}

// A shift uses only the low six bits of its count.
inline fn shift_count(value: u64) -> Int { Int(value & 63) }
