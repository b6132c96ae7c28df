// The interpreter for one core at a time.

part of gang

// Where a core is in its program. Counting each instruction would be slow, so `deadline` is where
// the allowance would run out if the core went straight on, and only a jump has to move it. `end`
// is there or at the end of the program. A jump can go anywhere, so the deadline may wrap.
type Cursor { next: u64, deadline: u64, end: u64 }

inline fn Cursor.new(next: u64, remaining: u64, program: [Step]) -> Cursor {
  deadline = next +% remaining
  Cursor { next, deadline, end: min(deadline, u64(program.size)) }
}

inline fn Cursor.remaining(self) -> u64 { @deadline -% @next }

inline fn Cursor.jump(edit self, target: u64, program: [Step]) {
  self = Cursor(target, @remaining(), program)
}

// Runs a core until it has used `allowance` in this round, reaches a synchronizing instruction, or
// stops.
inline fn Gang.run_alone(edit self, lane: Lane, shared: Shared, allowance: Size) {
  (at, ending) = interpret(
    Cursor(@next[lane], u64(allowance) - @used[lane], shared.program),
    edit @registers[lane..lane + own_registers_size],
    edit @buffer,
    lane,
    @first_core + lane,
    shared,
  )

  // A synchronizing instruction is counted when it's performed.
  used = u64(allowance) - at.remaining() - u64(ending is :synchronizing)
  @used_alone += Int(used - @used[lane])
  (@next[lane], @used[lane]) = (at.next, used)
  match ending {
    :used_allowance => {}
    :synchronizing => @synchronizing |= only(lane)
    :halted => @stop(lane, :halted)
    :faulted(cause) => @stop(lane, :faulted(Fault { instruction: at.next, cause }))
  }
}

type Ending = used_allowance | synchronizing | halted | faulted(Cause)

// This much of a gang's registers reaches from one core's first to its last.
const own_registers_size = 255 * lane_count + 1

simd fn interpret(
  take at: Cursor,
  edit r: [u64],
  edit buffer: WriteBuffer,
  lane: Lane,
  core: Size,
  shared: Shared,
) -> (Cursor, Ending) {
  require r.size == own_registers_size, at.end <= u64(shared.program.size)

  Shared { program, memory, memory_size, core_count } = shared
  {
    while at.next < at.end {
      step = program[Int(at.next)]
      at.next += 1

      match step.operation {
        :halt => return (at, :halted)
        :set => r[step.a] = step.n
        :set_high => r[step.a] = (step.n <<% 32) | (r[step.a] & 0xffff_ffff)
        :core_id => r[step.a] = u64(core)
        :core_count => r[step.a] = u64(core_count)
        :add => r[step.a] = r[step.b] +% r[step.c]
        :subtract => r[step.a] = r[step.b] -% r[step.c]
        :multiply => r[step.a] = r[step.b] *% r[step.c]
        :divide => r[step.a] = r[step.b] / divisor(r[step.c])
        :remainder => r[step.a] = r[step.b] % divisor(r[step.c])
        :bit_and => r[step.a] = r[step.b] & r[step.c]
        :bit_or => r[step.a] = r[step.b] | r[step.c]
        :bit_xor => r[step.a] = r[step.b] ^ r[step.c]
        :shift_left => r[step.a] = r[step.b] <<% shift_count(r[step.c])
        :shift_right => r[step.a] = r[step.b] >> shift_count(r[step.c])
        :shift_right_signed => r[step.a] = shift_right_signed(r[step.b], r[step.c])
        :add_n => r[step.a] = r[step.b] +% step.n
        :multiply_n => r[step.a] = r[step.b] *% step.n
        :bit_and_n => r[step.a] = r[step.b] & step.n
        :bit_or_n => r[step.a] = r[step.b] | step.n
        :bit_xor_n => r[step.a] = r[step.b] ^ step.n
        :shift_left_n => r[step.a] = r[step.b] <<% shift_count(step.n)
        :shift_right_n => r[step.a] = r[step.b] >> shift_count(step.n)
        :shift_right_signed_n => r[step.a] = shift_right_signed(r[step.b], step.n)
        :load8 => r[step.a] = buffer.load(lane, memory, address_for(step, r, 1, memory_size), 1)
        :load16 => r[step.a] = buffer.load(lane, memory, address_for(step, r, 2, memory_size), 2)
        :load32 => r[step.a] = buffer.load(lane, memory, address_for(step, r, 4, memory_size), 4)
        :load64 => r[step.a] = buffer.load(lane, memory, address_for(step, r, 8, memory_size), 8)
        :store8 => buffer.store(lane, address_for(step, r, 1, memory_size), 1, r[step.a])
        :store16 => buffer.store(lane, address_for(step, r, 2, memory_size), 2, r[step.a])
        :store32 => buffer.store(lane, address_for(step, r, 4, memory_size), 4, r[step.a])
        :store64 => buffer.store(lane, address_for(step, r, 8, memory_size), 8, r[step.a])
        :jump => at.jump(step.n, program)
        :call => {
          r[step.a] = at.next
          at.jump(step.n, program)
        }
        :jump_register => at.jump(r[step.b], program)
        :if_equal => if r[step.b] == r[step.c] { at.jump(step.n, program) }
        :if_not_equal => if r[step.b] != r[step.c] { at.jump(step.n, program) }
        :if_less_signed => if is_less_signed(r[step.b], r[step.c]) { at.jump(step.n, program) }
        :if_at_least_signed => if not is_less_signed(r[step.b], r[step.c]) {
          at.jump(step.n, program)
        }
        :if_less => if r[step.b] < r[step.c] { at.jump(step.n, program) }
        :if_at_least => if r[step.b] >= r[step.c] { at.jump(step.n, program) }
        :fence => return (at, :synchronizing)
        :swap | :fetch_add | :compare_swap => {
          memory.prefetch(address_for(step, r, 8, memory_size))
          return (at, :synchronizing)
        }
      }
    }
  } catch cause {
    at.next -= 1
    return (at, :faulted(cause))
  }

  (at, if at.remaining() == 0 { :used_allowance } else { :faulted(:outside_program) })
}

inline fn is_less_signed(x: u64, y: u64) -> Bool { Int.wrap(x) < Int.wrap(y) }

inline fn shift_right_signed(x: u64, count: u64) -> u64 {
  u64.wrap(Int.wrap(x) >> shift_count(count))
}

inline fn address_for(step: Step, r: [u64], width: Width, memory_size: Size) -> Size fails Cause {
  claim if succeeds { is_access(result, width, memory_size) }

  address = r[step.b] +% step.n
  if address % u64(width) != 0 { fail :misaligned(address) }
  if address >= u64(memory_size & ~(width - 1)) { fail :outside_memory(address) }
  Int(address)
}

inline fn divisor(value: u64) -> u64 fails Cause {
  if value == 0 { fail :division_by_zero }
  value
}

// A shift uses only the low six bits of its count.
inline fn shift_count(value: u64) -> Int { Int(value & 63) }
