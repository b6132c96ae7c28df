// The interpreter for one core at a time.

part of gang

// Where a core is in its program. Counting each instruction would be slow, so `deadline` is where
// the allowance would run out if the core went straight on, and only a jump has to move it. `end`
// is there or at the end of the program. A jump can go anywhere, so the deadline may wrap.
type Cursor { next: u64, deadline: u64, end: u64 }

inline fn Cursor.new(next: u64, remaining: u64, program: [Step]) -> Cursor {
  deadline = next +% remaining
  Cursor { next, deadline, end: min(deadline, u64(program.size)) }
}

inline fn Cursor.remaining(self) -> u64 { @deadline -% @next }

spec fn Cursor.is_valid(self, program: [Step], allowance: Int) -> Bool {
  @end == min(@deadline, u64(program.size)) and Int(@remaining()) <= allowance <= Size.largest()
}

inline fn Cursor.jump(edit self, target: u64, program: [Step]) {
  self = Cursor(target, @remaining(), program)
}

// Runs a core until it has used `allowance` in this round, reaches a synchronizing instruction, or
// stops.
inline fn Gang.run_alone(edit self, lane: Lane, shared: Shared, allowance: Size) {
  proved require shared.is_valid(), @is_consistent(), has_lane(@ready(), lane)
  proved require Int(@used[lane]) <= allowance
  claim @goes_on_from(old self, only(lane), shared.world(), allowance)
  claim @core(lane) == (old self).core(lane).run(@first_core + lane, shared.world(), allowance)

  (at, ending) = interpret(
    Cursor(@next[lane], u64(allowance) - @used[lane], shared.program),
    edit @registers[lane..lane + own_registers_size],
    edit @buffer,
    lane,
    @first_core + lane,
    shared,
    proof_only(allowance),
  )

  proof own_registers(@registers, old @registers, lane)

  // A synchronizing instruction is counted when it's performed.
  used = u64(allowance) - at.remaining() - u64(ending is :synchronizing)
  @used_alone +%= Int(used - @used[lane])
  (@next[lane], @used[lane]) = (at.next, used)
  match ending {
    :used_allowance => {}
    :synchronizing => @synchronizing |= only(lane)
    :halted => @stop(lane, :halted)
    :faulted(cause) => @stop(lane, :faulted(Fault { instruction: at.next, cause }))
  }

  // The gang now has the core that the interpreter ended with.
  prove @core(lane) == lone_core(
    at,
    ending,
    @registers[lane..lane + own_registers_size],
    @buffer.writes(lane),
    allowance,
  )
  proof is_finished(@core(lane), @first_core + lane, shared.world(), allowance)
}

type Ending = used_allowance | synchronizing | halted | faulted(Cause)

// This much of a gang's registers reaches from one core's first to its last.
const own_registers_size = 255 * lane_count + 1

simd fn interpret(
  take at: Cursor,
  edit r: [u64],
  edit buffer: WriteBuffer,
  lane: Lane,
  core: Size,
  shared: Shared,
  allowance: ProofOnly<Int>,
) -> (Cursor, Ending) {
  require r.size == own_registers_size, at.end <= u64(shared.program.size)
  spec world = shared.world()
  spec start = lone_core(old at, none, old r, (old buffer).writes(lane), allowance)
  proved require shared.is_valid(), at.is_valid(shared.program, allowance)
  claim lone_core(result.0, result.1, r, buffer.writes(lane), allowance)
    == start.run(core, world, allowance)
  claim has_same_gaps(r, old r) and buffer.has_others_of(old buffer, lane)

  while at.next < at.end {
    spec now = lone_core(at, none, r, buffer.writes(lane), allowance)

    invariant at.is_valid(shared.program, allowance)
      and is_on_course(now, start, core, world, allowance)
    decreases at.remaining()

    proof takes_a_step(now, core, world, allowance)
    if take_step(edit at, edit r, edit buffer, lane, core, shared, allowance) is some(ending) {
      return (at, ending)
    }
  }

  ending: Ending = if at.remaining() == 0 { :used_allowance } else { :faulted(:outside_program) }
  proof if ending is :faulted(_) {
    takes_a_step(lone_core(at, none, r, buffer.writes(lane), allowance), core, world, allowance)
  }

  (at, ending)
}

// Runs the next step. Returns why the core's round is over, if it is.
inline fn take_step(
  edit at: Cursor,
  edit r: [u64],
  edit buffer: WriteBuffer,
  lane: Lane,
  core: Size,
  shared: Shared,
  allowance: ProofOnly<Int>,
) -> Ending? {
  require r.size == own_registers_size, at.next < at.end <= u64(shared.program.size)
  proved require shared.is_valid(), at.is_valid(shared.program, allowance)
  spec before = lone_core(old at, none, old r, (old buffer).writes(lane), allowance)
  claim lone_core(at, result, r, buffer.writes(lane), allowance)
    == before.step(core, shared.world())
  claim at.is_valid(shared.program, allowance) and result != :used_allowance
  claim result is not none or at.remaining() < (old at).remaining()
  claim has_same_gaps(r, old r) and buffer.has_others_of(old buffer, lane)

  step = shared.program[Int(at.next)]
  proof step_is_instruction(shared.program, r, 0, before, core, shared.world())
  at.next += 1
  execute(step, edit at, edit r, edit buffer, lane, core, shared) catch cause {
    at.next -= 1
    :faulted(cause)
  }
}

// `at` is already past the step.
inline fn execute(
  step: Step,
  edit at: Cursor,
  edit r: [u64],
  edit buffer: WriteBuffer,
  lane: Lane,
  core: Size,
  shared: Shared,
) -> Ending? fails Cause {
  require r.size == own_registers_size
  spec effect = step.effect((old r)[step.a], (old r)[step.b], (old r)[step.c], core, shared.world())
  spec writes = (old buffer).writes(lane)
  claim if fails cause { effect == :fault(cause) }
  claim if succeeds {
    effect is not :fault(_)
      and result == match effect {
        :halt => some(:halted)
        :synchronize => some(:synchronizing)
        else => none
      }
  }

  claim r == with_result(old r, Int(step.a), effect.result(old at.next, writes, shared.memory))
  claim buffer.writes(lane) == effect.writes_after(writes)
    and buffer.has_others_of(old buffer, lane)
  claim at
    == if effect.target() is some(target) {
      Cursor(target, (old at).remaining(), shared.program)
    } else {
      old at
    }

  Shared { program, memory, memory_size, core_count, .. } = shared
  match step.operation {
    :halt => return :halted
    :set => r[step.a] = step.n
    :set_high => r[step.a] = (step.n <<% 32) | (r[step.b] & 0xffff_ffff)
    :core_id => r[step.a] = u64(core)
    :core_count => r[step.a] = u64(core_count)
    :clock => r[step.a] = shared.clock
    :add => r[step.a] = r[step.b] +% r[step.c]
    :subtract => r[step.a] = r[step.b] -% r[step.c]
    :multiply => r[step.a] = r[step.b] *% r[step.c]
    :divide => r[step.a] = r[step.b] / divisor(r[step.c])
    :remainder => r[step.a] = r[step.b] % divisor(r[step.c])
    :bit_and => r[step.a] = r[step.b] & r[step.c]
    :bit_or => r[step.a] = r[step.b] | r[step.c]
    :bit_xor => r[step.a] = r[step.b] ^ r[step.c]
    :shift_left => r[step.a] = r[step.b] <<% shift_count(r[step.c])
    :shift_right => r[step.a] = r[step.b] >> shift_count(r[step.c])
    :shift_right_signed => r[step.a] = shift_right_signed(r[step.b], r[step.c])
    :add_n => r[step.a] = r[step.b] +% step.n
    :multiply_n => r[step.a] = r[step.b] *% step.n
    :bit_and_n => r[step.a] = r[step.b] & step.n
    :bit_or_n => r[step.a] = r[step.b] | step.n
    :bit_xor_n => r[step.a] = r[step.b] ^ step.n
    :shift_left_n => r[step.a] = r[step.b] <<% shift_count(step.n)
    :shift_right_n => r[step.a] = r[step.b] >> shift_count(step.n)
    :shift_right_signed_n => r[step.a] = shift_right_signed(r[step.b], step.n)
    :load8 => r[step.a] = buffer.load(lane, memory, address_for(step, r, 1, memory_size), 1)
    :load16 => r[step.a] = buffer.load(lane, memory, address_for(step, r, 2, memory_size), 2)
    :load32 => r[step.a] = buffer.load(lane, memory, address_for(step, r, 4, memory_size), 4)
    :load64 => r[step.a] = buffer.load(lane, memory, address_for(step, r, 8, memory_size), 8)
    :store8 => buffer.store(lane, address_for(step, r, 1, memory_size), 1, r[step.a])
    :store16 => buffer.store(lane, address_for(step, r, 2, memory_size), 2, r[step.a])
    :store32 => buffer.store(lane, address_for(step, r, 4, memory_size), 4, r[step.a])
    :store64 => buffer.store(lane, address_for(step, r, 8, memory_size), 8, r[step.a])
    :jump => at.jump(step.n, program)
    :call => {
      r[step.a] = at.next
      at.jump(step.n, program)
    }
    :jump_register => at.jump(r[step.b], program)
    :if_equal => if r[step.b] == r[step.c] { at.jump(step.n, program) }
    :if_not_equal => if r[step.b] != r[step.c] { at.jump(step.n, program) }
    :if_less_signed => if is_less_signed(r[step.b], r[step.c]) { at.jump(step.n, program) }
    :if_at_least_signed => if not is_less_signed(r[step.b], r[step.c]) { at.jump(step.n, program) }
    :if_less => if r[step.b] < r[step.c] { at.jump(step.n, program) }
    :if_at_least => if r[step.b] >= r[step.c] { at.jump(step.n, program) }
    :fence => return :synchronizing
    :swap | :fetch_add | :compare_swap => {
      memory.prefetch(address_for(step, r, 8, memory_size))
      return :synchronizing
    }
  }

  none
}

inline fn is_less_signed(x: u64, y: u64) -> Bool { Int.wrap(x) < Int.wrap(y) }

inline fn shift_right_signed(x: u64, count: u64) -> u64 {
  u64.wrap(Int.wrap(x) >> shift_count(count))
}

inline fn address_for(step: Step, r: [u64], width: Width, memory_size: Size) -> Size fails Cause {
  spec problem = bad_access((r.get(Int(step.b)) else 0) +% step.n, width, memory_size)
  claim if fails cause { problem == cause }
  claim if succeeds {
    problem is none and result == Int(r[step.b] +% step.n) and is_access(result, width, memory_size)
  }

  address = r[step.b] +% step.n
  if address % u64(width) != 0 { fail :misaligned(address) }
  if address >= u64(memory_size & ~(width - 1)) { fail :outside_memory(address) }
  Int(address)
}

inline fn divisor(value: u64) -> u64 fails Cause {
  if value == 0 { fail :division_by_zero }
  value
}

// A shift uses only the low six bits of its count.
inline fn shift_count(value: u64) -> Int { Int(value & 63) }
