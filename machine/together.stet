// The interpreter that runs each instruction on many cores at once, with vector instructions.
//
// It's only a shortcut. It leaves a core just before anything that's rare or wouldn't pay, such as
// a fault, and `run_alone` carries on from there.

part of gang

// How many instructions, from a synchronizing one on, are searched for addresses to prefetch.
const lookahead = 6

// Why the active cores stopped going straight on. They have run the instruction that says so,
// unless they `decline` it. After `branch_each`, their targets are in the gang's `next`.
type Turn = arrive | branch(Lanes) | branch_each | synchronize | decline

type Declined {}

// Runs the cores of `group` for as long as that pays.
simd fn Gang.run_together(edit self, group: Lanes, shared: Shared, allowance: Size) {
  simd512.enable()
  simd.enable_gathers()
  program = shared.program
  var route = Route(@next, @used)
  var convoy = Convoy(group, @next, u64(allowance - @longest), edit route, proof_only(allowance))
  while convoy.members != 0 {
    end = min(convoy.end(), u64(program.size))
    if convoy.next >= end {
      convoy.resume(route, edit @next, u64(allowance), u64(program.size))
      continue
    }

    var at = Int(convoy.next)
    turn = @run_straight(edit at, Int(end), convoy.active, shared) catch _ { :decline }
    convoy.advance(u64(at) + u64(turn is not :arrive | :decline), route, proof_only(allowance))
    match turn {
      :arrive => {}
      :branch(lanes) => convoy.branch(edit route, lanes, program[at].n, proof_only(allowance))
      :branch_each => convoy.branch_each(edit route, @next, proof_only(allowance))
      :synchronize => {
        prefetch_from(program[at..], @registers, shared.memory)
        @synchronizing |= convoy.active
        convoy.leave(edit @next, route, proof_only(allowance))
      }
      :decline => convoy.leave(edit @next, route, proof_only(allowance))
    }
  }

  // A synchronizing instruction is counted when it's performed.
  (positions, synchronizing) = (@next, @synchronizing)
  update_lanes(edit @used, group, (lane, _) => positions[lane] -% route.origins[lane])
  update_lanes(edit @used, group & synchronizing, (_, used) => used -% 1)
}

// Runs the steps from `at` on the active cores, and leaves `at` at `end` or at the one that turns.
inline fn Gang.run_straight(
  edit self,
  edit at: Int,
  end: Size,
  active: Lanes,
  shared: Shared,
) -> Turn fails Declined {
  require 0 <= at < end <= shared.program.size

  Shared { program, memory, memory_size, core_count, .. } = shared
  edit r = @registers

  // `x` is each step's first operand, and then its result.
  var x = [u64(0); lane_count]
  read_row(r, program[at].b, edit x)
  loop {
    step = program[at]
    match step.operation {
      :set => apply_n(edit r, active, step, edit x, (_, n) => n)
      :set_high => apply_n(edit r, active, step, edit x, (b, n) => (n <<% 32) | (b & 0xffff_ffff))
      :core_id => compute(edit r, active, step, edit x, (lane, _) => u64(@first_core + lane))
      :core_count => compute(edit r, active, step, edit x, (_, _) => u64(core_count))
      :add => apply(edit r, active, step, edit x, (b, c) => b +% c)
      :subtract => apply(edit r, active, step, edit x, (b, c) => b -% c)
      :multiply => apply(edit r, active, step, edit x, (b, c) => b *% c)
      :bit_and => apply(edit r, active, step, edit x, (b, c) => b & c)
      :bit_or => apply(edit r, active, step, edit x, (b, c) => b | c)
      :bit_xor => apply(edit r, active, step, edit x, (b, c) => b ^ c)
      :shift_left => apply(edit r, active, step, edit x, (b, c) => b <<% shift_count(c))
      :shift_right => apply(edit r, active, step, edit x, (b, c) => b >> shift_count(c))
      :shift_right_signed => apply(edit r, active, step, edit x, shift_right_signed)
      :add_n => apply_n(edit r, active, step, edit x, (b, n) => b +% n)
      :multiply_n => apply_n(edit r, active, step, edit x, (b, n) => b *% n)
      :bit_and_n => apply_n(edit r, active, step, edit x, (b, n) => b & n)
      :bit_or_n => apply_n(edit r, active, step, edit x, (b, n) => b | n)
      :bit_xor_n => apply_n(edit r, active, step, edit x, (b, n) => b ^ n)
      :shift_left_n => apply_n(edit r, active, step, edit x, (b, n) => b <<% shift_count(n))
      :shift_right_n => apply_n(edit r, active, step, edit x, (b, n) => b >> shift_count(n))
      :shift_right_signed_n => apply_n(edit r, active, step, edit x, shift_right_signed)
      :divide => divide(edit r, active, step, edit x, (b, c) => b / c)
      :remainder => divide(edit r, active, step, edit x, (b, c) => b % c)
      :load8 => load(edit @buffer, edit r, active, step, edit x, 1, memory, memory_size)
      :load16 => load(edit @buffer, edit r, active, step, edit x, 2, memory, memory_size)
      :load32 => load(edit @buffer, edit r, active, step, edit x, 4, memory, memory_size)
      :load64 => load(edit @buffer, edit r, active, step, edit x, 8, memory, memory_size)
      :store8 => store(edit @buffer, r, active, step, edit x, 1, memory_size)
      :store16 => store(edit @buffer, r, active, step, edit x, 2, memory_size)
      :store32 => store(edit @buffer, r, active, step, edit x, 4, memory_size)
      :store64 => store(edit @buffer, r, active, step, edit x, 8, memory_size)
      :jump => return :branch(active)
      :call => {
        compute(edit r, active, step, edit x, (_, _) => u64(at + 1))
        return :branch(active)
      }
      :jump_register => {
        update_lanes(edit @next, active, (lane, _) => x[lane])
        return :branch_each
      }
      :if_equal => return :branch(compare(r, step, x, (b, c) => b == c))
      :if_not_equal => return :branch(compare(r, step, x, (b, c) => b != c))
      :if_less_signed => return :branch(compare(r, step, x, is_less_signed))
      :if_at_least_signed => return :branch(compare(r, step, x, (b, c) => not is_less_signed(b, c)))
      :if_less => return :branch(compare(r, step, x, (b, c) => b < c))
      :if_at_least => return :branch(compare(r, step, x, (b, c) => b >= c))
      :fence => return :synchronize
      :swap | :fetch_add | :compare_swap => {
        add_offset(edit x, step.n, active, 8, memory_size)
        return :synchronize
      }
      :halt => fail Declined {}
    }

    at += 1
    if at >= end { return :arrive }
    if not program[at].chains { read_row(r, program[at].b, edit x) }
  }
}

inline fn compute(
  edit r: Registers,
  lanes: Lanes,
  step: Step,
  edit x: Row,
  f: fn(Lane, u64) -> u64,
) {
  for lane in 0..lane_count { x[lane] = f(lane, x[lane]) }
  write_row(edit r, step.a, lanes, x)
}

inline fn apply(edit r: Registers, lanes: Lanes, step: Step, edit x: Row, f: fn(u64, u64) -> u64) {
  for lane in 0..lane_count { x[lane] = f(x[lane], r[Int(step.c) + lane]) }
  write_row(edit r, step.a, lanes, x)
}

inline fn apply_n(
  edit r: Registers,
  lanes: Lanes,
  step: Step,
  edit x: Row,
  f: fn(u64, u64) -> u64,
) {
  compute(edit r, lanes, step, edit x, (_, b) => f(b, step.n))
}

inline fn compare(r: Registers, step: Step, x: Row, test: fn(u64, u64) -> Bool) -> Lanes {
  lanes_where(lane => test(x[lane], r[Int(step.c) + lane]))
}

// A core often takes several locks, each of which misses the host's cache, and in a round of its
// own. This lets those misses overlap. A base that's about to change only wastes a prefetch.
inline fn prefetch_from(steps: [Step], r: Registers, memory: [u8]) {
  for step in steps.first_items(lookahead) {
    if step.operation is :swap | :fetch_add | :compare_swap {
      for lane in 0..lane_count { memory.prefetch(Int.wrap(r[Int(step.b) + lane] +% step.n)) }
    }
  }
}

// No vector instruction divides whole numbers.
inline fn divide(edit r: Registers, lanes: Lanes, step: Step, edit x: Row, f: fn(u64, u64) -> u64)
    fails Declined {
  if compare(r, step, x, (_, c) => c == 0) & lanes != 0 { fail Declined {} }
  var remaining = lanes
  while remaining != 0 {
    lane = pop_lane(edit remaining)
    r[Int(step.a) + lane] = f(r[Int(step.b) + lane], r[Int(step.c) + lane])
  }

  read_row(r, step.a, edit x)
}

inline fn load(
  edit buffer: WriteBuffer,
  edit r: Registers,
  lanes: Lanes,
  step: Step,
  edit x: Row,
  width: Width,
  memory: [u8],
  memory_size: Size,
) fails Declined {
  add_offset(edit x, step.n, lanes, width, memory_size)
  buffer.load_lanes(lanes, memory, edit x, width)
  write_row(edit r, step.a, lanes, x)
}

inline fn store(
  edit buffer: WriteBuffer,
  r: Registers,
  lanes: Lanes,
  step: Step,
  edit x: Row,
  width: Width,
  memory_size: Size,
) fails Declined {
  add_offset(edit x, step.n, lanes, width, memory_size)
  buffer.store_lanes(lanes, x, width, r[step.a..Int(step.a) + lane_count])
}

// Makes addresses, and declines if any of the cores would fault. The other lanes get address 0.
inline fn add_offset(edit x: Row, n: u64, lanes: Lanes, width: Width, memory_size: Size)
    fails Declined {
  claim if succeeds {
    every lane in 0..lane_count {
      is_access(Int(x[lane]), width, memory_size)
        and (not has_lane(lanes, lane) or x[lane] == (old x)[lane] +% n)
    }
  }

  for lane in 0..lane_count {
    x[lane] = if has_lane(lanes, lane) { x[lane] +% n } else { 0 }
  }

  end = u64(memory_size & ~(width - 1))
  if lanes_where(lane => (x[lane] & u64(width - 1) != 0) | (x[lane] >= end)) != 0 {
    fail Declined {}
  }
}
