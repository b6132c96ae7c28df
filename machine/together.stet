// The interpreter that runs each instruction on many cores at once, with vector instructions.
//
// It's only a shortcut. It leaves a core just before anything that's rare or wouldn't pay, such as
// a fault, and `run_alone` carries on from there.

part of gang

// How many instructions, from a synchronizing one on, are searched for addresses to prefetch.
const lookahead = 6

// Why the active cores came out of a straight run. They have run the instruction that says so,
// unless they `decline` it. After `branch_each`, their targets are in the gang's `next`.
type Exit = arrive | branch(Lanes) | branch_each | synchronize | decline

type Declined {}

// Runs the cores of `group` for as long as that pays.
simd fn Gang.run_together(edit self, group: Lanes, shared: Shared, allowance: Size) {
  require group != 0
  spec world = shared.world()
  proved require shared.is_valid(), @is_consistent(), @longest <= allowance
  proved require every lane in 0..lane_count {
    not has_lane(group, lane) or (has_lane(@ready(), lane) and Int(@used[lane]) <= @longest)
  }

  claim @goes_on_from(old self, group, world, allowance)

  simd512.enable()
  simd.enable_gathers()
  program = shared.program
  var route = Route(@next, @used)
  var convoy = Convoy(group, @next, u64(allowance - @longest), edit route, proof_only(allowance))
  while convoy.members != 0 {
    invariant @moves_on_from(convoy, route, old self, group, world, allowance)
    decreases (
      Int(convoy.members),
      convoy.left(route, allowance, lane_count),
      convoy.lag(u64(program.size)),
    )

    end = min(convoy.end(), u64(program.size))
    if convoy.next >= end {
      spec before = convoy
      convoy.resume(route, edit @next, u64(allowance), u64(program.size))
      proof if convoy.members == before.members {
        less_left(convoy, route, before, route, 0, allowance, lane_count)
      }

      continue
    }

    @run_to_exit(edit convoy, edit route, Int(end), shared, proof_only(allowance))
  }

  // A synchronizing instruction is counted when it's performed.
  spec moved = self
  (positions, synchronizing) = (@next, @synchronizing)
  update_lanes(edit @used, group, (lane, _) => positions[lane] -% route.origins[lane])
  update_lanes(edit @used, group & synchronizing, (_, used) => used -% 1)
  prove every lane in 0..lane_count {
    @core(lane)
      == if has_lane(group, lane) {
        moved.moving_core(convoy, route, lane)
      } else {
        moved.core(lane)
      }
  }
}

// Runs the active cores as far as `end`, or to an earlier exit, and has the convoy follow.
inline fn Gang.run_to_exit(
  edit self,
  edit convoy: Convoy,
  edit route: Route,
  end: Size,
  shared: Shared,
  allowance: ProofOnly<Int>,
) {
  require Int(convoy.next) < end <= shared.program.size
  spec world = shared.world()
  spec program_end = u64(shared.program.size)
  proved require shared.is_valid(), @is_consistent(), convoy.is_valid(route, allowance)
  proved require end <= Int(convoy.end()), is_subset(convoy.members, @ready())
  claim @is_consistent() and convoy.is_valid(route, allowance)
  claim identical(self, Gang {
    ..old self,
    registers: @registers,
    buffer: @buffer,
    next: @next,
    synchronizing: @synchronizing,
  })

  claim is_subset(convoy.members, (old convoy).members) and is_subset(convoy.members, @ready())
  claim every lane in 0..lane_count {
    start = (old self).moving_core(old convoy, old route, lane)
    if has_lane((old convoy).members, lane) {
      is_on_course(@moving_core(convoy, route, lane), start, @first_core + lane, world, allowance)
    } else {
      @core(lane) == (old self).core(lane) and route.origins[lane] == (old route).origins[lane]
    }
  }

  claim if convoy.members == (old convoy).members {
    (left, before) = (
      convoy.left(route, allowance, lane_count),
      (old convoy).left(old route, allowance, lane_count),
    )
    left < before or (left == before and convoy.lag(program_end) < (old convoy).lag(program_end))
  }

  spec active = convoy.active
  spec used = LanesUsed {
    first: range_list(0, lane_count).map(lane => route.used(lane, convoy.next)),
    since: 0,
  }

  proof can_go_to_end(convoy, route, allowance)
  var at = Int(convoy.next)
  exit = run_straight(
    edit at,
    end,
    edit @registers,
    edit @buffer,
    edit @next,
    convoy.active,
    @first_core,
    shared,
    proof_only(used),
    allowance,
  )

  spec gone = at - Int(convoy.next)
  spec ran = self
  convoy.advance(u64(at) + u64(exit is not :arrive | :decline), route, allowance)
  match exit {
    :arrive => {}
    :branch(lanes) => convoy.branch(edit route, lanes, shared.program[at].n, allowance)
    :branch_each => convoy.branch_each(edit route, @next, allowance)
    :synchronize => {
      prefetch_from(shared.program[at..], @registers, shared.memory)
      @synchronizing |= convoy.active
      convoy.leave(edit @next, route, allowance)
    }
    :decline => convoy.leave(edit @next, route, allowance)
  }

  prove every lane in 0..lane_count {
    if has_lane(active, lane) {
      core = lane_core(@registers, @buffer, lane, at, used.of(lane) + gone)
      @moving_core(convoy, route, lane)
        == after_exit(core, exit, lane, shared.program, ran.next[lane])
    }
  }

  prove every lane in 0..lane_count {
    if not has_lane(active, lane) {
      @moving_core(convoy, route, lane) == (old self).moving_core(old convoy, old route, lane)
        and route.origins[lane] == (old route).origins[lane]
        and has_lane(convoy.members, lane) == has_lane((old convoy).members, lane)
    }
  }

  prove every lane in 0..lane_count {
    if has_lane(active, lane) {
      (old self).moving_core(old convoy, old route, lane)
        == lane_core(old @registers, old @buffer, lane, Int((old convoy).next), used.of(lane))
    }
  }

  proof if convoy.members == (old convoy).members {
    if active != 0 {
      prove has_lane(active, first_lane(active)) and exit is not :synchronize | :decline
    }

    less_left(convoy, route, old convoy, old route, active, allowance, lane_count)
  }
}

// Runs the steps from `at` on the active cores, and leaves `at` at `end` or at the one that exits.
// `used` counts each core's instructions before that.
inline fn run_straight(
  edit at: Int,
  end: Size,
  edit r: Registers,
  edit buffer: WriteBuffer,
  edit next: Row,
  active: Lanes,
  first_core: Size,
  shared: Shared,
  used: ProofOnly<LanesUsed>,
  allowance: ProofOnly<Int>,
) -> Exit {
  require 0 <= at < end <= shared.program.size
  spec world = shared.world()
  spec start = Rows { r: old r, buffer: old buffer, next: old next }
  proved require shared.is_valid()
  proved require every lane in 0..lane_count {
    not has_lane(active, lane) or used.of(lane) + end - at <= allowance
  }

  claim old at <= at <= end and (at == end) == (result is :arrive)
  claim every lane in 0..lane_count {
    if has_lane(active, lane) {
      core = lane_core(r, buffer, lane, at, used.of(lane) + at - old at)
      is_on_course(
        after_exit(core, result, lane, shared.program, next[lane]),
        lane_core(old r, old buffer, lane, old at, used.of(lane)),
        first_core + lane,
        world,
        allowance,
      )
    } else {
      Rows { r, buffer, next }.has_lane_of(start, lane)
    }
  }

  // `x` is each step's first operand, and then its result.
  program = shared.program
  var x = [u64(0); lane_count]
  read_row(r, program[at].b, edit x)
  loop {
    invariant old at <= at < end
    invariant every lane in 0..lane_count {
      if has_lane(active, lane) {
        x[lane] == r[Int(program[at].b) + lane]
          and is_on_course(
            lane_core(r, buffer, lane, at, used.of(lane) + at - old at),
            lane_core(old r, old buffer, lane, old at, used.of(lane)),
            first_core + lane,
            world,
            allowance,
          )
      } else {
        Rows { r, buffer, next }.has_lane_of(start, lane)
      }
    }

    spec counts = LanesUsed { ..used, since: used.since + at - old at }
    exit = step_together(
      at,
      edit r,
      edit buffer,
      edit next,
      edit x,
      active,
      first_core,
      shared,
      proof_only(counts),
      allowance,
    )
    if exit is some(taken) { return taken }
    at += 1
    if at >= end { return :arrive }

    // A step that chains finds its first operand in `x` already.
    proof chains_to_result(program, shared.instructions, at)
    if not program[at].chains { read_row(r, program[at].b, edit x) }
  }
}

// Runs one step on the active cores. Returns their exit, unless they go straight on.
inline fn step_together(
  at: Size,
  edit r: Registers,
  edit buffer: WriteBuffer,
  edit next: Row,
  edit x: Row,
  active: Lanes,
  first_core: Size,
  shared: Shared,
  used: ProofOnly<LanesUsed>,
  allowance: ProofOnly<Int>,
) -> Exit? {
  require at < shared.program.size
  spec world = shared.world()
  proved require shared.is_valid()
  proved require every lane in 0..lane_count {
    not has_lane(active, lane)
      or (used.of(lane) < allowance and x[lane] == r[Int(shared.program[at].b) + lane])
  }

  claim result != :arrive
  claim every lane in 0..lane_count {
    if has_lane(active, lane) {
      is_on_course(
        after_exit(
          lane_core(r, buffer, lane, at, used.of(lane)),
          result,
          lane,
          shared.program,
          next[lane],
        ),
        lane_core(old r, old buffer, lane, at, used.of(lane)),
        first_core + lane,
        world,
        allowance,
      )
    } else {
      Rows { r, buffer, next }.has_lane_of(
        Rows { r: old r, buffer: old buffer, next: old next },
        lane,
      )
    }
  }

  claim if result is none and shared.program[at].has_result() {
    every lane in 0..lane_count {
      not has_lane(active, lane) or x[lane] == r[Int(shared.program[at].a) + lane]
    }
  }

  step = shared.program[at]
  exit = execute_together(
    step,
    at,
    edit r,
    edit buffer,
    edit next,
    edit x,
    active,
    first_core,
    shared,
  ) catch _ {
    return :decline
  }

  proof if step.has_result() or step.operation is :call {
    columns_after(r, old r, step.a, active, x)
  }

  prove every lane in 0..lane_count {
    if has_lane(active, lane) {
      after_exit(
        lane_core(r, buffer, lane, at, used.of(lane)),
        exit,
        lane,
        shared.program,
        next[lane],
      ) == lane_core(old r, old buffer, lane, at, used.of(lane)).step(first_core + lane, world)
    }
  } by {
    core = lane_core(old r, old buffer, lane, at, used.of(lane))
    step_is_instruction(shared.program, old r, lane, core, first_core + lane, world)
  }

  prove every lane in 0..lane_count {
    core = lane_core(old r, old buffer, lane, at, used.of(lane))
    not has_lane(active, lane)
      or core.run(first_core + lane, world, allowance)
        == core.step(first_core + lane, world).run(first_core + lane, world, allowance)
  }

  exit
}

inline fn execute_together(
  step: Step,
  at: Size,
  edit r: Registers,
  edit buffer: WriteBuffer,
  edit next: Row,
  edit x: Row,
  active: Lanes,
  first_core: Size,
  shared: Shared,
) -> Exit? fails Declined {
  spec sets_a = step.has_result() or step.operation is :call
  proved require every lane in 0..lane_count {
    not has_lane(active, lane) or x[lane] == r[Int(step.b) + lane]
  }

  claim if fails {
    r == old r and buffer.has_writes_of(old buffer) and next == old next
  }

  claim if succeeds { result is not some(:arrive | :decline) }
  claim if succeeds {
    if sets_a { has_row(r, old r, step.a, active, x) } else { r == old r }
  }

  claim if succeeds {
    every lane in 0..lane_count {
      writes = (old buffer).writes(lane)
      if has_lane(active, lane) {
        effect = step.effect_at(old r, lane, first_core + lane, shared.world())
        is_exit_for(result, effect, lane, step.n, next[lane])
          and effect.result(u64(at + 1), writes, shared.memory)
            == (if sets_a { x[lane] } else { none })
          and buffer.writes(lane) == effect.writes_after(writes)
      } else {
        buffer.writes(lane) == writes and next[lane] == (old next)[lane]
      }
    }
  }

  Shared { memory, memory_size, core_count, .. } = shared
  match step.operation {
    :set => apply_n(edit r, active, step, edit x, (_, n) => n)
    :set_high => apply_n(edit r, active, step, edit x, (b, n) => (n <<% 32) | (b & 0xffff_ffff))
    :core_id => compute(edit r, active, step, edit x, (lane, _) => u64(first_core + lane))
    :core_count => compute(edit r, active, step, edit x, (_, _) => u64(core_count))
    :clock => compute(edit r, active, step, edit x, (_, _) => shared.clock)
    :add => apply(edit r, active, step, edit x, (b, c) => b +% c)
    :subtract => apply(edit r, active, step, edit x, (b, c) => b -% c)
    :multiply => apply(edit r, active, step, edit x, (b, c) => b *% c)
    :bit_and => apply(edit r, active, step, edit x, (b, c) => b & c)
    :bit_or => apply(edit r, active, step, edit x, (b, c) => b | c)
    :bit_xor => apply(edit r, active, step, edit x, (b, c) => b ^ c)
    :shift_left => apply(edit r, active, step, edit x, (b, c) => b <<% shift_count(c))
    :shift_right => apply(edit r, active, step, edit x, (b, c) => b >> shift_count(c))
    :shift_right_signed => apply(edit r, active, step, edit x, shift_right_signed)
    :add_n => apply_n(edit r, active, step, edit x, (b, n) => b +% n)
    :multiply_n => apply_n(edit r, active, step, edit x, (b, n) => b *% n)
    :bit_and_n => apply_n(edit r, active, step, edit x, (b, n) => b & n)
    :bit_or_n => apply_n(edit r, active, step, edit x, (b, n) => b | n)
    :bit_xor_n => apply_n(edit r, active, step, edit x, (b, n) => b ^ n)
    :shift_left_n => apply_n(edit r, active, step, edit x, (b, n) => b <<% shift_count(n))
    :shift_right_n => apply_n(edit r, active, step, edit x, (b, n) => b >> shift_count(n))
    :shift_right_signed_n => apply_n(edit r, active, step, edit x, shift_right_signed)
    :divide => divide(edit r, active, step, edit x, false)
    :remainder => divide(edit r, active, step, edit x, true)
    :load8 => load(edit buffer, edit r, active, step, edit x, 1, memory, memory_size)
    :load16 => load(edit buffer, edit r, active, step, edit x, 2, memory, memory_size)
    :load32 => load(edit buffer, edit r, active, step, edit x, 4, memory, memory_size)
    :load64 => load(edit buffer, edit r, active, step, edit x, 8, memory, memory_size)
    :store8 => store(edit buffer, r, active, step, edit x, 1, memory_size)
    :store16 => store(edit buffer, r, active, step, edit x, 2, memory_size)
    :store32 => store(edit buffer, r, active, step, edit x, 4, memory_size)
    :store64 => store(edit buffer, r, active, step, edit x, 8, memory_size)
    :jump => return :branch(active)
    :call => {
      compute(edit r, active, step, edit x, (_, _) => u64(at + 1))
      return :branch(active)
    }
    :jump_register => {
      update_lanes(edit next, active, (lane, _) => x[lane])
      return :branch_each
    }
    :if_equal => return :branch(compare(r, step, x, (b, c) => b == c))
    :if_not_equal => return :branch(compare(r, step, x, (b, c) => b != c))
    :if_less_signed => return :branch(compare(r, step, x, is_less_signed))
    :if_at_least_signed => return :branch(compare(r, step, x, (b, c) => not is_less_signed(b, c)))
    :if_less => return :branch(compare(r, step, x, (b, c) => b < c))
    :if_at_least => return :branch(compare(r, step, x, (b, c) => b >= c))
    :fence => return :synchronize
    :swap | :fetch_add | :compare_swap => {
      add_offset(edit x, step.n, active, 8, memory_size)
      return :synchronize
    }
    :halt => fail Declined {}
  }

  none
}

inline fn compute(
  edit r: Registers,
  lanes: Lanes,
  step: Step,
  edit x: Row,
  f: fn(Lane, u64) -> u64,
) {
  claim has_row(r, old r, step.a, lanes, x)
  claim every lane in 0..lane_count { x[lane] == f(lane, (old x)[lane]) }

  for lane in 0..lane_count { x[lane] = f(lane, x[lane]) }
  write_row(edit r, step.a, lanes, x)
}

inline fn apply(edit r: Registers, lanes: Lanes, step: Step, edit x: Row, f: fn(u64, u64) -> u64) {
  claim has_row(r, old r, step.a, lanes, x)
  claim every lane in 0..lane_count { x[lane] == f((old x)[lane], (old r)[Int(step.c) + lane]) }

  for lane in 0..lane_count { x[lane] = f(x[lane], r[Int(step.c) + lane]) }
  write_row(edit r, step.a, lanes, x)
}

inline fn apply_n(
  edit r: Registers,
  lanes: Lanes,
  step: Step,
  edit x: Row,
  f: fn(u64, u64) -> u64,
) {
  claim has_row(r, old r, step.a, lanes, x)
  claim every lane in 0..lane_count { x[lane] == f((old x)[lane], step.n) }

  compute(edit r, lanes, step, edit x, (_, b) => f(b, step.n))
}

inline fn compare(r: Registers, step: Step, x: Row, test: fn(u64, u64) -> Bool) -> Lanes {
  claim every lane in 0..lane_count {
    has_lane(result, lane) == test(x[lane], r[Int(step.c) + lane])
  }

  lanes_where(lane => test(x[lane], r[Int(step.c) + lane]))
}

// A core often takes several locks, each of which misses the host's cache, and in a round of its
// own. This lets those misses overlap. A base that's about to change only wastes a prefetch.
inline fn prefetch_from(steps: [Step], r: Registers, memory: [u8]) {
  for step in steps.first_items(lookahead) {
    if step.operation is :swap | :fetch_add | :compare_swap {
      for lane in 0..lane_count { memory.prefetch(Int.wrap(r[Int(step.b) + lane] +% step.n)) }
    }
  }
}

// No vector instruction divides whole numbers.
inline fn divide(edit r: Registers, lanes: Lanes, step: Step, edit x: Row, wants_remainder: Bool)
    fails Declined {
  claim if fails { r == old r } else { has_row(r, old r, step.a, lanes, x) }
  claim if succeeds {
    every lane in 0..lane_count {
      (b, c) = ((old r)[Int(step.b) + lane], (old r)[Int(step.c) + lane])
      not has_lane(lanes, lane) or (c != 0 and x[lane] == quotient(b, c, wants_remainder))
    }
  }

  if compare(r, step, x, (_, c) => c == 0) & lanes != 0 { fail Declined {} }
  var remaining = lanes
  while remaining != 0 {
    invariant is_subset(remaining, lanes)
    invariant every i in 0..r.size {
      lane = i - Int(step.a)
      r[i]
        == if 0 <= lane < lane_count and has_lane(lanes, lane) and not has_lane(remaining, lane) {
          quotient((old r)[Int(step.b) + lane], (old r)[Int(step.c) + lane], wants_remainder)
        } else {
          (old r)[i]
        }
    }

    lane = pop_lane(edit remaining)
    (b, c) = (r[Int(step.b) + lane], r[Int(step.c) + lane])
    r[Int(step.a) + lane] = if wants_remainder { b % c } else { b / c }
  }

  read_row(r, step.a, edit x)
}

inline fn load(
  edit buffer: WriteBuffer,
  edit r: Registers,
  lanes: Lanes,
  step: Step,
  edit x: Row,
  width: Width,
  memory: [u8],
  memory_size: Size,
) fails Declined {
  proved require is_memory(memory), memory_size <= memory.size
  claim buffer.has_writes_of(old buffer)
  claim if fails { r == old r } else { has_row(r, old r, step.a, lanes, x) }
  claim if succeeds {
    every lane in 0..lane_count {
      address = (old x)[lane] +% step.n
      not has_lane(lanes, lane)
        or (bad_access(address, width, memory_size) is none
          and x[lane] == (old buffer).writes(lane).load(memory, Int(address), width))
    }
  }

  add_offset(edit x, step.n, lanes, width, memory_size)
  buffer.load_lanes(lanes, memory, edit x, width)
  write_row(edit r, step.a, lanes, x)
}

inline fn store(
  edit buffer: WriteBuffer,
  r: Registers,
  lanes: Lanes,
  step: Step,
  edit x: Row,
  width: Width,
  memory_size: Size,
) fails Declined {
  proved require memory_size <= address_limit
  claim every lane in 0..lane_count {
    (address, writes) = ((old x)[lane] +% step.n, (old buffer).writes(lane))
    if succeeds and has_lane(lanes, lane) {
      bad_access(address, width, memory_size) is none
        and buffer.writes(lane) == writes.after_store(Int(address), width, r[Int(step.a) + lane])
    } else {
      buffer.writes(lane) == writes
    }
  }

  add_offset(edit x, step.n, lanes, width, memory_size)
  buffer.store_lanes(lanes, x, width, r[step.a..Int(step.a) + lane_count])
}

// Makes addresses, and declines if any of the cores would fault. The other lanes get address 0.
inline fn add_offset(edit x: Row, n: u64, lanes: Lanes, width: Width, memory_size: Size)
    fails Declined {
  claim if succeeds {
    every lane in 0..lane_count {
      is_access(Int(x[lane]), width, memory_size)
        and bad_access(x[lane], width, memory_size) is none
        and (not has_lane(lanes, lane) or x[lane] == (old x)[lane] +% n)
    }
  }

  for lane in 0..lane_count {
    x[lane] = if has_lane(lanes, lane) { x[lane] +% n } else { 0 }
  }

  end = u64(memory_size & ~(width - 1))
  if lanes_where(lane => (x[lane] & u64(width - 1) != 0) | (x[lane] >= end)) != 0 {
    fail Declined {}
  }
}
