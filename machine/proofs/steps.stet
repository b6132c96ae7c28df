// What a Step means, in terms of the instruction that it was made from.

part of step

// One lane's registers.
pub spec fn column(registers: [u64], lane: Int) -> List<u64> {
  opaque

  claim result.size == 256
  claim every number in 0..256 {
    result[number] == (registers.get(number * lane_count + lane) else 0)
  }

  range_list(0, 256).map(number => registers.get(number * lane_count + lane) else 0)
}

// What it does on a core that has these values in its registers a, b and c.
pub spec fn Step.effect(self, a: u64, b: u64, c: u64, id: Int, world: World) -> Effect {
  match @operation {
    :halt => :halt
    :set => :set(@n)
    :set_high => :set((@n <<% 32) | (b & 0xffff_ffff))
    :core_id => :set(u64.wrap(id))
    :core_count => :set(u64(world.core_count))
    :clock => :set(u64.wrap(world.clock))
    :add | :subtract | :multiply | :divide | :remainder | :bit_and | :bit_or | :bit_xor
      | :shift_left | :shift_right | :shift_right_signed => calculation(@operation, b, c)
    :add_n | :multiply_n | :bit_and_n | :bit_or_n | :bit_xor_n | :shift_left_n | :shift_right_n
      | :shift_right_signed_n => calculation(@operation, b, @n)
    :load8 | :load16 | :load32 | :load64 | :store8 | :store16 | :store32 | :store64 | :swap
      | :fetch_add | :compare_swap => access(@operation, b +% @n, a, world.memory_size)
    :jump => :jump(@n)
    :call => :call(@n)
    :jump_register => :jump(b)
    :if_equal | :if_not_equal | :if_less_signed | :if_at_least_signed | :if_less
      | :if_at_least => if is_taken(@operation, b, c) { :jump(@n) } else { :go_on }
    :fence => :synchronize
  }
}

pub spec fn Step.effect_at(self, r: Registers, lane: Lane, id: Int, world: World) -> Effect {
  @effect(r[Int(@a) + lane], r[Int(@b) + lane], r[Int(@c) + lane], id, world)
}

pub spec fn Step.effect_in(self, r: [u64], lane: Int, id: Int, world: World) -> Effect {
  opaque

  (a, b, c) = (r.get(@a + lane) else 0, r.get(@b + lane) else 0, r.get(@c + lane) else 0)
  @effect(a, b, c, id, world)
}

pub spec fn Step.stands_for(self, instruction: Instruction) -> Bool {
  opaque

  claim if result { @a == Int(instruction.a) * lane_count }

  Instruction { operation, a, b, c, n } = instruction
  (is_in_order, is_swapped) = (@reads(b, c), @reads(c, b))
  @operation == operation and @a == Int(a) * lane_count and @n == u64.wrap(n) and match operation {
    :add | :multiply | :bit_and | :bit_or | :bit_xor => is_in_order or is_swapped
    :if_equal | :if_not_equal => @reads(a, b) or @reads(b, a)
    :set_high | :jump_register => @reads(a, c)
    :jump | :call | :if_less_signed | :if_at_least_signed | :if_less | :if_at_least => @reads(a, b)
    else => is_in_order
  }
}

spec fn Step.reads(self, b: u8, c: u8) -> Bool {
  @b == Int(b) * lane_count and @c == Int(c) * lane_count
}

// Whether it sets a, and always goes on to the next step.
pub spec fn Step.has_result(self) -> Bool {
  Operation.set.code <= @operation.code <= Operation.load64.code
}

pub spec fn are_steps_for(steps: [Step], program: [Instruction]) -> Bool {
  opaque

  steps.size == program.size
    and (every i in 0..steps.size { steps[i].stands_for(program[i]) })
    and every i in 1..steps.size {
      not steps[i].chains or (steps[i - 1].has_result() and steps[i].b == steps[i - 1].a)
    }
}

// Running a step on a lane of `r` is running its instruction on that lane's core.
pub proof fn step_is_instruction(
  steps: [Step],
  r: [u64],
  lane: Int,
  core: Core,
  id: Int,
  world: World,
) {
  require are_steps_for(steps, world.program), core.registers == column(r, lane)
  require Int(core.next) < steps.size

  spec step = steps[Int(core.next)]
  claim core.step(id, world)
    == core.after(step.effect_in(r, lane, id, world), u8(step.a / lane_count), world.memory)

  instruction = world.program[Int(core.next)]
  same_effect(step, instruction, r, lane, core, id, world)
}

proof fn same_effect(
  step: Step,
  instruction: Instruction,
  r: [u64],
  lane: Int,
  core: Core,
  id: Int,
  world: World,
) {
  require step.stands_for(instruction), core.registers == column(r, lane)
  claim step.effect_in(r, lane, id, world) == core.effect(instruction, id, world) by {
    prove core.register(instruction.a) == (r.get(Int(instruction.a) * lane_count + lane) else 0)
    prove core.register(instruction.b) == (r.get(Int(instruction.b) * lane_count + lane) else 0)
    prove core.register(instruction.c) == (r.get(Int(instruction.c) * lane_count + lane) else 0)
  }
}

// Setting one lane's register changes that item of its column, and no other column.
pub proof fn column_after(r: [u64], a: Int, lane: Int, number: u64?) {
  require 0 <= lane < lane_count, a >= 0, a % lane_count == 0, a + lane < r.size
  claim every other in 0..lane_count {
    column(with_result(r, a + lane, number), other)
      == with_result(column(r, other), a / lane_count, if other == lane { number } else { none })
  }
}

// Some lanes of one register have been set, and nothing else has changed.
pub spec fn has_row(r: Registers, before: Registers, at: Register, lanes: Lanes, row: Row) -> Bool {
  opaque

  every i in 0..r.size {
    lane = i - Int(at)
    r[i] == if 0 <= lane < lane_count and has_lane(lanes, lane) { row[lane] } else { before[i] }
  }
}

pub proof fn columns_after(r: Registers, before: Registers, at: Register, lanes: Lanes, row: Row) {
  require has_row(r, before, at, lanes, row)
  claim every lane in 0..lane_count { not has_lane(lanes, lane) or r[Int(at) + lane] == row[lane] }
  claim every lane in 0..lane_count {
    column(r, lane) == with_result(
      column(before, lane),
      Int(at) / lane_count,
      if has_lane(lanes, lane) { row[lane] } else { none },
    )
  }
}

pub proof fn chains_to_result(steps: [Step], program: [Instruction], at: Int) {
  require are_steps_for(steps, program), 0 < at < steps.size
  claim not steps[at].chains or (steps[at - 1].has_result() and steps[at].b == steps[at - 1].a)
}
