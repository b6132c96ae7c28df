// What one core does in a round, an instruction at a time. README.md has the same in words.

part of rules

// `used` counts its instructions in this round, apart from a synchronizing one. A core that
// `is_waiting` has just passed one of those.
pub spec data Core {
  registers: List<u64>,
  next: u64,
  status: Status,
  used: Int,
  is_waiting: Bool,
  writes: Writes,
}

// All that a core can read during a round, besides itself. `memory` may have padding at its end.
// `clock` is the ticks of all the earlier rounds, or stays at 0 if the program has no `clock`.
pub spec data World {
  program: List<Instruction>,
  memory: List<u8>,
  memory_size: Size,
  core_count: Size,
  clock: Int,
}

pub spec fn reads_clock(program: [Instruction]) -> Bool {
  opaque

  any instruction in program { instruction.operation is :clock }
}

// What an instruction does. `set`, `load` and `call` put their result in its register a.
pub spec type Effect =
  | set(u64)
  | load(Int, Int)
  | store(Int, Int, u64)
  | jump(u64)
  | call(u64)
  | go_on
  | synchronize
  | halt
  | fault(Cause)

pub spec fn new_core() -> Core {
  Core {
    registers: range_list(0, 256).map(_ => u64(0)),
    next: 0,
    status: :running,
    used: 0,
    is_waiting: false,
    writes: no_writes(),
  }
}

pub spec fn Core.register(self, number: u8) -> u64 { @registers.get(Int(number)) else 0 }

pub spec fn Core.is_ready(self) -> Bool { @status is :running and not @is_waiting }

// A core goes on until it has used its allowance, reaches a synchronizing instruction, or stops.
pub spec fn Core.run(self, id: Int, world: World, allowance: Int) -> Core {
  opaque

  decreases max(allowance - @used, 0) + Int(@is_ready())
  claim @used <= result.used <= max(@used, allowance)
  claim not result.is_ready() or result.used >= allowance
  claim @status is :running or result == self

  if not @is_ready() or @used >= allowance { return self }
  @step(id, world).run(id, world, allowance)
}

pub spec fn Core.step(self, id: Int, world: World) -> Core {
  opaque

  claim result.used == @used + 1 or (result.used == @used and not result.is_ready())

  instruction =
    world.program.get(Int(@next)) else return @after(:fault(:outside_program), 0, world.memory)

  @after(@effect(instruction, id, world), instruction.a, world.memory)
}

pub spec fn Core.effect(self, instruction: Instruction, id: Int, world: World) -> Effect {
  opaque

  operation = instruction.operation
  (a, b, c) = (@register(instruction.a), @register(instruction.b), @register(instruction.c))
  n = u64.wrap(instruction.n)
  match operation {
    :halt => :halt
    :set => :set(n)
    :set_high => :set((n <<% 32) | (a & 0xffff_ffff))
    :core_id => :set(u64.wrap(id))
    :core_count => :set(u64(world.core_count))
    :clock => :set(u64.wrap(world.clock))
    :add | :subtract | :multiply | :divide | :remainder | :bit_and | :bit_or | :bit_xor
      | :shift_left | :shift_right | :shift_right_signed => calculation(operation, b, c)
    :add_n | :multiply_n | :bit_and_n | :bit_or_n | :bit_xor_n | :shift_left_n | :shift_right_n
      | :shift_right_signed_n => calculation(operation, b, n)
    :load8 | :load16 | :load32 | :load64 | :store8 | :store16 | :store32 | :store64 | :swap
      | :fetch_add | :compare_swap => access(operation, b +% n, a, world.memory_size)
    :jump => :jump(n)
    :call => :call(n)
    :jump_register => :jump(a)
    :if_equal | :if_not_equal | :if_less_signed | :if_at_least_signed | :if_less
      | :if_at_least => if is_taken(operation, a, b) { :jump(n) } else { :go_on }
    :fence => :synchronize
  }
}

pub spec fn calculation(operation: Operation, x: u64, y: u64) -> Effect {
  match operation {
    :add | :add_n => :set(x +% y)
    :subtract => :set(x -% y)
    :multiply | :multiply_n => :set(x *% y)
    :divide => if y == 0 { :fault(:division_by_zero) } else { :set(x / y) }
    :remainder => if y == 0 { :fault(:division_by_zero) } else { :set(x % y) }
    :bit_and | :bit_and_n => :set(x & y)
    :bit_or | :bit_or_n => :set(x | y)
    :bit_xor | :bit_xor_n => :set(x ^ y)
    :shift_left | :shift_left_n => :set(x <<% Int(y & 63))
    :shift_right | :shift_right_n => :set(x >> Int(y & 63))
    else => :set(u64.wrap(Int.wrap(x) >> Int(y & 63)))
  }
}

pub spec fn is_taken(operation: Operation, x: u64, y: u64) -> Bool {
  match operation {
    :if_equal => x == y
    :if_not_equal => x != y
    :if_less_signed => Int.wrap(x) < Int.wrap(y)
    :if_at_least_signed => Int.wrap(x) >= Int.wrap(y)
    :if_less => x < y
    else => x >= y
  }
}

pub spec fn access(operation: Operation, address: u64, value: u64, memory_size: Int) -> Effect {
  width = match operation {
    :load8 | :store8 => 1
    :load16 | :store16 => 2
    :load32 | :store32 => 4
    else => 8
  }

  if bad_access(address, width, memory_size) is some(cause) { return :fault(cause) }
  match operation {
    :load8 | :load16 | :load32 | :load64 => :load(Int(address), width)
    :store8 | :store16 | :store32 | :store64 => :store(Int(address), width, value)
    else => :synchronize
  }
}

pub spec fn bad_access(address: u64, width: Int, memory_size: Int) -> Cause? {
  opaque

  require width > 0

  if Int(address) % width != 0 { return :misaligned(address) }
  if Int(address) + width > memory_size { :outside_memory(address) } else { none }
}

// An instruction that faults has no other effect, and uses none of the allowance.
pub spec fn Core.after(self, effect: Effect, a: u8, memory: [u8]) -> Core {
  if effect is :fault(cause) {
    return Core { ..self, status: :faulted(Fault { instruction: @next, cause }) }
  }

  Core {
    registers: with_result(@registers, Int(a), effect.result(@next +% 1, @writes, memory)),
    next: effect.target() else (@next +% 1),
    status: if effect is :halt { :halted } else { @status },
    used: if effect is :synchronize { @used } else { @used + 1 },
    is_waiting: effect is :synchronize,
    writes: effect.writes_after(@writes),
  }
}

pub spec fn with_result(registers: [u64], at: Int, number: u64?) -> List<u64> {
  if number is some(value) and 0 <= at < registers.size {
    registers.with_item_at(at, value)
  } else {
    registers
  }
}

// `following` is the index of the instruction after this one.
pub spec fn Effect.result(self, following: u64, writes: Writes, memory: [u8]) -> u64? {
  match self {
    :set(value) => value
    :load(address, width) => writes.load(memory, address, width)
    :call(_) => following
    else => none
  }
}

pub spec fn Effect.target(self) -> u64? {
  match self {
    :jump(target) | :call(target) => target
    else => none
  }
}

pub spec fn Effect.writes_after(self, writes: Writes) -> Writes {
  if self is :store(address, width, value) {
    writes.after_store(address, width, value)
  } else {
    writes
  }
}
