// Why a gang's turns and ticks are those that the rules give its cores.

part of gang

// The gang's cores are in the queue, which is for this program and memory size.
pub spec fn Gang.is_in(self, queue: Queue, program: [Step], memory_size: Int) -> Bool {
  @end() <= queue.cores.size
    and are_steps_for(program, queue.program)
    and memory_size <= queue.memory.size <= address_limit
    and every lane in 0..@size {
      @core(lane) == queue.cores[@first_core + lane]
        and @core(lane).is_sound(queue.program, memory_size)
    }
}

// What `synchronize` does is that core's turn.
proof fn took_its_turn(
  queue: Queue,
  id: Int,
  program: [Step],
  memory_size: Int,
  r: Registers,
  lane: Lane,
) {
  require 0 <= id < queue.cores.size, are_steps_for(program, queue.program)

  spec core = queue.cores[id]

  require core.is_waiting,
    core.is_sound(queue.program, memory_size),
    core.registers == column(r, lane)

  claim 0 < Int(core.next) <= program.size
  spec step = program[Int(core.next) - 1]
  spec address = r[Int(step.b) + lane] +% step.n
  spec found = word_at(queue.memory_for(id), address)
  claim if step.operation is :fence {
    queue.memory_for(id + 1) == queue.memory_for(id)
      and queue.core_after(id).registers == core.registers
  } else {
    Int(address) + word_size <= memory_size
      and queue.core_after(id).registers
        == with_result(core.registers, Int(step.a) / lane_count, found)
      and queue.memory_for(id + 1) == with_word(
        queue.memory_for(id),
        address,
        updated(step.operation, found, r[Int(step.a) + lane], r[Int(step.c) + lane]),
      )
  }
}

// How many of the cores before the end of these lanes of a gang are waiting.
pub proof fn counts_turns(gang: Gang, cores: [Core], lanes: Int) {
  require 0 <= lanes <= lane_count, gang.is_consistent(), gang.end() <= cores.size
  require every lane in 0..gang.size { gang.core(lane) == cores[gang.first_core + lane] }
  claim turns(cores[..gang.first_core + min(lanes, gang.size)])
    == turns(cores[..gang.first_core]) + count_below(gang.synchronizing, lanes)

  if lanes > 0 {
    counts_turns(gang, cores, lanes - 1)
    one_more_lane(gang.synchronizing, lanes - 1)
    if lanes <= gang.size {
      id = gang.first_core + lanes - 1
      prove cores[id] == gang.core(lanes - 1) and cores[..id + 1] == cores[..id] + [cores[id]]
    }
  }
}
