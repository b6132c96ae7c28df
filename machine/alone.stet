// The interpreter for one core at a time.

part of gang

// Where a core is in its program. Counting each instruction would be slow, so `deadline` is where
// the allowance would run out if the core went straight on, and only a jump has to move it. `end`
// is there or at the end of the program. A jump can go anywhere, so the deadline may wrap.
type Cursor { next: u64, deadline: u64, end: u64 }

inline fn Cursor.new(next: u64, remaining: u64, program: [Step]) -> Cursor {
  deadline = next +% remaining
  Cursor { next, deadline, end: min(deadline, u64(program.size)) }
}

inline fn Cursor.remaining(self) -> u64 { @deadline -% @next }

inline fn Cursor.jump(edit self, target: u64, program: [Step]) {
  self = Cursor(target, @remaining(), program)
}

// Runs a core until it has used `allowance` in this round, reaches a synchronizing instruction, or
// stops.
fn Gang.run_alone(edit self, lane: Lane, shared: Shared, allowance: Size) {
  Shared { program, memory, memory_size, core_count } = shared
  edit r = @registers[lane..=lane + 255 * lane_count]
  var at = Cursor(@next[lane], u64(allowance) - @used[lane], program)
  {
    while at.next < at.end {
      Step { operation, a, b, c, n, .. } = program[Int(at.next)]
      at.next += 1

      match operation {
        :halt => {
          @stop(lane, :halted)
          break
        }
        :set => r[a] = n
        :set_high => r[a] = (n <<% 32) | (r[a] & 0xffff_ffff)
        :core_id => r[a] = u64(@first_core + lane)
        :core_count => r[a] = u64(core_count)
        :add => r[a] = r[b] +% r[c]
        :subtract => r[a] = r[b] -% r[c]
        :multiply => r[a] = r[b] *% r[c]
        :divide => r[a] = r[b] / divisor(r[c])
        :remainder => r[a] = r[b] % divisor(r[c])
        :bit_and => r[a] = r[b] & r[c]
        :bit_or => r[a] = r[b] | r[c]
        :bit_xor => r[a] = r[b] ^ r[c]
        :shift_left => r[a] = r[b] <<% shift_count(r[c])
        :shift_right => r[a] = r[b] >> shift_count(r[c])
        :shift_right_signed => r[a] = shift_right_signed(r[b], r[c])
        :add_n => r[a] = r[b] +% n
        :multiply_n => r[a] = r[b] *% n
        :bit_and_n => r[a] = r[b] & n
        :bit_or_n => r[a] = r[b] | n
        :bit_xor_n => r[a] = r[b] ^ n
        :shift_left_n => r[a] = r[b] <<% shift_count(n)
        :shift_right_n => r[a] = r[b] >> shift_count(n)
        :shift_right_signed_n => r[a] = shift_right_signed(r[b], n)
        :load8 => r[a] = @buffer.load(lane, memory, checked_address(r[b] +% n, 1, memory_size), 1)
        :load16 => r[a] = @buffer.load(lane, memory, checked_address(r[b] +% n, 2, memory_size), 2)
        :load32 => r[a] = @buffer.load(lane, memory, checked_address(r[b] +% n, 4, memory_size), 4)
        :load64 => r[a] = @buffer.load(lane, memory, checked_address(r[b] +% n, 8, memory_size), 8)
        :store8 => @buffer.store(lane, checked_address(r[b] +% n, 1, memory_size), 1, r[a])
        :store16 => @buffer.store(lane, checked_address(r[b] +% n, 2, memory_size), 2, r[a])
        :store32 => @buffer.store(lane, checked_address(r[b] +% n, 4, memory_size), 4, r[a])
        :store64 => @buffer.store(lane, checked_address(r[b] +% n, 8, memory_size), 8, r[a])
        :jump => at.jump(n, program)
        :call => {
          r[a] = at.next
          at.jump(n, program)
        }
        :jump_register => at.jump(r[b], program)
        :if_equal => if r[b] == r[c] { at.jump(n, program) }
        :if_not_equal => if r[b] != r[c] { at.jump(n, program) }
        :if_less_signed => if is_less_signed(r[b], r[c]) { at.jump(n, program) }
        :if_at_least_signed => if not is_less_signed(r[b], r[c]) { at.jump(n, program) }
        :if_less => if r[b] < r[c] { at.jump(n, program) }
        :if_at_least => if r[b] >= r[c] { at.jump(n, program) }
        :fence | :swap | :fetch_add | :compare_swap => {
          if operation is not :fence { _ = checked_address(r[b] +% n, 8, memory_size) }
          @synchronizing |= only(lane)

          // It's counted when it's performed.
          at.deadline = at.deadline +% 1
          break
        }
      }
    }

    if at.remaining() > 0 and has_lane(@ready(), lane) {
      @stop(lane, :faulted(Fault { instruction: at.next, cause: :outside_program }))
    }
  } catch cause {
    at.next -= 1
    @stop(lane, :faulted(Fault { instruction: at.next, cause }))
  }

  @next[lane] = at.next
  used = u64(allowance) - at.remaining()
  @used_alone += Int(used - @used[lane])
  @used[lane] = used
}

inline fn is_less_signed(x: u64, y: u64) -> Bool { Int.wrap(x) < Int.wrap(y) }

inline fn shift_right_signed(x: u64, count: u64) -> u64 {
  u64.wrap(Int.wrap(x) >> shift_count(count))
}

inline fn checked_address(address: u64, width: Width, memory_size: Size) -> Size fails Cause {
  if address % u64(width) != 0 { fail :misaligned(address) }
  if address >= u64(memory_size - memory_size % width) { fail :outside_memory(address) }
  Int(address)
}

inline fn divisor(value: u64) -> u64 fails Cause {
  if value == 0 { fail :division_by_zero }
  value
}

// A shift uses only the low six bits of its count.
inline fn shift_count(value: u64) -> Int { Int(value & 63) }
