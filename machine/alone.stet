// The interpreter for one core at a time.

part of gang

// Where a core is in its program. Counting each instruction would be slow, so `deadline` is where
// the allowance would run out if the core went straight on, and only a jump has to move it. `end`
// is there or at the end of the program. A jump can go anywhere, so the deadline may wrap.
type Cursor { next: u64, deadline: u64, end: u64 }

inline fn Cursor.new(next: u64, remaining: u64, program: [Instruction]) -> Cursor {
  deadline = next +% remaining
  Cursor { next, deadline, end: min(deadline, u64(program.size)) }
}

inline fn Cursor.remaining(self) -> u64 { @deadline -% @next }

inline fn Cursor.jump(edit self, target: u64, program: [Instruction]) {
  self = Cursor(target, @remaining(), program)
}

// Runs a core until it has used `allowance` in this round, reaches a synchronizing instruction, or
// stops.
fn Gang.run_alone(edit self, lane: Lane, shared: Shared, allowance: Size) {
  Shared { program, memory, memory_size, core_count } = shared
  edit r = @registers
  var at = Cursor(@next[lane], u64(allowance - @used[lane]), program)
  {
    while at.next < at.end {
      Instruction { operation, a, b, c, n: signed_n } = program[Int(at.next)]
      n = u64.wrap(signed_n)
      at.next += 1

      match operation {
        :halt => {
          @stop(lane, :halted)
          break
        }
        :set => r[a][lane] = n
        :set_high => r[a][lane] = (n <<% 32) | (r[a][lane] & 0xffff_ffff)
        :core_id => r[a][lane] = u64(@first_core + lane)
        :core_count => r[a][lane] = u64(core_count)
        :add => r[a][lane] = r[b][lane] +% r[c][lane]
        :subtract => r[a][lane] = r[b][lane] -% r[c][lane]
        :multiply => r[a][lane] = r[b][lane] *% r[c][lane]
        :divide => r[a][lane] = r[b][lane] / divisor(r[c][lane])
        :remainder => r[a][lane] = r[b][lane] % divisor(r[c][lane])
        :bit_and => r[a][lane] = r[b][lane] & r[c][lane]
        :bit_or => r[a][lane] = r[b][lane] | r[c][lane]
        :bit_xor => r[a][lane] = r[b][lane] ^ r[c][lane]
        :shift_left => r[a][lane] = r[b][lane] <<% shift_count(r[c][lane])
        :shift_right => r[a][lane] = r[b][lane] >> shift_count(r[c][lane])
        :shift_right_signed => r[a][lane] = shift_right_signed(r[b][lane], r[c][lane])
        :add_n => r[a][lane] = r[b][lane] +% n
        :multiply_n => r[a][lane] = r[b][lane] *% n
        :bit_and_n => r[a][lane] = r[b][lane] & n
        :bit_or_n => r[a][lane] = r[b][lane] | n
        :bit_xor_n => r[a][lane] = r[b][lane] ^ n
        :shift_left_n => r[a][lane] = r[b][lane] <<% shift_count(n)
        :shift_right_n => r[a][lane] = r[b][lane] >> shift_count(n)
        :shift_right_signed_n => r[a][lane] = shift_right_signed(r[b][lane], n)
        :load8 => r[a][lane] =
          @buffer.load(lane, memory, checked_address(r[b][lane] +% n, 1, memory_size), 1)
        :load16 => r[a][lane] =
          @buffer.load(lane, memory, checked_address(r[b][lane] +% n, 2, memory_size), 2)
        :load32 => r[a][lane] =
          @buffer.load(lane, memory, checked_address(r[b][lane] +% n, 4, memory_size), 4)
        :load64 => r[a][lane] =
          @buffer.load(lane, memory, checked_address(r[b][lane] +% n, 8, memory_size), 8)
        :store8 =>
          @buffer.store(lane, checked_address(r[b][lane] +% n, 1, memory_size), 1, r[a][lane])
        :store16 =>
          @buffer.store(lane, checked_address(r[b][lane] +% n, 2, memory_size), 2, r[a][lane])
        :store32 =>
          @buffer.store(lane, checked_address(r[b][lane] +% n, 4, memory_size), 4, r[a][lane])
        :store64 =>
          @buffer.store(lane, checked_address(r[b][lane] +% n, 8, memory_size), 8, r[a][lane])
        :jump => at.jump(n, program)
        :call => {
          r[a][lane] = at.next
          at.jump(n, program)
        }
        :jump_register => at.jump(r[a][lane], program)
        :if_equal => if r[a][lane] == r[b][lane] { at.jump(n, program) }
        :if_not_equal => if r[a][lane] != r[b][lane] { at.jump(n, program) }
        :if_less_signed => if is_less_signed(r[a][lane], r[b][lane]) { at.jump(n, program) }
        :if_at_least_signed => if not is_less_signed(r[a][lane], r[b][lane]) { at.jump(n, program) }
        :if_less => if r[a][lane] < r[b][lane] { at.jump(n, program) }
        :if_at_least => if r[a][lane] >= r[b][lane] { at.jump(n, program) }
        :fence | :swap | :fetch_add | :compare_swap => {
          if operation is not :fence { _ = checked_address(r[b][lane] +% n, 8, memory_size) }
          @synchronizing |= only(lane)

          // It's counted when it's performed.
          at.deadline = at.deadline +% 1
          break
        }
      }
    }

    if at.remaining() > 0 and has_lane(@ready(), lane) {
      @stop(lane, :faulted(Fault { instruction: at.next, cause: :outside_program }))
    }
  } catch cause {
    at.next -= 1
    @stop(lane, :faulted(Fault { instruction: at.next, cause }))
  }

  @next[lane] = at.next
  used = allowance - Int(at.remaining())
  @used_alone += used - @used[lane]
  @used[lane] = used
}

inline fn is_less_signed(x: u64, y: u64) -> Bool { Int.wrap(x) < Int.wrap(y) }

inline fn shift_right_signed(x: u64, count: u64) -> u64 {
  u64.wrap(Int.wrap(x) >> shift_count(count))
}

inline fn checked_address(address: u64, width: Width, memory_size: Size) -> Size fails Cause {
  if address % u64(width) != 0 { fail :misaligned(address) }
  if address >= u64(memory_size - memory_size % width) { fail :outside_memory(address) }
  Int(address)
}

inline fn divisor(value: u64) -> u64 fails Cause {
  if value == 0 { fail :division_by_zero }
  value
}

// A shift uses only the low six bits of its count.
inline fn shift_count(value: u64) -> Int { Int(value & 63) }
