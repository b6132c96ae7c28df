// The interpreter that runs each instruction on many cores at once, with vector instructions.
//
// It's only a shortcut. It leaves a core just before anything that's rare or wouldn't pay, such as
// a fault, and `run_alone` carries on from there.

part of gang

// An instruction takes about as long here as it does on this many cores, one at a time.
const break_even = 3

// When too few cores are active, they leave once they've lost the time of this many instructions.
const patience = 200

// A core leaves when it has fewer instructions than this left, since each stop to count is slow.
const last_few = 8

// Why the active cores stopped going straight on. They haven't run an instruction that they
// `synchronize` or `leave` at.
type Turn = arrive | branch | jump_register | synchronize | leave

// Runs the cores of `group` for as long as that pays. `@next` is kept for those that aren't active.
simd fn Gang.run_together(edit self, group: Lanes, shared: Shared, allowance: Size) {
  simd512.enable()
  Shared { program, memory, memory_size, core_count } = shared
  edit r = @registers
  var convoy = Convoy(group), later = no_meetings()
  convoy.scatter(edit later, @next)

  // Every member has at least `budget` instructions left.
  var budget = 0, credit = patience
  while convoy.members != 0 {
    if (convoy.active == 0) | (convoy.next == convoy.next_meeting()) { convoy.meet(later) }
    (active, start) = (convoy.active, convoy.next)
    if (budget == 0) | (credit < 0) | (start >= u64(program.size)) {
      set_lanes(edit @next, active, [start; lane_count])
      if credit < 0 or start >= u64(program.size) { convoy.leave(active) }
      used = @used
      convoy.leave(lanes_where(lane => used[lane] > allowance - last_few))
      budget = allowance - highest(used, convoy.members)
      credit = patience
      continue
    }

    if active == 0 { continue }
    end = min(min(convoy.next_meeting(), start + u64(budget)), u64(program.size))
    var next = start, turn: Turn = :arrive, taken = active, target = u64(0)
    while next < end {
      Instruction { operation, a, b, c, n: signed_n } = program[Int(next)]
      n = u64.wrap(signed_n)
      next += 1

      match operation {
        :set => set_lanes(edit r[a], active, [n; lane_count])
        :set_high => apply_n(edit r, active, a, a, n, (x, y) => (y <<% 32) | (x & 0xffff_ffff))
        :core_id => set_lanes(edit r[a], active, row_of(lane => u64(@first_core + lane)))
        :core_count => set_lanes(edit r[a], active, [u64(core_count); lane_count])
        :add => apply(edit r, active, a, b, c, (x, y) => x +% y)
        :subtract => apply(edit r, active, a, b, c, (x, y) => x -% y)
        :multiply => apply(edit r, active, a, b, c, (x, y) => x *% y)
        :bit_and => apply(edit r, active, a, b, c, (x, y) => x & y)
        :bit_or => apply(edit r, active, a, b, c, (x, y) => x | y)
        :bit_xor => apply(edit r, active, a, b, c, (x, y) => x ^ y)
        :shift_left => apply(edit r, active, a, b, c, (x, y) => x <<% shift_count(y))
        :shift_right => apply(edit r, active, a, b, c, (x, y) => x >> shift_count(y))
        :shift_right_signed => apply(edit r, active, a, b, c, shift_right_signed)
        :add_n => apply_n(edit r, active, a, b, n, (x, y) => x +% y)
        :multiply_n => apply_n(edit r, active, a, b, n, (x, y) => x *% y)
        :bit_and_n => apply_n(edit r, active, a, b, n, (x, y) => x & y)
        :bit_or_n => apply_n(edit r, active, a, b, n, (x, y) => x | y)
        :bit_xor_n => apply_n(edit r, active, a, b, n, (x, y) => x ^ y)
        :shift_left_n => apply_n(edit r, active, a, b, n, (x, y) => x <<% shift_count(y))
        :shift_right_n => apply_n(edit r, active, a, b, n, (x, y) => x >> shift_count(y))
        :shift_right_signed_n => apply_n(edit r, active, a, b, n, shift_right_signed)
        :divide | :remainder => {
          divisors = r[c]
          if lanes_where(lane => divisors[lane] == 0) & active != 0 {
            turn = :leave
            break
          }

          each_lane(active, lane => {
            (x, y) = (r[b][lane], r[c][lane])
            r[a][lane] = if operation is :divide { x / y } else { x % y }
          })
        }
        :load8 | :load16 | :load32 | :load64 => {
          width: Width = 1 << Int(operation.code & 3)
          addresses = checked_addresses(r[b], n, active, width, memory_size) else {
            turn = :leave
            break
          }

          set_lanes(edit r[a], active, @buffer.load_lanes(active, memory, addresses, width))
        }
        :store8 | :store16 | :store32 | :store64 => {
          width: Width = 1 << Int(operation.code & 3)
          addresses = checked_addresses(r[b], n, active, width, memory_size) else {
            turn = :leave
            break
          }

          @buffer.store_lanes(active, addresses, width, r[a])
        }
        :jump | :call => {
          if operation is :call { set_lanes(edit r[a], active, [next; lane_count]) }
          (turn, target) = (:branch, n)
          break
        }
        :jump_register => {
          set_lanes(edit @next, active, r[a])
          turn = :jump_register
          break
        }
        :if_equal | :if_not_equal => {
          taken &= branching(r[a], r[b], operation is :if_not_equal, (x, y) => x == y)
          (turn, target) = (:branch, n)
          break
        }
        :if_less_signed | :if_at_least_signed => {
          taken &= branching(r[a], r[b], operation is :if_at_least_signed, is_less_signed)
          (turn, target) = (:branch, n)
          break
        }
        :if_less | :if_at_least => {
          taken &= branching(r[a], r[b], operation is :if_at_least, (x, y) => x < y)
          (turn, target) = (:branch, n)
          break
        }
        :fence => {
          turn = :synchronize
          break
        }
        :swap | :fetch_add | :compare_swap => {
          is_valid = checked_addresses(r[b], n, active, 8, memory_size) is not none
          turn = if is_valid { :synchronize } else { :leave }
          break
        }
        :halt => {
          turn = :leave
          break
        }
      }
    }

    steps = Int(next - start) - Int(turn is :synchronize | :leave)
    for lane in 0..lane_count {
      @used[lane] = @used[lane] +% if has_lane(active, lane) { steps } else { 0 }
    }

    budget -= steps
    credit = min(credit + steps * (active.count_ones() - break_even), patience)
    convoy.next = next
    match turn {
      :arrive => {}
      :branch => {
        (waiting, at) = if target < next { (active & ~taken, next) } else { (taken, target) }
        set_lanes(edit @next, waiting, [at; lane_count])
        convoy.wait(edit later, waiting, at)
        convoy.next = min(target, next)
      }
      :jump_register => convoy.scatter(edit later, @next)
      :synchronize => {
        set_lanes(edit @next, active, [next; lane_count])
        @synchronizing |= active
        convoy.leave(active)
      }
      :leave => {
        set_lanes(edit @next, active, [next - 1; lane_count])
        convoy.leave(active)
      }
    }
  }
}

// Sets register a to `f` of b and c.
inline fn apply(edit r: [Row; 256], lanes: Lanes, a: u8, b: u8, c: u8, f: fn(u64, u64) -> u64) {
  values = row_of(lane => f(r[b][lane], r[c][lane]))
  set_lanes(edit r[a], lanes, values)
}

inline fn apply_n(edit r: [Row; 256], lanes: Lanes, a: u8, b: u8, n: u64, f: fn(u64, u64) -> u64) {
  values = row_of(lane => f(r[b][lane], n))
  set_lanes(edit r[a], lanes, values)
}

inline fn branching(xs: Row, ys: Row, is_negated: Bool, test: fn(u64, u64) -> Bool) -> Lanes {
  lanes_where(lane => test(xs[lane], ys[lane])) ^ if is_negated { 0xffff } else { 0 }
}

// Returns none if any of the cores would fault. The other lanes get address 0.
inline fn checked_addresses(
  bases: Row,
  n: u64,
  lanes: Lanes,
  width: Width,
  memory_size: Size,
) -> Row? {
  addresses = row_of(lane => if has_lane(lanes, lane) { bases[lane] +% n } else { 0 })
  end = u64(memory_size & ~(width - 1))
  faults = lanes_where(lane => (addresses[lane] & u64(width - 1) != 0) | (addresses[lane] >= end))
  if faults == 0 { addresses } else { none }
}

inline fn highest(counts: Counts, lanes: Lanes) -> Int {
  var most = 0
  for lane in 0..lane_count {
    most = max(most, if has_lane(lanes, lane) { counts[lane] } else { 0 })
  }

  most
}
