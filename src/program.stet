// The painter's instruction set, its programs, and the plans that say how much of one to run.

// There are 256 registers, each of which holds an F32.
pub type Register = u8

// A position in a program's list of loops.
pub type LoopId = u8

// Every instruction costs the same. One that has a result puts it in its first register, and its
// other operands are called a, b and c here.
pub type Instruction =
  | constant(Register, F32)
  // Sets the countdown for a loop, and gives its full count divided by the count that's kept.
  | begin(Register, LoopId)
  | scatter(Register, u32)  // the fraction of 1/2 + countdown * a / 2^32
  | noise(Register, u32)    // a hash of the countdown and a, from -1 to 1
  | add(Register, Register, Register)
  | subtract(Register, Register, Register)
  | multiply(Register, Register, Register)
  | multiply_add(Register, Register, Register, Register)  // a * b + c
  | ramp(Register, Register, Register, Register)          // a * b + c, clamped from 0 to 1
  | mix(Register, Register, Register, Register)           // a + (b - a) * c
  | minimum(Register, Register, Register)
  | absolute(Register, Register)
  | square_root(Register, Register)
  | floor(Register, Register)
  | sine(Register, Register)  // of an angle in turns, to within 0.002
  | color(Register, Register, Register)  // loads the brush with red, green and blue
  | brush(Register, Register)  // sets the brush's radius and opacity
  | stroke(Register, Register, Register, Register)  // paints at x, y, along dx, dy
  | repeat(u16)  // unless the countdown is 0, lowers it and jumps to that address

pub type Count = Int where 1 <= it <= 1_000_000

// `fewest` is the number of iterations below which the painter won't go. `size` is the number of
// instructions in one iteration, including its `repeat`.
pub data Loop {
  name: Text,
  count: Count,
  fewest: Count,
  begin: Size,  // the address of its `begin`
  start: Size,  // the address that each iteration starts at
  size: Count,
} where fewest <= count

// Returns the address of its `repeat`.
pub fn Loop.end(self) -> Int { @start + @size - 1 }

// Loops don't nest, and `repeat` is the only jump.
pub type Program { pub readonly code: List<Instruction>, pub readonly loops: List<Loop> }
  // The code has just the loops that are listed, so a price can be worked out from the list.
  claim has_loops(@code, @loops)

pub spec fn has_loops(code: [Instruction], loops: [Loop]) -> Bool {
  is_straight(code, after_loops(loops, loops.size), code.size) and every id, each in loops {
    is_straight(code, after_loops(loops, id), each.begin)
      and is_straight(code, each.begin + 1, each.end())
      and each.begin < each.start
      and code.get(each.begin) is some(:begin(_, named))
      and named == id
      and code.get(each.end()) is some(:repeat(start))
      and start == each.start
  }
}

// The address that follows the first `n` loops.
pub spec fn after_loops(loops: [Loop], n: Int) -> Int {
  if 0 < n <= loops.size { loops[n - 1].end() + 1 } else { 0 }
}

pub spec fn is_straight(code: [Instruction], from: Int, to: Int) -> Bool {
  0 <= from <= to <= code.size
    and every at in from..to { code[at] is not :begin(_, _) | :repeat(_) }
}

// Returns none if the code doesn't match the list of loops.
pub fn Program.of(take code: List<Instruction>, take loops: List<Loop>) -> Program? {
  var at = 0
  for id, each in loops {
    invariant at == after_loops(loops, id)

    some(:begin(_, named)) = code.get(each.begin) else return none
    some(:repeat(start)) = code.get(each.end()) else return none
    if named != id or start != each.start or not (at <= each.begin < each.start) { return none }
    if has_control(code, at, each.begin) or has_control(code, each.begin + 1, each.end()) {
      return none
    }

    at = each.end() + 1
  }

  if has_control(code, at, code.size) { none } else { Program { code, loops } }
}

fn has_control(code: [Instruction], from: Size, to: Size) -> Bool {
  require from <= to <= code.size
  claim result == not is_straight(code, from, to)

  any at in from..to { code[at] is :begin(_, _) | :repeat(_) }
}

// For each of a program's loops, how many iterations to run. A loop counts down to 0, so the ones
// that are skipped are the earliest, whose paint would mostly have been covered up.
pub data Plan { kept: List<Count> }

// A new number of iterations for one loop.
pub data Change { loop_id: Size, kept: Count }

pub fn Plan.after(self, change: Change) -> Plan {
  require change.loop_id < @kept.size
  claim result.kept == @kept.with_item_at(change.loop_id, change.kept)

  var kept = copy @kept
  kept[change.loop_id] = change.kept
  Plan { kept }
}

// Each loop runs at least its fewest iterations, and at most all of them.
pub spec fn Program.allows(self, plan: Plan) -> Bool {
  plan.kept.size == @loops.size
    and every id, each in @loops { each.fewest <= plan.kept[id] <= each.count }
}

pub fn Program.full_plan(self) -> Plan {
  claim result.kept.size == @loops.size
  claim every id, each in @loops { result.kept[id] == each.count }

  Plan { kept: @loops.map(each => each.count) }
}

pub fn Program.cheapest_plan(self) -> Plan {
  claim result.kept.size == @loops.size
  claim every id, each in @loops { result.kept[id] == each.fewest }

  Plan { kept: @loops.map(each => each.fewest) }
}

// Returns the number of instructions that the plan will run, without running them.
pub fn Program.price(self, plan: Plan) -> Size {
  require plan.kept.size == @loops.size
  claim result == @work(plan)

  var total = @code.size
  for id, each in @loops { total += (plan.kept[id] - 1) * each.size }

  total
}

pub fn Program.full_price(self) -> Size {
  claim result == @work(@full_plan())

  @price(@full_plan())
}

pub fn Program.cheapest_price(self) -> Size {
  claim result == @work(@cheapest_plan())

  @price(@cheapest_plan())
}

// A plan's price, for claims.
pub spec fn Program.work(self, plan: Plan) -> Int {
  @code.size + repeated_work(self, plan, @loops.size)
}

// The instructions that the first `n` loops run after their first iterations.
pub spec fn repeated_work(program: Program, plan: Plan, n: Int) -> Int {
  if n <= 0 or n > program.loops.size or n > plan.kept.size { return 0 }
  repeated_work(program, plan, n - 1) + (plan.kept[n - 1] - 1) * program.loops[n - 1].size
}

// Skipping more iterations never raises the price.
pub proof fn fewer_is_cheaper(program: Program, fewer: Plan, more: Plan, n: Int) {
  require 0 <= n <= program.loops.size, n <= fewer.kept.size, n <= more.kept.size
  require every id in 0..n { fewer.kept[id] <= more.kept[id] }
  claim repeated_work(program, fewer, n) <= repeated_work(program, more, n)

  if n > 0 { fewer_is_cheaper(program, fewer, more, n - 1) }
}

pub proof fn work_grows(program: Program, plan: Plan, few: Int, many: Int) {
  require 0 <= few <= many <= program.loops.size, many <= plan.kept.size
  claim repeated_work(program, plan, few) <= repeated_work(program, plan, many)

  if few < many { work_grows(program, plan, few, many - 1) }
}

pub proof fn change_saves(program: Program, plan: Plan, change: Change, n: Int) {
  require change.loop_id < program.loops.size,
    plan.kept.size == program.loops.size,
    0 <= n <= program.loops.size
  claim repeated_work(program, plan, n) - repeated_work(program, plan.after(change), n)
    == if change.loop_id < n {
      (plan.kept[change.loop_id] - change.kept) * program.loops[change.loop_id].size
    } else {
      0
    }

  if n > 0 { change_saves(program, plan, change, n - 1) }
}
