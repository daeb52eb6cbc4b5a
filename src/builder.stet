// Builds a drawing program by calls. Each call emits one instruction, and one for each number that
// it hasn't seen before. Arithmetic that's the same in every iteration is moved ahead of its loop.
import ./program { Count, Instruction, Loop, LoopId, Program, Register }

// A number that the program will compute. One that's made in a loop is only good in that loop.
pub type Value { register: Register, varies: Bool }

// A call takes a literal number wherever it takes a Value.
pub trait Operand { load(self, edit builder: Builder) -> Value }

pub Value is Operand {
  fn load(self, edit _builder: Builder) -> Value { self }
}

pub F64 is Operand {
  fn load(self, edit builder: Builder) -> Value { builder.constant(self) }
}

pub type Builder {
  code: List<Instruction> = [],
  loops: List<Loop> = [],
  // The body of the loop that's being built, if there is one.
  body: List<Instruction>? = none,
  constants: Map<u64, Value> = Map(),
  registers_used: Size = 0,
  salt: u32 = 0,
}

pub fn build(draw: fn(edit Builder)) -> Program {
  var builder = Builder {}
  draw(edit builder)
  Program.of(take builder.code, take builder.loops) else panic("`repeat` lists each loop")
}

// Adds a loop of `count` iterations, which a plan may cut to as few as `fewest`. `draw` also gets
// the loop's stretch, which is how many iterations each one that's kept has to stand in for.
pub fn Builder.repeat(
  edit self,
  name: Str,
  count: Count,
  fewest: Count,
  draw: fn(edit Builder, Value),
) {
  if @body is not none { panic("loops don't nest") }

  id = LoopId(@loops.size)
  outer_constants = copy @constants
  outer_registers = @registers_used
  @body = []
  begin = @code.size
  stretch = @compute(false, to => :begin(to, id))
  draw(edit self, stretch)

  var body = @body.take() else panic("only `repeat` closes a loop")
  body.push(:repeat(u16(@code.size)))
  @loops.push(Loop { name, count, fewest, begin, start: @code.size, size: body.size })
  @code.append(body)
  @constants = outer_constants
  @registers_used = outer_registers
}

fn Builder.emit(edit self, instruction: Instruction) {
  if edit @body is some(body) { body.push(instruction) } else { @code.push(instruction) }
}

fn Builder.compute(edit self, varies: Bool, instruction: fn(Register) -> Instruction) -> Value {
  register = Register.of(@registers_used) else panic("a loop needs more than 256 registers")
  @registers_used += 1
  if varies { @emit(instruction(register)) } else { @code.push(instruction(register)) }
  Value { register, varies }
}

pub fn Builder.constant(edit self, number: F64) -> Value {
  if @constants.get(number.bits()) is some(known) { return known }
  value = @compute(false, to => :constant(to, F32(number)))
  @constants[number.bits()] = value
  value
}

// Returns a number from 0 to 1 for each iteration. These are steps of the golden ratio, so the
// numbers are evenly spread however late the loop starts.
pub fn Builder.scatter(edit self) -> Value { @compute(true, to => :scatter(to, 0x9e37_79b9)) }

// The same for a point in the unit square, by steps of the plastic ratio.
pub fn Builder.scatter_pair(edit self) -> (Value, Value) {
  (@compute(true, to => :scatter(to, 0xc13f_a9a9)), @compute(true, to => :scatter(to, 0x91e1_0da5)))
}

// Returns a number from -1 to 1 for each iteration, unrelated to any other call's.
pub fn Builder.noise(edit self) -> Value {
  @salt += 1
  salt = @salt
  @compute(true, to => :noise(to, salt))
}

fn Builder.unary(edit self, a: Value, op: fn(Register, Register) -> Instruction) -> Value {
  @compute(a.varies, to => op(to, a.register))
}

fn Builder.binary(
  edit self,
  a: any Operand,
  b: any Operand,
  op: fn(Register, Register, Register) -> Instruction,
) -> Value {
  x = a.load(edit self)
  y = b.load(edit self)
  @compute(x.varies or y.varies, to => op(to, x.register, y.register))
}

fn Builder.ternary(
  edit self,
  a: any Operand,
  b: any Operand,
  c: any Operand,
  op: fn(Register, Register, Register, Register) -> Instruction,
) -> Value {
  x = a.load(edit self)
  y = b.load(edit self)
  z = c.load(edit self)
  @compute(x.varies or y.varies or z.varies, to => op(to, x.register, y.register, z.register))
}

pub fn Builder.absolute(edit self, a: Value) -> Value { @unary(a, (to, x) => :absolute(to, x)) }

pub fn Builder.square_root(edit self, a: Value) -> Value {
  @unary(a, (to, x) => :square_root(to, x))
}

pub fn Builder.floor(edit self, a: Value) -> Value { @unary(a, (to, x) => :floor(to, x)) }

pub fn Builder.sine(edit self, turns: Value) -> Value { @unary(turns, (to, x) => :sine(to, x)) }

pub fn Builder.add(edit self, a: any Operand, b: any Operand) -> Value {
  @binary(a, b, (to, x, y) => :add(to, x, y))
}

pub fn Builder.subtract(edit self, a: any Operand, b: any Operand) -> Value {
  @binary(a, b, (to, x, y) => :subtract(to, x, y))
}

pub fn Builder.multiply(edit self, a: any Operand, b: any Operand) -> Value {
  @binary(a, b, (to, x, y) => :multiply(to, x, y))
}

pub fn Builder.minimum(edit self, a: any Operand, b: any Operand) -> Value {
  @binary(a, b, (to, x, y) => :minimum(to, x, y))
}

pub fn Builder.multiply_add(edit self, a: any Operand, b: any Operand, c: any Operand) -> Value {
  @ternary(a, b, c, (to, x, y, z) => :multiply_add(to, x, y, z))
}

pub fn Builder.mix(edit self, from: any Operand, until: any Operand, share: any Operand) -> Value {
  @ternary(from, until, share, (to, x, y, z) => :mix(to, x, y, z))
}

// Returns 0 where `a` is `zero_at` and 1 where it's `one_at`, and stays level beyond those.
pub fn Builder.ramp(edit self, a: Value, zero_at: F64, one_at: F64) -> Value {
  slope = 1.0 / (one_at - zero_at)
  @ternary(a, slope, -zero_at * slope, (to, x, y, z) => :ramp(to, x, y, z))
}

pub fn Builder.color(edit self, red: any Operand, green: any Operand, blue: any Operand) {
  r = red.load(edit self)
  g = green.load(edit self)
  b = blue.load(edit self)
  @emit(:color(r.register, g.register, b.register))
}

pub fn Builder.brush(edit self, radius: any Operand, opacity: any Operand) {
  r = radius.load(edit self)
  o = opacity.load(edit self)
  @emit(:brush(r.register, o.register))
}

pub fn Builder.stroke(edit self, x: any Operand, y: any Operand, dx: any Operand, dy: any Operand) {
  center_x = x.load(edit self)
  center_y = y.load(edit self)
  tip_x = dx.load(edit self)
  tip_y = dy.load(edit self)
  @emit(:stroke(center_x.register, center_y.register, tip_x.register, tip_y.register))
}
