// The vector interpreter. It runs each instruction of a stage for a batch of iterations at once,
// one in each lane, and gets the very same numbers as `machine` does.
part proofs/marks

import cpu/simd512
import ./canvas { Brush, Color, Stroke, within_unit }
import ./layers { PanelId, panels, tile_width }
import ./machine { hash, sine, to_fraction }
import ./picture { height, width }
import ./program { Count, Instruction }
import ./stages { Stage, has_no_jumps, one_more_iteration, setup_makes_ready }
import ./definitions/dabs { Dab, Oval, oval_of }
import ./definitions/meaning { State, Turn, first_state, turn_of }

pub const lanes = 32
type Lane = Int where 0 <= it < lanes

// A number for each iteration of a batch.
type PerLane = [F32; lanes]

type ColumnEdge = u32 where it <= layers.columns
type RowEdge = u32 where it <= height

// What one `stroke` instruction paints in each iteration of a batch.
pub data Marks {
  x: PerLane,
  y: PerLane,

  // These turn an offset from (x, y) into a point (u, v), where the oval is a circle of radius 1.
  u_per_x: PerLane,
  u_per_y: PerLane,
  v_per_x: PerLane,
  v_per_y: PerLane,
  color: [PerLane; 3],
  opacity: PerLane,

  // The box around the oval, as a range of the panel's columns, and a range of rows of pixels.
  first_column: [ColumnEdge; lanes],
  end_column: [ColumnEdge; lanes],
  top: [RowEdge; lanes],
  bottom: [RowEdge; lanes],

  dabs: ProofOnly<List<Dab>> = proof_only([]),
}

// Tame paint has its colors within these bounds, and an opacity from 0 to 1.
const darkest: F32 = -128.0
const brightest: F32 = 384.0

// Any other paint, which only the plain machine can handle.
pub data WildPaint {}

pub type Interpreter {
  registers: [PerLane; 256] = [[0.0; lanes]; 256],
  color: [PerLane; 3] = [[0.0; lanes]; 3],
  radius: PerLane = [0.0; lanes],
  opacity: PerLane = [0.0; lanes],
  pub readonly marks: List<Marks> = [],
}

pub fn Interpreter.new() -> Interpreter { Interpreter {} }

pub spec fn Interpreter.is_ready(self, stage: Stage, kept: Count) -> Bool {
  every k in 0..lanes { stage.is_ready(@state(k), kept) }
}

// Gets ready to run `kept` of a stage's iterations.
pub fn Interpreter.set_up(edit self, stage: Stage, kept: Count, panel: PanelId) fails WildPaint {
  claim if succeeds { @is_ready(stage, kept) }

  Brush { color, radius, opacity } = Brush {}
  @color = [[color.red; lanes], [color.green; lanes], [color.blue; lanes]]
  (@radius, @opacity) = ([radius; lanes], [opacity; lanes])
  spec fresh = self
  _ = @execute(stage.setup, stage.stretch(kept), 0, panel)
  prove every k in 0..lanes { stage.is_ready(@state(k), kept) } by {
    setup_makes_ready(stage, kept, fresh.state(k), turn_in(stage.stretch(kept), 0, k))
  }
}

// Runs the batch that follows the first `done` iterations. Returns how many of `marks` it has
// filled, which is one for each stroke in the body.
pub fn Interpreter.run_batch(
  edit self,
  stage: Stage,
  kept: Count,
  done: Size,
  panel: PanelId,
) -> Size fails WildPaint {
  require done < kept
  proved require @is_ready(stage, kept)
  claim if succeeds {
    result <= @marks.size and every at in 0..result { @marks[at].are_for(panel) }
  }

  // Each lane that's in use makes the strokes of one iteration.
  claim if succeeds {
    every k in 0..min(kept - done, lanes) {
      identical(
        stage.dabs(kept, done + k + 1),
        stage.dabs(kept, done + k) + dabs_in(@marks[..result], k),
      )
    }
  }

  claim if succeeds and stage.loop_id is not none and done + lanes < kept { @is_ready(stage, kept) }

  strokes = @execute(stage.body, stage.stretch(kept), u32(kept - 1 - done), panel)
  prove every k in 0..min(kept - done, lanes) {
    identical(
      stage.dabs(kept, done + k + 1),
      stage.dabs(kept, done + k) + dabs_in(@marks[..strokes], k),
    ) and (stage.loop_id is none or stage.is_ready(@state(k), kept))
  } by {
    one_more_iteration(stage, kept, done + k, (old self).state(k))
  }

  strokes
}

// Runs the code, whose countdown is `first` in lane 0. Returns how many `marks` it has filled.
simd fn Interpreter.execute(
  edit self,
  code: [Instruction],
  stretch: F32,
  first: u32,
  panel: PanelId,
) -> Size {
  proved require has_no_jumps(code)
  claim if succeeds {
    result <= @marks.size and every at in 0..result { @marks[at].are_for(panel) }
  }

  claim if succeeds {
    every k in 0..lanes {
      (before, turn) = ((old self).state(k), turn_in(stretch, first, k))
      identical(@state(k), before.after(code, turn))
        and identical(dabs_in(@marks[..result], k), before.dabs(code, turn))
    }
  }

  simd512.enable()
  var countdown = [u32(0); lanes], strokes: Size = 0

  // It wraps only in lanes that aren't in use.
  for k in 0..lanes { countdown[k] = first -% u32(k) }

  for next, instruction in code {
    invariant every k in 0..lanes {
      identical(@state(k), (old self).state(k).after(code[..next], turn_in(stretch, first, k)))
    }

    invariant every k in 0..lanes {
      identical(
        dabs_in(@marks[..strokes], k),
        (old self).state(k).dabs(code[..next], turn_in(stretch, first, k)),
      )
    }

    @step(instruction, stretch, countdown, panel, edit strokes)
  }

  strokes
}

inline fn Interpreter.step(
  edit self,
  instruction: Instruction,
  stretch: F32,
  countdown: [u32; lanes],
  panel: PanelId,
  edit strokes: Size,
) {
  proved require strokes <= @marks.size and every at in 0..strokes { @marks[at].are_for(panel) }
  claim if succeeds {
    strokes <= @marks.size and every at in 0..strokes { @marks[at].are_for(panel) }
  }

  claim every k in 0..lanes {
    identical(
      @state(k),
      (old self).state(k).step(instruction, Turn { stretch, countdown: countdown[k] }),
    )
  }

  claim if succeeds {
    every k in 0..lanes {
      identical(
        dabs_in(@marks[..strokes], k),
        dabs_in((old @marks)[..old strokes], k) + (old self).state(k).made(instruction),
      )
    }
  }

  edit r = @registers
  match instruction {
    :constant(to, value) => r[to] = [value; lanes]
    :begin(to, _) => r[to] = [stretch; lanes]
    :scatter(to, step) => r[to] = per_lane(k => to_fraction(countdown[k] *% step +% 0x8000_0000))
    :noise(to, salt) => r[to] = per_lane(k => 2.0 * to_fraction(hash(countdown[k], salt)) - 1.0)
    :add(to, a, b) => r[to] = per_lane(k => r[a][k] + r[b][k])
    :subtract(to, a, b) => r[to] = per_lane(k => r[a][k] - r[b][k])
    :multiply(to, a, b) => r[to] = per_lane(k => r[a][k] * r[b][k])
    :multiply_add(to, a, b, c) => r[to] = per_lane(k => r[a][k] * r[b][k] + r[c][k])
    :ramp(to, a, b, c) => r[to] = per_lane(k => within_unit(r[a][k] * r[b][k] + r[c][k]))
    :mix(to, a, b, c) => r[to] = per_lane(k => r[a][k] + (r[b][k] - r[a][k]) * r[c][k])
    :minimum(to, a, b) => r[to] = per_lane(k => if r[a][k] < r[b][k] { r[a][k] } else { r[b][k] })
    :absolute(to, a) => r[to] = per_lane(k => r[a][k].abs())
    :square_root(to, a) => r[to] = per_lane(k => r[a][k].sqrt())
    :floor(to, a) => r[to] = per_lane(k => r[a][k].floor())
    :sine(to, a) => r[to] = per_lane(k => sine(r[a][k]))
    :color(red, green, blue) => @color = [r[red], r[green], r[blue]]
    :brush(radius, opacity) => (@radius, @opacity) = (r[radius], r[opacity])
    :stroke(x, y, dx, dy) => {
      if not is_tame(@color, @opacity) { fail WildPaint {} }
      if strokes == @marks.size { @marks.push(no_marks) }
      edit marks = @marks[strokes]
      (marks.x, marks.y, marks.color, marks.opacity) = (r[x], r[y], @color, @opacity)
      marks.dabs = proof_only(range_list(0, lanes).map(k => (old self).state(k).dab(x, y, dx, dy)))
      marks.shape(r[dx], r[dy], @radius, panel)
      strokes += 1
    }
    :repeat(_) => panic("a stage has no jumps")
  }
}

inline fn per_lane(value: fn(Lane) -> F32) -> PerLane {
  var values = [F32(0); lanes]
  for k in 0..lanes { values[k] = value(k) }
  values
}

inline fn is_tame(color: [PerLane; 3], opacity: PerLane) -> Bool {
  claim if result {
    every k in 0..lanes { is_tame_paint(color_in(color, k), opacity[k]) }
  }

  var wild: u32 = 0
  for k in 0..lanes {
    is_within = (0.0 <= opacity[k])
      & (opacity[k] <= 1.0)
      & (darkest <= color[0][k])
      & (color[0][k] <= brightest)
      & (darkest <= color[1][k])
      & (color[1][k] <= brightest)
      & (darkest <= color[2][k])
      & (color[2][k] <= brightest)
    wild |= if is_within { 0 } else { u32(1) << k }
  }

  wild == 0
}

// Works out each oval and its box. The operations and their order are those of `Canvas.paint`.
inline fn Marks.shape(edit self, dx: PerLane, dy: PerLane, radius: PerLane, panel: PanelId) {
  proved require every k in 0..lanes {
    identical(@dab(k).stroke, Stroke { x: @x[k], y: @y[k], dx: dx[k], dy: dy[k] })
      and identical(@dab(k).brush.radius, radius[k])
      and @has_paint(k, @dab(k).brush)
  }

  claim @are_for(panel), identical(@dabs, old @dabs)

  length_squared = per_lane(k => dx[k] * dx[k] + dy[k] * dy[k])
  along = per_lane(k => 1.0 / length_squared[k])
  across = per_lane(k => 1.0 / (length_squared[k].sqrt() * radius[k]))
  @u_per_x = per_lane(k => dx[k] * along[k])
  @u_per_y = per_lane(k => dy[k] * along[k])
  @v_per_x = per_lane(k => dy[k] * across[k])
  @v_per_y = per_lane(k => dx[k] * across[k])

  slimness = per_lane(k => radius[k] * radius[k] * along[k])
  reach_x = per_lane(k => (dx[k] * dx[k] + dy[k] * dy[k] * slimness[k]).sqrt())
  reach_y = per_lane(k => (dy[k] * dy[k] + dx[k] * dx[k] * slimness[k]).sqrt())
  for k in 0..lanes {
    @top[k] = pixel(@y[k] - reach_y[k] + 1.0, height)
    @bottom[k] = pixel(@y[k] + reach_y[k] + 1.0, height)
  }

  later_panels = u32(panels - 1 - panel)
  for k in 0..lanes {
    leaves_mark = (length_squared[k] > 0.0) & (radius[k] > 0.0) & (@top[k] < @bottom[k])
    left = pixel(@x[k] - reach_x[k] + 1.0, width)
    right = pixel(@x[k] + reach_x[k] + 1.0, width)
    end = ((right + tile_width - 1) / tile_width + later_panels) / panels
    @first_column[k] = (left / tile_width + later_panels) / panels
    @end_column[k] = if leaves_mark { end } else { 0 }
  }
}

inline fn pixel(position: F32, limit: u32) -> u32 { u32(position.to_int_clamped(0, limit)) }

const no_marks = Marks {
  x: [0.0; lanes],
  y: [0.0; lanes],
  u_per_x: [0.0; lanes],
  u_per_y: [0.0; lanes],
  v_per_x: [0.0; lanes],
  v_per_y: [0.0; lanes],
  color: [[0.0; lanes]; 3],
  opacity: [0.0; lanes],
  first_column: [0; lanes],
  end_column: [0; lanes],
  top: [0; lanes],
  bottom: [0; lanes],
}
