// Each lane of the interpreter, seen as a machine of its own.
part of marks

pub spec fn Interpreter.state(self, k: Int) -> State {
  state_in(@registers, @color, @radius, @opacity, k)
}

spec fn state_in(
  registers: [PerLane; 256],
  color: [PerLane; 3],
  radius: PerLane,
  opacity: PerLane,
  k: Int,
) -> State {
  if not (0 <= k < lanes) { return first_state() }
  State {
    r: registers_in(registers, k),
    brush: Brush { color: color_in(color, k), radius: radius[k], opacity: opacity[k] },
  }
}

spec fn registers_in(registers: [PerLane; 256], k: Int) -> [F32; 256] {
  opaque

  require 0 <= k < lanes
  claim every at in 0..256 { identical(result[at], registers[at][k]) }

  var r = [F32(0); 256]
  for at in 0..256 { r[at] = registers[at][k] }
  r
}

spec fn color_in(color: [PerLane; 3], k: Int) -> Color {
  require 0 <= k < lanes

  Color { red: color[0][k], green: color[1][k], blue: color[2][k] }
}

spec fn turn_in(stretch: F32, first: u32, k: Int) -> Turn {
  require 0 <= k < lanes

  Turn { stretch, countdown: first -% u32(k) }
}

// The dab that one lane stands for.
pub spec fn Marks.dab(self, k: Int) -> Dab {
  @dabs.get(k) else Dab { brush: Brush {}, stroke: Stroke { x: 0.0, y: 0.0, dx: 0.0, dy: 0.0 } }
}

pub spec fn dabs_in(strokes: [Marks], k: Int) -> [Dab] { strokes.map(marks => marks.dab(k)) }

// Each lane has its dab's paint, which is tame, its oval, and its box on this panel.
pub spec fn Marks.are_for(self, panel: PanelId) -> Bool {
  opaque
  every k in 0..lanes {
    @has_paint(k, @dab(k).brush) and @has_oval(k, oval_of(@dab(k)), panel)
  }
}

pub spec fn Marks.has_paint(self, k: Int, brush: Brush) -> Bool {
  require 0 <= k < lanes

  identical(color_in(@color, k), brush.color)
    and identical(@opacity[k], brush.opacity)
    and is_tame_paint(brush.color, brush.opacity)
}

pub spec fn is_tame_paint(color: Color, opacity: F32) -> Bool {
  0.0 <= opacity <= 1.0
    and darkest <= color.red <= brightest
    and darkest <= color.green <= brightest
    and darkest <= color.blue <= brightest
}

pub spec fn Marks.has_oval(self, k: Int, oval: Oval, panel: PanelId) -> Bool {
  require 0 <= k < lanes

  identical((@x[k], @y[k]), (oval.x, oval.y))
    and identical((@u_per_x[k], @u_per_y[k]), (oval.u_per_x, oval.u_per_y))
    and identical((@v_per_x[k], @v_per_y[k]), (oval.v_per_x, oval.v_per_y))
    and @top[k] == oval.top
    and @bottom[k] == oval.bottom
    and @first_column[k] == (oval.first_column + panels - 1 - panel) / panels
    and @end_column[k]
      == if oval.has_area and oval.top < oval.bottom {
        (oval.end_column + panels - 1 - panel) / panels
      } else {
        0
      }
}
