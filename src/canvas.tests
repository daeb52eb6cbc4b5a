import ./picture { Pixel }

const bare = Pixel { red: 232, green: 222, blue: 200 }
const ink = Color { red: 10.0, green: 20.0, blue: 30.0 }

fn painted(brush: Brush, stroke: Stroke) -> Picture {
  var canvas = Canvas()
  canvas.paint(brush, stroke)
  canvas.dry()
}

test "a stroke is an oval along its direction" {
  picture =
    painted(Brush { color: ink, radius: 2.0 }, Stroke { x: 50.0, y: 40.0, dx: 10.0, dy: 0.0 })
  expect picture.pixel(each(43, 50, 57), 40) == Pixel { red: 10, green: 20, blue: 30 }
  expect picture.pixel(59, 40) != bare and picture.pixel(50, 41) != bare
  expect picture.pixel(60, 40) == bare and picture.pixel(50, 42) == bare
}

test "thin paint lets the canvas show through" {
  picture = painted(Brush { color: ink, opacity: 0.5 }, Stroke { x: 0.0, y: 0.0, dx: 1.0, dy: 0.0 })
  expect picture.pixel(0, 0) == Pixel { red: 121, green: 121, blue: 115 }
}

test "a stroke that has no size, or is nowhere on the canvas, leaves no mark" {
  stroke = Stroke { x: 9.0, y: 9.0, dx: 3.0, dy: 0.0 }
  blank = Canvas().dry()
  expect painted(Brush { color: ink, radius: 0.0 }, stroke) == blank
  expect painted(Brush { color: ink }, Stroke { ..stroke, dx: 0.0 }) == blank
  for x in [F32(-50), 1.0e30, F32.infinity(), F32.nan()] {
    expect painted(Brush { color: ink }, Stroke { ..stroke, x }) == blank
  }
}

// The plain version looks at every pixel, and finds its place in the oval by trigonometry.
fn plain_cover(x: F64, y: F64, dx: F64, dy: F64, radius: F64) -> F64 {
  if dx == 0.0 and dy == 0.0 { return 0.0 }
  angle = dy.atan2(dx)
  along = (x * angle.cos() + y * angle.sin()) / dx.hypot(dy)
  across = (y * angle.cos() - x * angle.sin()) / radius
  (2.0 * (1.0 - along * along - across * across)).clamp(0.0, 1.0)
}

test "a stroke matches the plain version, to the nearest byte" (
  x: u8,
  y: u8,
  dx: i8,
  dy: i8,
  size: u8,
) {
  // These reach past every edge of the canvas, and fall between pixels.
  stroke = Stroke {
    x: F32(x) * 0.75 - 12.0,
    y: F32(y) * 0.625 - 12.0,
    dx: F32(dx) / 4.0,
    dy: F32(dy) / 4.0,
  }

  radius = 0.5 + F32(size) / 8.0
  picture = painted(Brush { color: ink, radius, opacity: 0.75 }, stroke)
  var worst = 0.0
  for row in 0..height {
    for column in 0..width {
      cover = 0.75
        * plain_cover(F64(column) - stroke.x, F64(row) - stroke.y, stroke.dx, stroke.dy, radius)
      pixel = picture.pixel(column, row)
      worst = max(worst, (F64(pixel.red) - (232.0 - 222.0 * cover)).abs())
      worst = max(worst, (F64(pixel.green) - (222.0 - 202.0 * cover)).abs())
      worst = max(worst, (F64(pixel.blue) - (200.0 - 170.0 * cover)).abs())
    }
  }

  expect worst < 0.51
}
