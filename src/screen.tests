import random
import ./plain_screen

const plane_size = pixels_wide * pixels_high

fn rendered(picture: Picture, width: Width, support: ColorSupport) -> Text {
  rendered_row([picture], width, support)
}

fn rendered_row(pictures: [Picture], width: Width, support: ColorSupport) -> Text {
  var bytes = List<u8>()
  render(pictures, width, support, piece => bytes.extend(piece))
  bytes.into_text() else panic("the text is UTF-8")
}

// The top half is orange, and the bottom half is black on the left and white on the right.
fn flag() -> Picture {
  Picture {
    planes: List.filled_by(3 * plane_size, at => {
      (plane, x, y) = (at / plane_size, at % pixels_wide, at / pixels_wide % pixels_high)
      if y < pixels_high / 2 { return [u8(255), 135, 0][plane] }
      if x < pixels_wide / 2 { 0 } else { 255 }
    }),
  }
}

test "a character shows two pixels in color" {
  expect rendered(flag(), 2, :true_color)
    == "\u{1b}[38;2;255;135;0;48;2;0;0;0m▀\u{1b}[38;2;255;135;0;48;2;255;255;255m▀\u{1b}[0m\n"
  expect rendered(flag(), 1, :ansi256) == "\u{1b}[38;5;208;48;5;244m▀\u{1b}[0m\n"
}

test "without enough colors, it shows shades" {
  expect rendered(flag(), 5, each(:plain, :no_color, :ansi16)) == "*****\n  =@@\n"
}

test "a flat color stays flat at any width" (width: Width, level: u8) {
  flat = Picture { planes: List.filled(3 * plane_size, level) }
  cell = "\u{1b}[38;2;{level};{level};{level};48;2;{level};{level};{level}m▀"
  expect rendered(flat, width, :true_color)
    == "{cell.repeat(width)}\u{1b}[0m\n".repeat((width * 2 + 4) / 5)
}

fn speckled(seed: u8) -> Picture {
  var rng = random.new(seed)
  Picture { planes: List.filled_by(3 * plane_size, _ => u8(rng.below(256))) }
}

test "any width is shown as the plain version shows it" (
  width: Width,
  support: ColorSupport,
  seed: u8,
) {
  picture = speckled(seed)
  expect rendered(picture, width, support) == plain_screen.render(picture, width, support)
}

test "the widest pictures, and the longest lines, are shown as the plain version shows them" {
  picture = each(speckled(1), Picture { planes: List.filled(3 * plane_size, 255) })
  width = each(159, 160)
  support = each(ColorSupport.true_color, :ansi256, :plain)
  expect rendered(picture, width, support) == plain_screen.render(picture, width, support)
}

test "pictures in a row have two uncolored spaces between them" {
  cell = "\u{1b}[38;5;208;48;5;244m▀\u{1b}[0m"
  expect rendered_row([flag(), flag()], 1, :ansi256) == "{cell}  {cell}\n"
  expect rendered_row([flag(), flag()], 5, :plain) == "*****  *****\n  =@@    =@@\n"
}

test "each picture in a row is just as it would be alone" {
  (count, width) = each((3, 21), (8, 160))
  support = each(ColorSupport.true_color, :ansi256, :plain)
  white = Picture { planes: List.filled(3 * plane_size, 255) }
  pictures = List.filled_by(count, at => if at % 3 == 0 { speckled(u8(at)) } else { white })
  alone = pictures.map(picture => rendered(picture, width, support))
  lines = alone.map(text => text.lines())
  expected = List.filled_by(lines[0].size, row => lines.map(own => own[row]).join("  ") + "\n")
  expect rendered_row(pictures, width, support) == expected.join("")
}
