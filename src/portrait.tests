import ./machine
import ./picture { Picture }
import ./program { Plan }

fn painted(program: Program, plan: Plan) -> Picture {
  painting = machine.run(program, plan, 1_000_000)
  expect painting.executed == program.price(plan)
  painting.picture
}

fn is_near(picture: Picture, x: Size, y: Size, rgb: Rgb) -> Bool {
  pixel = picture.pixel(x, y)
  [Int(pixel.red) - rgb.red, Int(pixel.green) - rgb.green, Int(pixel.blue) - rgb.blue].all(
    gap => gap.abs() < 48
  )
}

test "each cat takes at most a million instructions, and has its colors in the right places" {
  cat = each(Cat.all)
  colors = cat.colors()
  program = program_for(cat)
  picture = painted(program, program.full_plan())
  expect is_near(picture, 0, 0, colors.wall)
  expect is_near(picture, 80, 124, colors.bib)
  expect is_near(picture, 80, 40, colors.stripes)
  expect is_near(picture, 54, 62, colors.eyes) and is_near(picture, 105, 62, colors.eyes)
  expect is_near(picture, 80, 75, colors.nose)
  expect is_near(picture, 80, 90, colors.muzzle)
}

test "the cheapest sketch still has its pupils" {
  program = program_for(each(Cat.all))
  picture = painted(program, program.cheapest_plan())
  expect is_near(picture, 61, 63, ink) and is_near(picture, 98, 63, ink)
}

test "every loop shows in the picture" {
  program = program_for(:marmalade)
  sketch = painted(program, program.cheapest_plan())
  for id in 0..program.loops.size {
    var plan = program.cheapest_plan()
    plan.kept[id] += 1
    expect painted(program, plan) != sketch
  }
}
