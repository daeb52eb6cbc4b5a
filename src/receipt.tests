import ./builder
import ./canvas { Canvas }
import ./machine { Painting }
import ./program { Plan }

test "a cut-price receipt" {
  // Each loop also has a `begin` and a `repeat`.
  program = builder.build((edit studio) => {
    studio.repeat("fur", 2000, 1, (edit b, _) => for _ in 0..9 { _ = b.noise() })
    studio.repeat("eyes", 4, 1, (edit b, _) => { _ = b.noise() })
  })

  sitting = Sitting {
    painting: Painting { picture: Canvas().dry(), executed: 4998 },
    plan: Plan { kept: [499, 4] },
    damage: 61_440 * 51 * 51,
    trial_count: 7,
  }

  expect caption("Tom", 0.05, program, sitting)
    == "Tom, for $0.05 (full price $0.21)\n4,998 of 20,010 instructions, 20.0% damage, 7 trial paintings."
  expect itemize(program, sitting)
    == "fur       #####...............    499 of 2,000\neyes      ####################      4 of 4"
}
