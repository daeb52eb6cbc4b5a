import ./canvas { Canvas }
import ./machine { Painting }
import ./program { Loop, Plan }

test "a cut-price receipt" {
  program = Program {
    code: List.filled(12, :brush(0, 0)),
    loops: [
      Loop { name: "fur", count: 2000, fewest: 1, size: 10 },
      Loop { name: "eyes", count: 4, fewest: 1, size: 2 },
    ],
  }

  sitting = Sitting {
    painting: Painting { picture: Canvas().dry(), executed: 4998 },
    plan: Plan { kept: [499, 4] },
    damage: 61_440 * 51 * 51,
    trial_count: 7,
  }

  expect caption("Tom", 0.05, program, sitting)
    == "Tom, for $0.05 (full price $0.21)\n4,998 of 20,008 instructions, 20.0% damage, 7 trial paintings."
  expect itemize(program, sitting)
    == "fur       #####...............    499 of 2,000\neyes      ####################      4 of 4"
}
