import ./bytecode { Places }
import ./cats { Cat }
import ./portrait

fn program_of(code: List<Instruction>, places: Places) -> Program {
  bytecode.program(code, places) else panic("a loop is misplaced")
}

test "a stage gets just the earlier instructions that it relies on" {
  program = program_of(
    [
      :constant(1, 5.0),
      :constant(2, 6.0),
      :brush(2, 2),
      :stroke(1, 1, 1, 1),
      :begin(3, 0),
      :constant(4, 7.0),
      :scatter(1, 99),
      :stroke(1, 3, 9, 3),
      :repeat(6),
    ],
    [(4, 6, 3)],
  )

  stages = split(program) else panic("it can't be split")
  expect stages.map(stage => (stage.loop_id, stage.count)) == [(none, 1), (0, 9)]
  expect stages[0].setup == [] and stages[0].body == program.code[..4]
  expect stages[1].setup == [:constant(9, 0.0), :constant(2, 6.0), :brush(2, 2), :begin(3, 0)]
  expect stages[1].body == program.code[6..8]
}

test "each cat is its nine loops and its pupils" {
  stages = split(portrait.program_for(each(Cat.all))) else panic("a cat can't be split")
  expect stages.map(stage => stage.loop_id) == [0, 1, 2, 3, 4, 5, 6, none, 7, 8]
}

fn can_split(code: List<Instruction>, places: Places) -> Bool {
  split(program_of(code, places)) is not none
}

test can_split {
  [], []                                  => true
  [:begin(0, 0), :repeat(1)], [(0, 1, 1)] => true

  // An iteration uses the one before.
  [:begin(0, 0), :add(1, 1, 0), :repeat(1)], [(0, 1, 2)] => false
  [:begin(0, 0), :stroke(0, 0, 0, 0), :color(0, 0, 0), :repeat(1)], [(0, 1, 3)] => false

  // A stage uses what another loop left.
  [:begin(0, 0), :repeat(1), :stroke(0, 0, 0, 0)], [(0, 1, 1)] => false
  [:begin(0, 0), :brush(0, 0), :repeat(1), :stroke(1, 1, 1, 1)], [(0, 1, 2)] => false

  // Something between `begin` and the loop paints, or uses the countdown.
  [:begin(0, 0), :stroke(0, 0, 0, 0), :repeat(2)], [(0, 2, 1)] => false
  [:begin(0, 0), :noise(1, 1), :stroke(1, 1, 1, 1), :repeat(2)], [(0, 2, 2)] => false
}
