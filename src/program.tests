import ./bytecode { Places }

fn is_accepted(code: List<Instruction>, places: Places) -> Bool {
  bytecode.program(code, places) is not none
}

test is_accepted {
  [], []                                  => true
  [:begin(0, 0), :repeat(1)], [(0, 1, 1)] => true
  [:begin(0, 0), :repeat(1), :begin(0, 1), :repeat(3)], [(0, 1, 1), (2, 3, 1)] => true

  // The code doesn't match the list of loops.
  [:begin(0, 0), :repeat(1)], [(0, 1, 2)] => false
  [:begin(0, 0), :repeat(1)], []          => false
  [:begin(0, 0), :repeat(0)], [(0, 0, 2)] => false
  [:begin(0, 0), :repeat(0)], [(0, 1, 1)] => false
  [:begin(0, 1), :repeat(1)], [(0, 1, 1)] => false
  [:begin(0, 0)], [(0, 1, 1)]             => false
  [], [(0, 1, 1)]                         => false

  // One loop is inside another.
  [:begin(0, 0), :begin(0, 1), :repeat(2), :repeat(1)], [(0, 1, 3), (1, 2, 1)] => false
}
