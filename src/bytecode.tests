// Programs that are written out by hand, an instruction at a time.
import ./program { Instruction, Loop, Program }

// For each loop, its begin, its start and its size.
pub type Places = List<(Int, Int, Int)>

// Returns none if the code doesn't have its loops in those places.
pub fn program(code: List<Instruction>, places: Places) -> Program? {
  loops = places.map(((begin, start, size)) => Loop {
    name: "loop",
    count: 9,
    fewest: 1,
    begin,
    start,
    size,
  })

  Program.of(code, loops)
}
