// The choices that drawn lessons make. Each test has its own steps, and its own model to check
// them.
import random
import ./cells { Cell }
import ./classroom { Classroom }
import ./lines { Line, lines_of }
import ./page { Page }
import ./place { Width }
import ./reader { Move }

pub const pupils: List<Text> = ["ann", "bo", "cy"]

const moves: List<Move> = [
  :next,
  :previous,
  :top,
  :bottom,
  :left,
  :right,
  :route(0),
  :route(1),
  :visit,
  :back,
]

pub type Draws { pub rng: random.Rng, last_cell: Cell }

// For one of the lessons that a seed gives. Its new cells come after `last_cell`.
pub fn Draws.new(seed: u32, lesson: Int, last_cell: Cell) -> Draws {
  Draws { rng: random.stream(seed, lesson), last_cell }
}

pub fn Draws.below(edit self, limit: Int) -> Int { @rng.below(limit) }
pub fn Draws.between(edit self, low: Int, high: Int) -> Int { @rng.between(low, high) }

// No cell is drawn twice, so any cell tells which step wrote it.
pub fn Draws.new_cell(edit self) -> Cell {
  @last_cell += 1
  @last_cell
}

pub fn Draws.pupil(edit self) -> Text { pupils[@below(pupils.size)] }
pub fn Draws.move(edit self) -> Move { moves[@below(moves.size)] }

pub fn Draws.line(edit self, page: Page) -> Line {
  lines = lines_of(page)
  lines[@below(lines.size)]
}

// Displays are narrow, so that lines take several rows.
pub fn Draws.sign_in(
  edit self,
  edit room: Classroom,
  names: [Text],
  narrowest: Width = 1,
  widest: Width = 8,
) {
  for name in names { room.join(name, @between(narrowest, widest)) }
}
