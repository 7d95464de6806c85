// Draws a rose diagram in text. A heading of 0° is at the top, and angles grow clockwise.
import unicode
import ./angle { Angle }
import ./bees { Bee }
import ./vector { Vector }

const sector_count = 12
const sector_width = angle.full_turn / sector_count

// These are in rows. A row is about as tall as two columns are wide.
const petal_radius = 8.4
const ring_radius = 10

type Sector = Int where 0 <= it < sector_count

// `marks` are directions to point out on the ring.
pub fn draw(bees: [Bee], marks: [Angle]) -> Text {
  require bees.size > 0

  weights = sector_weights(bees)
  var grid = petals(weights)
  for step in 0..60 { plot_on_ring(edit grid, step * 6 * angle.degree, "·") }
  for mark in marks { plot_on_ring(edit grid, mark, "M") }

  margin = " ".repeat(2 * ring_radius + 4)
  var picture = "{margin} 0°\n"
  legend_lines = legend(weights)
  for row, cells in grid {
    (left, right) = if row == ring_radius { ("270°", "90°") } else { ("    ", "   ") }
    beside = legend_lines.get(row - (grid.size - legend_lines.size) / 2) else ""
    picture.add("{left} {cells.join("")} {right}   {beside}".trim_end() + "\n")
  }

  picture + "{margin}180°\n"
}

// Sectors are centered on multiples of their width, so that 359° and 1° share one.
fn sector_of(direction: Angle) -> Sector {
  claim angle.wrap(direction - result * sector_width + sector_width / 2) < sector_width

  angle.wrap(direction + sector_width / 2) / sector_width
}

// Counts the bees in each sector. A bee is shared equally among its flights.
fn sector_weights(bees: [Bee]) -> List<F64> {
  var weights = List.filled(sector_count, 0.0)
  for bee in bees {
    for sector, inside in bee.departures.group_by(departure => sector_of(departure.heading)) {
      weights[sector] += F64(inside.size) / F64(bee.departures.size)
    }
  }

  weights
}

// A petal's area, and not its length, is in proportion to its bees, since that's what the eye sees.
fn petals(weights: [F64]) -> List<List<Text>> {
  largest = weights.max() else panic("there are sectors")
  lengths = weights.map(weight => petal_radius * (weight / largest).sqrt())
  List.filled_by(2 * ring_radius + 1, row => List.filled_by(4 * ring_radius + 1, column => {
    cell_at(Vector { x: F64(ring_radius - row), y: F64(column - 2 * ring_radius) / 2.0 }, lengths)
  }))
}

// Neighboring petals get different shades.
fn cell_at(position: Vector, lengths: [F64]) -> Text {
  if position == vector.zero { return "+" }
  sector = sector_of(position.direction())
  if position.length() > lengths[sector] { " " } else if sector % 2 == 0 { "█" } else { "▒" }
}

fn plot_on_ring(edit grid: List<List<Text>>, direction: Angle, symbol: Str) {
  toward = vector.unit(direction)
  row = ring_radius - nearest(F64(ring_radius) * toward.x)
  column = 2 * ring_radius + nearest(F64(2 * ring_radius) * toward.y)
  grid[row][column] = symbol
}

fn nearest(offset: F64) -> Int { offset.round().to_int() else panic("the ring is small") }

fn legend(weights: [F64]) -> List<Text> {
  var rows: List<List<Text>> = [["sector", "bees"]]
  for sector, weight in weights {
    rows.push(["{sector * sector_width / angle.degree}°", weight.to_fixed(2)])
  }

  unicode.format_table(rows, [:right, :right]).lines().map(line => "{line}")
}
