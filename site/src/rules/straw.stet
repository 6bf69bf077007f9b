// The rows of straw. A row's top stays where it was planted, while the sand rises or falls around
// it.
import ./grid { Edge, edge_count }
import ./sand { Sand }

// How many millimetres of a fresh row show above the sand, and how many are pressed into it.
pub const fresh_height = 300
const root_depth = 700

// Straw that has been buried is crushed, and doesn't stand again if the sand moves on.
pub type Row = bare | planted(top: Int) | buried | blown_away

pub type Straw { pub readonly rows: List<Row> }
  claim @rows.size == edge_count

pub fn Straw.new() -> Straw {
  claim every row in result.rows { row == :bare }

  Straw { rows: List.filled(edge_count, Row.bare) }
}

// How many millimetres of a row show above the sand. That's 0 if it's buried, or if there's none.
pub fn Straw.showing(self, sand: Sand, edge: Edge) -> Int {
  :planted(top) = @rows[edge] else return 0
  max(top - sand.level_at(edge), 0)
}

pub fn Straw.is_standing(self, sand: Sand, edge: Edge) -> Bool {
  claim result == (@rows[edge] is :planted(top) and sand.level_at(edge) < top)

  @showing(sand, edge) > 0
}

// Whether the crawler would plant here, which it does if the row is missing or worn. A row is worn
// once it's more than half buried, or more than half of its root is bare.
pub fn Straw.needs_row(self, sand: Sand, edge: Edge) -> Bool {
  claim result == not (@rows[edge] is :planted(top) and 150 <= top - sand.level_at(edge) <= 650)

  // A row that can't be mended isn't about to be lost, whichever way the sand goes.
  claim result or every change in -100..=100 {
    weathered(@rows[edge], sand.level_at(edge) + change) is :planted(_)
  }

  not (fresh_height / 2 <= @showing(sand, edge) <= fresh_height + root_depth / 2)
}

pub fn Straw.plant(edit self, sand: Sand, edge: Edge) {
  claim @showing(sand, edge) == fresh_height
  claim every other in 0..edge_count { other == edge or @rows[other] == old @rows[other] }

  @rows[edge] = :planted(sand.level_at(edge) + fresh_height)
}

// A row is lost once the sand has covered its top, or gone from around its roots, which end a metre
// below that.
pub spec fn weathered(row: Row, level: Int) -> Row {
  :planted(top) = row else return row
  if level >= top { :buried } else if level < top - 1000 { :blown_away } else { row }
}

pub fn Straw.weather(edit self, sand: Sand) {
  claim every edge in 0..edge_count {
    @rows[edge] == weathered(old @rows[edge], sand.level_at(edge))
  }

  for edge in 0..edge_count {
    if @rows[edge] is not :planted(_) { continue }
    showing = @showing(sand, edge)
    if showing == 0 { @rows[edge] = :buried }
    if showing > fresh_height + root_depth { @rows[edge] = :blown_away }
  }
}
