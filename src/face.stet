// The rays that graze two edges, and otherwise get through from the cell to the light. They're a
// face of the solid that mean.stet measures.
import ./beam { Edge, Sheet }
import ./fan { Fan, Patch }
import ./fraction { Fraction }
import ./plane { Line }
import ./polygon { Polygon }
import ./ray
import ./whole { Whole }

// A list of sheets has the cell and then the light, which a ray has to hit, and then the blockers.
pub const cell_sheet = 0
pub const light_sheet = 1

pub fn is_blocker(sheet: Int) -> Bool { sheet > light_sheet }

// A sheet's position in the list, and an edge's in that sheet.
pub data Rank { sheet: Int, edge: Int }

Rank is Ordered

// One edge of a sheet. Each patch runs along it.
pub data Side {
  rank: Rank,
  height: Whole,
  edge: Edge,
  along_s: Patch,
  along_t: Patch,
  misses: List<Bool>,  // for each sheet, whether all the rays that graze this edge clearly miss it
}

pub fn sides_of(sheets: [Sheet]) -> List<Side> {
  var sides = List<Side>()
  for number, sheet in sheets {
    for index, edge in sheet.edges {
      sides.push(Side {
        rank: Rank { sheet: number, edge: index },
        height: copy sheet.height,
        edge,
        along_s: Patch(sheet.height, edge.from, edge.to, edge.from),
        along_t: Patch(sheet.height, edge.from, edge.from, edge.to),
        misses: sheets.map(other => clearly_misses(edge, sheet.height, other, sheets[cell_sheet])),
      })
    }
  }

  sides
}

// Whether every ray from the cell through the edge passes outside one of the sheet's edges, without
// even touching it. This only saves time, since most pairs of edges have no face.
fn clearly_misses(edge: Edge, height: Whole, sheet: Sheet, cell: Sheet) -> Bool {
  height.sign() > 0 and sheet.edges.any(limit => cell.edges.all(border => {
    view = ray.project(limit.line, sheet.height, height, border.from)
    view.side(edge.from) < 0 and view.side(edge.to) < 0
  }))
}

// The fan has all the rays that graze both sides.
pub data Face { fan: Fan, one: read Side, other: read Side }

// How much of the fan's square is on the face, or none if that's nothing. Those rays hit the cell,
// the light and the sheets of both sides, and miss every other blocker.
pub fn Face.area(self, sheets: [Sheet], square: Polygon) -> Fraction? {
  var grazing = square
  for number, sheet in sheets {
    if @hits(number) { grazing = try grazing.intersect(@project(sheet, number)) }
  }

  var pieces: List<Polygon> = [grazing]
  for number, sheet in sheets {
    if @hits(number) or @one.misses[number] or @other.misses[number] { continue }
    edges = @project(sheet, number)
    if not grazing.is_clear_of(edges) { pieces = polygon.subtract_from_each(pieces, edges) }
    if pieces.is_empty() { return none }
  }

  var area = fraction.of_int(0)
  for piece in pieces { area = area.add(piece.area()) }
  area
}

fn Face.hits(self, sheet: Int) -> Bool {
  not is_blocker(sheet) or sheet == @one.rank.sheet or sheet == @other.rank.sheet
}

// Projects a sheet's edges onto the fan's square, apart from the face's own two.
fn Face.project(self, sheet: Sheet, number: Int) -> List<Line> {
  patch = @fan.at(sheet.height)
  var lines = List<Line>()
  for index, edge in sheet.edges {
    rank = Rank { sheet: number, edge: index }
    if rank == @one.rank or rank == @other.rank { continue }
    var line = patch.project(edge.line)
    if line.a.sign() == 0 and line.b.sign() == 0 and line.c.sign() == 0 {
      line.c = Whole(@break_tie(rank, normal_of(edge, sheet.height)))
    }

    lines.push(line)
  }

  lines
}

// Says whether the face is inside (1) or outside (-1) a third edge that all of its rays graze too,
// as they do where blockers share a corner or their edges line up. It answers as if every edge had
// been moved outward a little, and by far more than any of a later rank. That gives one consistent
// solid, in which no three sides share a face.
fn Face.break_tie(self, rank: Rank, third: Normal) -> Int {
  one = normal_of(@one.edge, @one.height)
  other = normal_of(@other.edge, @other.height)

  // Moving the third edge puts the face inside it. Moving one of the others takes the face along.
  moves = [
    (rank, 1),
    (@one.rank, -third.sign_of_part(one, other)),
    (@other.rank, -third.sign_of_part(other, one)),
  ]
  greatest = moves.filter(move => move.1 != 0).min_by(move => move.0)
  greatest?.1 else panic("the third edge's own move counts")
}

// How fast a ray moves inside an edge, as each coordinate of its start and of its slope grows.
type Normal { rates: [Whole; 4] }

fn normal_of(edge: Edge, height: Whole) -> Normal {
  Normal { rates: [edge.line.a, edge.line.b, edge.line.a.mul(height), edge.line.b.mul(height)] }
}

fn Normal.dot(self, other: Normal) -> Whole {
  var sum = Whole(0)
  for index, rate in @rates { sum = sum.add(rate.mul(other.rates[index])) }
  sum
}

// Given that this normal is `k * part + l * rest`, returns the sign of k, by Cramer's rule.
fn Normal.sign_of_part(self, part: Normal, rest: Normal) -> Int {
  @dot(part).mul(rest.dot(rest)).compare(@dot(rest).mul(part.dot(rest)))
}
