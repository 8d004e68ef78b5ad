// The shapes and colors that the views draw. Lengths are in pen units.
import ./block { cell_size }
import ./grid { Area, Cell }
import ./letter { Subject }

// Outlines are drawn this far inside their cells, so that neighbors show a seam.
const inset = 1
const corner_radius = 4

// A path round a block's lines, with rounded corners.
pub fn outline(lines: [Int]) -> Text {
  points = corners(lines)
  var path = ""
  for i, point in points {
    before = toward(point, points[(i + points.size - 1) % points.size])
    after = toward(point, points[(i + 1) % points.size])
    path.add(if i == 0 { "M" } else { "L" })
    path.add("{before.x} {before.y}Q{point.x} {point.y} {after.x} {after.y}")
  }

  path + "Z"
}

data Point { x: Int, y: Int }

// The corners, clockwise from the top left.
fn corners(lines: [Int]) -> List<Point> {
  var points: List<Point> = [Point { x: inset, y: inset }]
  for row in 0..=lines.size {
    (above, below) = (lines.get(row - 1) else 0, lines.get(row) else 0)
    if above == below { continue }

    y = row * cell_size + (if below > above { inset } else { -inset })
    if above > 0 { points.push(Point { x: above * cell_size - inset, y }) }
    if below > 0 { points.push(Point { x: below * cell_size - inset, y }) }
  }

  points.push(Point { x: inset, y: lines.size * cell_size - inset })
  points
}

fn toward(from: Point, to: Point) -> Point {
  Point {
    x: from.x + (to.x - from.x).clamp(-corner_radius, corner_radius),
    y: from.y + (to.y - from.y).clamp(-corner_radius, corner_radius),
  }
}

// Joins cells, given in reading order, into one area for each unbroken run along a row.
pub fn runs(cells: [Cell]) -> List<Area> {
  var found = List<Area>()
  for cell in cells {
    if found.last() is some(run) and run.y == cell.y and run.x + run.width == cell.x {
      found[found.size - 1].width += 1
    } else {
      found.push(Area { x: cell.x, y: cell.y, width: 1, height: 1 })
    }
  }

  found
}

// Numbers the ink for each postscript, from 0. It has the same ink as whatever it comments on, so
// there's one for each passage that has any comment.
pub fn inks(subjects: [Subject]) -> List<Int> {
  var numbers = List<Int>()
  for i, subject in subjects {
    numbers.push(match subject {
      :postscript(earlier) => numbers[earlier]
      :passage(_) =>
        subjects[..i].find(subject).map(it => numbers[it]) else (numbers.max() else -1) + 1
    })
  }

  numbers
}
