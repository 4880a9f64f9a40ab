// The geometry of a fit: the pose that brings points closest to where they're known to be.
import vectors { vec3 }
import extra/space
import ./convention { Pose, Position }

// How close to a line points can't all be, in metres. What rounds to 10 mm is within 10 mm.
const line_reach = 0.010_000_000_5

// Whether all of the points are within 10 mm of the line through the two furthest apart. If pairs
// tie for that, each is tried, so that the points' order and axes make no difference.
pub fn are_in_line(points: [Position]) -> Bool {
  var longest = 0.0
  for later, a in points {
    for b in points[..later] { longest = max(longest, (b - a).length_squared()) }
  }

  for later, a in points {
    for b in points[..later] {
      along = b - a
      if along.length_squared() < longest * (1.0 - 1e-12) { continue }
      if points.all(it => (it - a).cross(along).length() <= line_reach * along.length()) {
        return true
      }
    }
  }

  false
}

// Returns the pose with the least sum of squared distances from each offset to its target. This is
// Horn's method, which finds the turn as a quaternion, so it can't scale or mirror.
pub fn best_pose(offsets: [Position], targets: [Position]) -> Pose {
  require offsets.size == targets.size

  (offset_middle, target_middle) = (middle_of(offsets), middle_of(targets))
  from = offsets.map(it => it - offset_middle)
  to = targets.map(it => it - target_middle)
  rough = space.Quat { parts: top_eigenvector(horn_matrix(from, to)) }
  turn = best_twist(from.map(it => rough.rotate(it)), to).times(rough)
  Pose { turn, at: target_middle - turn.rotate(offset_middle) }
}

fn middle_of(points: [Position]) -> Position {
  var total = vec3(0.0, 0.0, 0.0)
  for point in points { total += point }
  total / F64(points.size)
}

type Matrix = [[F64; 4]; 4]

// Its rows and columns are in the order of a quaternion's parts: x, y, z and w.
fn horn_matrix(from: [Position], to: [Position]) -> Matrix {
  var x = vec3(0.0, 0.0, 0.0), y = x, z = x
  for index, point in from {
    x += to[index] * point.x
    y += to[index] * point.y
    z += to[index] * point.z
  }

  [
    [x.x - y.y - z.z, x.y + y.x, z.x + x.z, y.z - z.y],
    [x.y + y.x, y.y - x.x - z.z, y.z + z.y, z.x - x.z],
    [z.x + x.z, y.z + z.y, z.z - x.x - y.y, x.y - y.x],
    [y.z - z.y, z.x - x.z, x.y - y.x, x.x + y.y + z.z],
  ]
}

// Jacobi's method doubles its correct digits with each sweep, and usually ends after five.
const max_sweeps = 30

// Returns a unit eigenvector for the greatest eigenvalue of a symmetric matrix.
fn top_eigenvector(symmetric: Matrix) -> [F64; 4] {
  negligible = 1e-18 * symmetric.sum(row => row.sum(it => it.abs()))
  var matrix = symmetric, basis = [[0.0; 4]; 4]
  for i in 0..4 { basis[i][i] = 1.0 }
  for _ in 0..max_sweeps {
    var is_diagonal = true
    for (p, q) in [(0, 1), (2, 3), (0, 2), (1, 3), (0, 3), (1, 2)] {
      if matrix[p][q].abs() <= negligible { continue }
      clear_pair(edit matrix, edit basis, p, q)
      is_diagonal = false
    }

    if is_diagonal { break }
  }

  basis[[0, 1, 2, 3].max_by(i => matrix[i][i]) else panic("there are four")]
}

// Turns axes p and q of the basis so that the matrix has nothing between them.
fn clear_pair(edit matrix: Matrix, edit basis: Matrix, p: Int, q: Int) {
  ratio = (matrix[q][q] - matrix[p][p]) / (2.0 * matrix[p][q])
  tan = (if ratio < 0.0 { -1.0 } else { 1.0 }) / (ratio.abs() + (ratio * ratio + 1.0).sqrt())
  cos = 1.0 / (tan * tan + 1.0).sqrt()
  sin = tan * cos
  for k in 0..4 {
    (matrix[p][k], matrix[q][k]) = turned(matrix[p][k], matrix[q][k], cos, sin)
    (basis[p][k], basis[q][k]) = turned(basis[p][k], basis[q][k], cos, sin)
  }

  for k in 0..4 {
    (matrix[k][p], matrix[k][q]) = turned(matrix[k][p], matrix[k][q], cos, sin)
  }

  (matrix[p][q], matrix[q][p]) = (0.0, 0.0)
}

fn turned(a: F64, b: F64, cos: F64, sin: F64) -> (F64, F64) {
  (cos * a - sin * b, sin * a + cos * b)
}

// In a long, thin set of points, the length swamps the width that decides the turn about it. So
// this finds what's left of that turn, from the widths alone.
fn best_twist(from: [Position], to: [Position]) -> space.Quat<F64> {
  furthest = to.max_by(it => it.length_squared()) else panic("a fit has points")
  var lengthwise = vec3(0.0, 0.0, 0.0)
  for point in to { lengthwise += point * point.dot(furthest) }
  axis = lengthwise.normalize() else panic("the targets aren't in a line")

  var sin = 0.0, cos = 0.0
  for index, point in from {
    (a, b) = (axis.cross(point), axis.cross(to[index]))
    sin += axis.dot(a.cross(b))
    cos += a.dot(b)
  }

  space.Quat.from_rotation_vector(axis * sin.atan2(cos))
}
