// Finds where the forces on the hull cancel. It uses bisection, since Newton's method stalls when
// lines go slack, or when the hull swings on one line in almost still water.
import ./site { Vector }

const force_tolerance = 0.001    // newtons
const distance_tolerance = 1e-9  // meters
const first_stride = 0.001       // meters

// Returns a position at which `force` is zero, which is `start` if that will do. The force must be
// the downhill slope of a bowl, as that of elastic lines and a steady current is.
pub fn find_rest(start: Vector, force: fn(Vector) -> Vector) -> Vector {
  along = find_zero(start.x, x => force(rest_across(Vector { ..start, x }, force)).x)
  rest_across(Vector { ..start, x: along }, force)
}

// Where the hull would rest if it could only move across the river.
fn rest_across(start: Vector, force: fn(Vector) -> Vector) -> Vector {
  Vector { ..start, y: find_zero(start.y, y => force(Vector { ..start, y }).y) }
}

// Follows the push in ever longer strides until it turns around, and then closes in.
pub fn find_zero(start: F64, push: fn(F64) -> F64) -> F64 {
  first_push = push(start)
  if first_push.abs() <= force_tolerance { return start }
  var near = start, stride = if first_push > 0.0 { first_stride } else { -first_stride }
  while push(near + stride) * stride > 0.0 {
    near += stride
    stride *= 2.0
  }

  while stride.abs() > distance_tolerance {
    stride /= 2.0
    if push(near + stride) * stride > 0.0 { near += stride }
  }

  near
}
