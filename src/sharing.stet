// Shares the current's load among the lines so that the spared ones bear as little as they can.
import ./balance
import ./hull
import ./river { River }
import ./site { Line, Vector, for_each_line }
import ./strain { max_strain, pretension, spared_line_margin }

// Two lines may pull harder than `pretension` if that unloads a spared line. The harder they pull,
// the more each newton has to take off: a tenth of a newton at 3 kN, and a fifth at 6 kN.
const strain_per_relief = 30_000.0

type Sharing { directions: [Vector; 4], current: Vector, is_spared: [Bool; 4] }

// Returns the tensions that hold the hull at `position`. A spared line and the one opposite it bear
// only what they must, since any more on either would come onto the spared line.
pub fn tensions_for(position: Vector, river: River, is_spared: [Bool; 4]) -> [F64; 4] {
  directions = hull.charted_directions(position, river.level)
  sharing = Sharing { directions, current: river.current, is_spared }

  // At the very edge of the anchors, the current alone can need more than the ceiling.
  if not sharing.is_under_ceiling(0.0) { return [0.0; 4] }
  sharing.tensions(sharing.best_bracing())
}

// Two opposite lines can be braced, or kept taut against each other, if neither is spared.
fn Sharing.can_brace(self, line: Line) -> Bool {
  not @is_spared[Int(line)] and not @is_spared[Int(line.opposite())]
}

// Each line that can brace pulls with `bracing`, and two neighbors take the force that's left.
fn Sharing.tensions(self, bracing: F64) -> [F64; 4] {
  var tensions = for_each_line(line => if @can_brace(line) { bracing } else { 0.0 })
  var force = hull.drag(@current)
  for i, tension in tensions { force += @directions[i].scale(tension) }

  for first in [Line.bow_bank, :stern_river] {
    for second in [Line.bow_river, :stern_bank] {
      (a, b) = (@directions[Int(first)], @directions[Int(second)])
      if a.cross(b) == 0.0 { continue }
      (on_first, on_second) = (b.cross(force) / a.cross(b), force.cross(a) / a.cross(b))
      if on_first >= 0.0 and on_second >= 0.0 {
        tensions[Int(first)] += on_first
        tensions[Int(second)] += on_second
        return tensions
      }
    }
  }

  // The hull has been carried out from among its anchors, and no tensions can hold it there.
  tensions
}

// Opposite lines are never quite in line, so bracing them either loads a spared line or eases it.
fn Sharing.best_bracing(self) -> F64 {
  needs = @tensions(0.0)
  balance.find_zero(0.0, bracing => {
    is_good = @is_under_ceiling(bracing)
      and @adds_little(needs, bracing)
      and (bracing <= pretension or @is_worth_strain(bracing))
    if is_good { 1.0 } else { -1.0 }
  })
}

fn Sharing.is_under_ceiling(self, bracing: F64) -> Bool {
  strain.is_under_ceiling(@tensions(bracing), @current)
}

// A spared line may be slack, so one that the current doesn't need is given no load at all.
fn Sharing.adds_little(self, needs: [F64; 4], bracing: F64) -> Bool {
  tensions = @tensions(bracing)
  every i, need in needs {
    not @is_spared[i] or tensions[i] <= need + min(need, spared_line_margin)
  }
}

fn Sharing.is_worth_strain(self, bracing: F64) -> Bool {
  (tensions, harder) = (@tensions(bracing), @tensions(bracing + 1.0))
  var relief = 0.0, hardest = bracing
  for line in Line.all {
    if @is_spared[Int(line)] { relief += tensions[Int(line)] - harder[Int(line)] }
    if @can_brace(line) { hardest = max(hardest, tensions[Int(line)]) }
  }

  hardest <= min(relief * strain_per_relief, max_strain)
}
