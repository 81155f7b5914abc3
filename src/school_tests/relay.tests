// The boat that lays an anchor again.
import ../samples { WeakHolding }
import ../school {
  Command, School, blocked_by_slipping, give, held_line, mm_dragged, mm_from, paid_out,
  school_sparing,
}
import ../site { Line, Vector }

// Commands that often weaken an anchor or send the boat, each with a wait.
type Repair = weaken(Line, WeakHolding) | send(Line) | board | clear | other(Command)
type WaitSeconds = Int where 0 <= it <= 40

// The boat has just got hold of bow_bank's anchor, which has dragged well over a meter.
fn school_relaying() -> School {
  var school = School()
  give(edit school, [:holding(:bow_bank, 0), :current(1_000, 0)])
  school.advance(100s)
  give(edit school, [:relay(:bow_bank)])
  school.advance(60s)
  school
}

test "the boat takes a minute to reach its anchor, and carries it back at 5 cm a second" {
  var school = school_sparing([:stern_bank])
  dragged = mm_dragged(school, :stern_bank)
  give(edit school, [:relay(:stern_bank)])
  school.advance(30s)
  give(edit school, [:relay(:stern_bank)])
  school.advance(30s)
  expect mm_dragged(school, :stern_bank) == dragged and school.mooring.tensions()[2] < 50
  school.advance(4s)
  expect mm_dragged(school, :stern_bank) == dragged - 200 and school.is_slipping[2]

  // The winches tend its line meanwhile.
  expect school.mooring.tensions().all(tension => tension > 1_900)
  expect mm_from(school, Vector.zero()) <= 5
  school.advance(4s)
  expect school.boat is none and not school.is_slipping[2] and mm_dragged(school, :stern_bank) == 0
}

test "relay keeps an automatic station, and otherwise holds the hull where it is" {
  var school = school_sparing([:stern_bank])
  give(edit school, [:move(0, 900), :relay(:stern_bank)])
  expect school.orders == :automatic(Vector { x: 0.0, y: 0.9 })
  school.advance(3s)
  give(edit school, [:pay(:bow_bank, 1_000), :relay(:stern_bank)])
  expect school.orders == :automatic(school.offset()) and school.offset().y > 0.1
}

test "taking over by hand calls the boat off, and leaves its anchor named where it has got to" {
  var school = school_relaying()
  give(edit school, [:holding(:bow_bank, 30_000)])
  school.advance(5s)
  dragged = mm_dragged(school, :bow_bank)
  give(edit school, [each(:stop, :pay(:bow_river, 10), :haul(:bow_river, 10))])
  school.advance(10s)
  expect school.boat is none and school.is_slipping[0] and mm_dragged(school, :bow_bank) == dragged
}

test "a reset calls the boat off, but a move, a hold or a refused order doesn't" {
  var school = school_relaying()
  give(edit school, [:move(0, 900), :hold])
  expect school.obey(:pay(:bow_bank, 40_000)) == :limit(:reserved_turns)
  expect school.obey(:haul(:bow_bank, 40_000)) == :limit(:end_of_line)
  expect held_line(school) == :bow_bank
  give(edit school, [:reset])
  expect school == School()
}

test "an anchor that the boat holds stays still while the gangway is in use" {
  var school = school_relaying()
  school.advance(5s)
  give(edit school, [:gangway_in_use])
  (dragged, boarded_at) = (mm_dragged(school, :bow_bank), school.offset())
  for _ in 0..300 {
    school.step()
    expect mm_dragged(school, :bow_bank) == dragged and mm_from(school, boarded_at) <= 50
  }

  give(edit school, [:gangway_clear])
  school.advance(1s)
  expect mm_dragged(school, :bow_bank) == dragged - 50
}

test "the boat waits while the river overloads its line, and then finishes" {
  var school = School()
  give(edit school, [:holding(:bow_bank, 1_000), :haul(:bow_bank, 5_000)])
  school.advance(50s)
  give(edit school, [
    :holding(:bow_bank, 30_000),
    :move(0, 0),
    :current(3_000, 80),
    :relay(:bow_bank),
  ])
  school.advance(120s)
  dragged = mm_dragged(school, :bow_bank)
  school.advance(20s)
  expect school.mooring.tensions()[0] > 20_000 and mm_dragged(school, :bow_bank) == dragged
  give(edit school, [:current(500, 0)])
  school.advance(200s)
  expect school.is_slipping == [false; 4] and mm_from(school, Vector.zero()) <= 5
}

test "the line that the boat carries is paid out, though another keeps the hull off its station" {
  var school = School()
  give(edit school, [:current(2_000, -126), :holding(:bow_river, 0), :holding(:stern_river, 0)])
  school.advance(90s)
  give(edit school, [
    :holding(:bow_river, 30_000),
    :holding(:stern_river, 30_000),
    :relay(:bow_river),
  ])
  school.advance(60s)
  while school.boat is not none {
    school.advance(1s)
    expect school.mooring.tensions().all(tension => tension < 14_000)
  }

  expect blocked_by_slipping(school) == [:stern_river]
}

test "whatever the commands, spared lines, alarms and the boat keep their rules" (
  start: Line,
  repairs: [(Repair, WaitSeconds); 6],
) {
  var school = school_sparing([start])
  give(edit school, [:relay(start)])
  school.advance(55s)
  for (repair, seconds) in repairs {
    _ = school.obey(match repair {
      :weaken(line, holding) => :holding(line, holding)
      :send(line) => :relay(line)
      :board => :gangway_in_use
      :clear => :gangway_clear
      :other(command) => command
    })

    for _ in 0..seconds * 10 {
      before = copy school
      school.step()
      expect school.boat is none or school.orders is :automatic(_)
      for i, line in Line.all {
        if not before.is_slipping[i] { continue }
        if not school.is_slipping[i] { expect mm_dragged(school, line) == 0 }
        if held_line(before) == line {
          moved = mm_dragged(before, line) - mm_dragged(school, line)
          expect 0 <= moved <= if before.is_gangway_in_use() { 0 } else { 5 }
        } else if before.orders is :automatic(_) {
          expect paid_out(school, line) >= paid_out(before, line)
        }
      }
    }
  }
}
