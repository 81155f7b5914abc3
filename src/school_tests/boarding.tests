// Keeping the hull still while the gangway is in use.
import ../mooring
import ../river { Bearing, LevelMm, SpeedMmPerSecond }
import ../samples { SlackMm, WeakHolding, vector_of }
import ../school { Command, School, give, mm_from, mm_shifted_by_winches, paid_out }
import ../site { Line, Vector }

// This drags bow_river's anchor and then pays out its line, so that the drag hides some slack.
const hidden_slack_history: List<(Command, Duration)> = [
  (:haul(:bow_river, 1_800), 31s),
  (:current(543, -63), 16s),
  (:haul(:stern_river, 6_617), 21s),
  (:holding(:bow_river, 363), 24s),
  (:pay(:bow_river, 8_025), 31s),
]

// Gives each command and waits that long, and then holds the hull with the gangway in use.
fn boarded_after(history: [(Command, Duration)]) -> School {
  var school = School()
  for (command, time) in history {
    _ = school.obey(command)
    school.advance(time)
  }

  give(edit school, [:gangway_in_use, :hold])
  school
}

fn expect_hull_stays_still_after(history: [(Command, Duration)]) {
  var school = boarded_after(history)
  boarded_at = school.offset()
  for _ in 0..120 {
    school.advance(1s)
    expect mm_from(school, boarded_at) <= 100
  }
}

// How much longer the line is than the way to where its anchor was laid.
fn School.mm_slack(self, line: Line) -> Int {
  span = line.span(line.charted_anchor(), @mooring.position, @mooring.river.level)
  paid_out(self, line) - site.to_mm(span.length())
}

// How far from `boarded_at` the winches are free to take the hull, in meters.
fn School.reach_from(self, boarded_at: Vector) -> F64 {
  station = @boarding_station else panic("the gangway is in use")
  (station - boarded_at).length() + max((@offset() - station).length(), 0.05)
}

test "a move under way waits until the gangway is clear" {
  var school = School()
  give(edit school, [:move(0, 900), :level(3_000)])
  school.advance(3s)
  give(edit school, [:gangway_in_use])
  boarded_at = school.offset()
  expect school.obey(each(:move(0, 0), :pay(:bow_bank, 1), :haul(:bow_bank, 1), :reset))
    == :gangway_in_use
  school.advance(60s)
  expect 0.1 < boarded_at.y < 0.8 and mm_from(school, boarded_at) <= 2
  give(edit school, [:gangway_clear])
  school.advance(10s)
  expect mm_from(school, vector_of((0, 900))) <= 2
}

test "stop brakes the winches, and hold keeps the hull wherever the river has since put it" {
  var school = School()
  boarded_at = school.offset()
  give(edit school, [:gangway_in_use, :stop, :current(2_000, 0)])
  school.advance(40s)
  expect school.mooring.winches == School().mooring.winches
  drifted_to = school.offset()
  give(edit school, [:hold])
  school.advance(10s)

  // Until the gangway is clear, it's kept 5 cm back toward where boarding began.
  expect drifted_to.x > 0.1 and mm_from(school, site.move_toward(drifted_to, boarded_at, 0.05)) <= 2
  give(edit school, [:gangway_clear])
  school.advance(10s)
  expect mm_from(school, drifted_to) <= 2
}

test "taking up a slack line doesn't shift the hull under a gangway that's in use" {
  expect_hull_stays_still_after([
    (:haul(:stern_bank, 6_377), 0s),
    (:pay(:bow_bank, 7_093), 0s),
    (:current(1_069, 94), 80s),
  ])
}

test "the hull stays still whichever line was slack or tight" {
  expect_hull_stays_still_after([
    (:haul(each(Line.all), 3_000), 0s),
    (:pay(each(Line.all), 7_000), 0s),
    (:current(each(0, 1_200), each(0, 90, -90)), 80s),
  ])
}

test "a current that swings while slack is taken up shifts the hull, but the winches don't" {
  var school =
    boarded_after([(:hold, 60s), (:current(2_221, -159), 1s), (:pay(:stern_bank, 8_991), 32s)])
  boarded_at = school.offset()
  var braked = copy school
  give(edit braked, [:stop])
  braked.advance(10s)
  expect mm_shifted_by_winches(edit school, boarded_at, 10s) == 0
  expect 1_000 < mm_from(school, boarded_at) < mm_from(braked, boarded_at)
  expect mm_shifted_by_winches(edit school, boarded_at, 90s) == 0
  expect mm_from(school, boarded_at) <= 2
}

// Unchecked, the planned turns would shift the hull by 1.7 m in the second case.
test "slack that a dragged anchor hides doesn't let the winches shift the hull under the gangway" {
  (history, swings): (List<(Command, Duration)>, List<Command>) = each(
    (
      [
        (:current(154, -20), 18s),
        (:holding(:stern_river, 241), 3s),
        (:holding(:stern_bank, 2_200), 0s),
        (:pay(:stern_bank, 6_404), 12s),
        (:pay(:bow_bank, 5_382), 24s),
      ],
      [:current(154, -20); 3],
    ),
    (hidden_slack_history, [:current(543, -63), :current(341, 45), :current(43, -83)]),
  )
  var school = boarded_after(history)
  boarded_at = school.offset()
  for swing in swings {
    give(edit school, [swing])
    for _ in 0..400 {
      school.step()
      expect mm_from(school, boarded_at) <= 50
    }
  }

  // The winches weren't just stopped. They've taken up the slack and brought the hull back.
  // A line opposite a spared one bears nothing, so it's as slack as the hull is off its station.
  expect mm_from(school, boarded_at) <= 5
  expect Line.all.all(line => school.is_slipping[Int(line)] or school.mm_slack(line) <= 5)
}

test "repeating hold doesn't let the winches walk the hull away under the gangway" {
  var school = boarded_after(hidden_slack_history)
  boarded_at = school.offset()
  repeated: List<Command> = each([:hold], [:stop, :hold])
  for _ in 0..120 {
    give(edit school, repeated)
    school.advance(1s)
    expect mm_from(school, boarded_at) <= 50
  }
}

test "only the river shifts the hull under the gangway, whatever the lines and the anchors do" (
  tight: Line,
  slack: (Line, SlackMm),
  weak: (Line, WeakHolding)?,
  first: (SpeedMmPerSecond, Bearing),
  second: (SpeedMmPerSecond, Bearing),
  level: LevelMm,
) {
  var school = boarded_after([
    (:current(first.0, first.1), 0s),
    (:haul(tight, 2_000), 10s),
    (if weak is some((line, holding)) { :holding(line, holding) } else { :stop }, 10s),
    (:pay(slack.0, slack.1), 40s),
  ])
  boarded_at = school.offset()
  give(edit school, [:current(second.0, second.1), :level(level)])
  expect mm_shifted_by_winches(edit school, boarded_at, 60s) == 0
}

test "no command lets the winches take the hull any farther from where boarding began" (
  slack: (Line, SlackMm),
  weak: (Line, WeakHolding),
  current: (SpeedMmPerSecond, Bearing),
  commands: [Command; 8],
) {
  var school = boarded_after([(:holding(weak.0, weak.1), 10s), (:pay(slack.0, slack.1), 20s)])
  boarded_at = school.offset()
  give(edit school, [:current(current.0, current.1)])
  for command in commands {
    if command is :gangway_clear { continue }
    school.advance(3s)
    reach = school.reach_from(boarded_at)
    _ = school.obey(command)
    expect site.to_mm(school.reach_from(boarded_at) - reach) <= 0
  }
}
