import ./samples {
  SlackMm, SpeedFrom100To2000, SpeedUpTo1000, SpeedUpTo2000, WeakHolding, river_of, vector_of,
}
import ./sharing

pub fn give(edit school: School, commands: [Command]) {
  for command in commands { expect school.obey(command) is none }
}

pub fn mm_from(school: School, station: Vector) -> Int {
  site.to_mm((school.offset() - station).length())
}

pub fn paid_out(school: School, line: Line) -> Int { school.mooring.winches[Int(line)].paid_out_mm }

pub fn held_line(school: School) -> Line? { school.held_line() }

pub fn name_as_slipping(edit school: School, line: Line) { school.is_slipping[Int(line)] = true }

pub fn drag_anchor_to(edit school: School, line: Line, anchor: Vector) {
  school.mooring = mooring.with_anchor_at(school.mooring, line, anchor)
}

// How much longer the line is than the way to where its anchor was laid.
fn School.mm_slack(self, line: Line) -> Int {
  span = line.span(line.charted_anchor(), @mooring.position, @mooring.river.level)
  paid_out(self, line) - site.to_mm(span.length())
}

test "the school keeps its berth as the river rises or falls and the current swings" {
  var school = School()
  level = each(0, 6_000)
  give(edit school, [:level(level)])
  for bearing in [40, -40, 180, 0] {
    give(edit school, [:current(2_000, bearing)])
    for _ in 0..101 {
      school.advance(1s)
      expect mm_from(school, Vector.zero()) <= 5
      expect school.mooring.tensions().all(tension => 1_900 < tension < 15_000)
    }
  }

  expect site.to_mm(school.mooring.river.level) == level
  expect school.is_slipping == [false; 4]
}

test "a move reaches the farthest stations with every line taut" {
  var school = School()
  (along, out) = (each(-5_000, 5_000), each(-1_000, 5_000))
  give(edit school, [:move(along, out)])
  for _ in 0..90 {
    school.advance(1s)
    expect school.mooring.tensions().all(tension => 1_500 < tension < 6_000)
  }

  expect mm_from(school, vector_of((along, out))) <= 2
}

test "the lines reach every station" (along: AlongMm, out: OutMm, level: LevelMm) {
  water = River { level: to_meters(level), current: Vector.zero() }
  position = gangway.berth(water.level) + vector_of((along, out))
  expect tending.lengths_for(position, water).all(length => 1_000 <= length <= 36_000)
}

test "the school rides out a current that overloads its lines, and returns to its berth" {
  var school = School()
  give(edit school, [:current(3_000, each(60, 90, -60))])
  school.advance(120s)
  expect school.mooring.tensions().any(tension => tension > 20_000)
  expect school.stopped_by.has(:tension_limit)
  expect gangway.is_landed(school.offset())
  give(edit school, [:current(500, 0)])
  school.advance(90s)
  expect mm_from(school, Vector.zero()) <= 2 and school.stopped_by == [none; 4]
}

test "a dragging anchor is reported, and the winches make up for it" {
  var school = School()
  weak = each(Line.all)
  give(edit school, [:holding(weak, 1_000)])
  school.advance(30s)
  expect Line.all.filter(line => school.is_slipping[Int(line)]) == [weak]
  expect mm_from(school, Vector.zero()) <= 5

  give(edit school, [:holding(weak, 30_000), :pay(weak, 3_000)])
  school.advance(30s)
  expect school.is_slipping[Int(weak)]
}

test "winches turn by hand, together, at 10 cm a second" {
  start = School()
  var school = copy start
  give(edit school, [:pay(:bow_bank, 255), :haul(:stern_river, 50)])
  school.advance(1s)
  expect Line.all.map(line => paid_out(school, line) - paid_out(start, line)) == [100, 0, 0, -50]
  school.advance(10s)
  expect Line.all.map(line => paid_out(school, line) - paid_out(start, line)) == [255, 0, 0, -50]
}

test "an order past either end of the drum is refused" {
  var school = School()
  spare = 36_000 - paid_out(school, :stern_river)
  expect school.obey(:pay(:stern_river, spare + 1)) == :limit(:reserved_turns)
  expect school.obey(:haul(:stern_river, 30_000)) == :limit(:end_of_line)
  give(edit school, [:pay(:stern_river, spare)])
  school.advance(90s)
  expect school.mooring.winches[3].on_drum_mm == 4_000
}

test "a haul by hand ends at the tension limit" {
  var school = School()
  give(edit school, [:haul(:bow_bank, 10_000)])
  school.advance(60s)
  expect 19_800 < school.mooring.tensions()[0] <= 20_000
  expect school.stopped_by[0] == :tension_limit and school.orders == :manual([0; 4])
}

test "a move under way waits until the gangway is clear" {
  var school = School()
  give(edit school, [:move(0, 900), :level(3_000)])
  school.advance(3s)
  give(edit school, [:gangway_in_use])
  boarded_at = school.offset()
  expect school.obey(each(:move(0, 0), :pay(:bow_bank, 1), :haul(:bow_bank, 1), :reset))
    == :gangway_in_use
  school.advance(60s)
  expect 0.1 < boarded_at.y < 0.8 and mm_from(school, boarded_at) <= 2
  give(edit school, [:gangway_clear])
  school.advance(10s)
  expect mm_from(school, vector_of((0, 900))) <= 2
}

test "stop brakes the winches, and hold keeps the hull wherever the river has since put it" {
  var school = School()
  boarded_at = school.offset()
  give(edit school, [:gangway_in_use, :stop, :current(2_000, 0)])
  school.advance(40s)
  expect school.mooring.winches == School().mooring.winches
  drifted_to = school.offset()
  give(edit school, [:hold])
  school.advance(10s)

  // Until the gangway is clear, it's kept 5 cm back toward where boarding began.
  expect drifted_to.x > 0.1 and mm_from(school, site.move_toward(drifted_to, boarded_at, 0.05)) <= 2
  give(edit school, [:gangway_clear])
  school.advance(10s)
  expect mm_from(school, drifted_to) <= 2
}

test "no run of commands breaks the simulation, or blames an anchor that's never overcome" (
  commands: [Command; 6],
) {
  var school = School(), may_drag = [false; 4]
  for command in commands {
    _ = school.obey(command)
    if command is :holding(line, _) { may_drag[Int(line)] = true }
    school.advance(3s)
  }

  expect every i in 0..4 { may_drag[i] or not school.is_slipping[i] }
}

test "the simulation survives losing every anchor in a flood" {
  var school = School()
  for line in Line.all { give(edit school, [:holding(line, 0)]) }

  give(edit school, [:current(3_000, each(0, -90)), :level(6_000)])
  school.advance(10m)
  expect not gangway.is_landed(school.offset()) and school.is_slipping == [true; 4]
}

// Gives each command and waits that long, and then holds the hull with the gangway in use.
fn boarded_after(history: [(Command, Duration)]) -> School {
  var school = School()
  for (command, time) in history {
    _ = school.obey(command)
    school.advance(time)
  }

  give(edit school, [:gangway_in_use, :hold])
  school
}

fn expect_hull_stays_still_after(history: [(Command, Duration)]) {
  var school = boarded_after(history)
  boarded_at = school.offset()
  for _ in 0..120 {
    school.advance(1s)
    expect mm_from(school, boarded_at) <= 100
  }
}

test "taking up a slack line doesn't shift the hull under a gangway that's in use" {
  expect_hull_stays_still_after([
    (:haul(:stern_bank, 6_377), 0s),
    (:pay(:bow_bank, 7_093), 0s),
    (:current(1_069, 94), 80s),
  ])
}

test "the hull stays still whichever line was slack or tight" {
  expect_hull_stays_still_after([
    (:haul(each(Line.all), 3_000), 0s),
    (:pay(each(Line.all), 7_000), 0s),
    (:current(each(0, 1_200), each(0, 90, -90)), 80s),
  ])
}

// Runs for `time`, and returns how far the winches themselves took the hull beyond 5 cm from
// `station`. Each step is also taken with the brakes on, to see what the river would have done.
pub fn mm_shifted_by_winches(edit school: School, station: Vector, time: Duration) -> Int {
  var shift = 0.0
  for _ in 0..time.ms() / 100 {
    var braked = copy school
    give(edit braked, [:stop])
    braked.step()
    school.step()
    excused = max((braked.offset() - station).length(), 0.05)
    shift += max((school.offset() - station).length() - excused, 0.0)
  }

  site.to_mm(shift)
}

test "a current that swings while slack is taken up shifts the hull, but the winches don't" {
  var school =
    boarded_after([(:hold, 60s), (:current(2_221, -159), 1s), (:pay(:stern_bank, 8_991), 32s)])
  boarded_at = school.offset()
  var braked = copy school
  give(edit braked, [:stop])
  braked.advance(10s)
  expect mm_shifted_by_winches(edit school, boarded_at, 10s) == 0
  expect 1_000 < mm_from(school, boarded_at) < mm_from(braked, boarded_at)
  expect mm_shifted_by_winches(edit school, boarded_at, 90s) == 0
  expect mm_from(school, boarded_at) <= 2
}

// This drags bow_river's anchor and then pays out its line, so that the drag hides some slack.
const hidden_slack_history: List<(Command, Duration)> = [
  (:haul(:bow_river, 1_800), 31s),
  (:current(543, -63), 16s),
  (:haul(:stern_river, 6_617), 21s),
  (:holding(:bow_river, 363), 24s),
  (:pay(:bow_river, 8_025), 31s),
]

// Unchecked, the planned turns would shift the hull by 1.7 m in the second case.
test "slack that a dragged anchor hides doesn't let the winches shift the hull under the gangway" {
  (history, swings): (List<(Command, Duration)>, List<Command>) = each(
    (
      [
        (:current(154, -20), 18s),
        (:holding(:stern_river, 241), 3s),
        (:holding(:stern_bank, 2_200), 0s),
        (:pay(:stern_bank, 6_404), 12s),
        (:pay(:bow_bank, 5_382), 24s),
      ],
      [:current(154, -20); 3],
    ),
    (hidden_slack_history, [:current(543, -63), :current(341, 45), :current(43, -83)]),
  )
  var school = boarded_after(history)
  boarded_at = school.offset()
  for swing in swings {
    give(edit school, [swing])
    for _ in 0..400 {
      school.step()
      expect mm_from(school, boarded_at) <= 50
    }
  }

  // The winches weren't just stopped. They've taken up the slack and brought the hull back.
  // A line opposite a spared one bears nothing, so it's as slack as the hull is off its station.
  expect mm_from(school, boarded_at) <= 5
  expect Line.all.all(line => school.is_slipping[Int(line)] or school.mm_slack(line) <= 5)
}

test "repeating hold doesn't let the winches walk the hull away under the gangway" {
  var school = boarded_after(hidden_slack_history)
  boarded_at = school.offset()
  repeated: List<Command> = each([:hold], [:stop, :hold])
  for _ in 0..120 {
    give(edit school, repeated)
    school.advance(1s)
    expect mm_from(school, boarded_at) <= 50
  }
}

test "only the river shifts the hull under the gangway, whatever the lines and the anchors do" (
  tight: Line,
  slack: (Line, SlackMm),
  weak: (Line, WeakHolding)?,
  first: (SpeedMmPerSecond, Bearing),
  second: (SpeedMmPerSecond, Bearing),
  level: LevelMm,
) {
  var school = boarded_after([
    (:current(first.0, first.1), 0s),
    (:haul(tight, 2_000), 10s),
    (if weak is some((line, holding)) { :holding(line, holding) } else { :stop }, 10s),
    (:pay(slack.0, slack.1), 40s),
  ])
  boarded_at = school.offset()
  give(edit school, [:current(second.0, second.1), :level(level)])
  expect mm_shifted_by_winches(edit school, boarded_at, 60s) == 0
}

// How far from `boarded_at` the winches are free to take the hull, in meters.
fn School.reach_from(self, boarded_at: Vector) -> F64 {
  station = @boarding_station else panic("the gangway is in use")
  (station - boarded_at).length() + max((@offset() - station).length(), 0.05)
}

test "no command lets the winches take the hull any farther from where boarding began" (
  slack: (Line, SlackMm),
  weak: (Line, WeakHolding),
  current: (SpeedMmPerSecond, Bearing),
  commands: [Command; 8],
) {
  var school = boarded_after([(:holding(weak.0, weak.1), 10s), (:pay(slack.0, slack.1), 20s)])
  boarded_at = school.offset()
  give(edit school, [:current(current.0, current.1)])
  for command in commands {
    if command is :gangway_clear { continue }
    school.advance(3s)
    reach = school.reach_from(boarded_at)
    _ = school.obey(command)
    expect site.to_mm(school.reach_from(boarded_at) - reach) <= 0
  }
}

test "an anchor is named once it has dragged 25 cm and never before 5 cm, in any river" (
  station: (AlongMm, OutMm),
  level: LevelMm,
  current: (SpeedMmPerSecond, Bearing),
  holdings: [WeakHolding?; 4],
  is_braked: Bool,
) {
  var school = School()
  give(edit school, [:move(station.0, station.1), :level(level), :current(current.0, current.1)])
  school.advance(60s)
  if is_braked { give(edit school, [:stop]) }
  for line in Line.all {
    if holdings[Int(line)] is some(holding) { give(edit school, [:holding(line, holding)]) }
  }

  for _ in 0..600 {
    school.step()
    for line in Line.all {
      dragged = mooring.mm_dragged(school.mooring, line)
      if dragged >= 250 { expect school.is_slipping[Int(line)] }
      if dragged < 50 { expect not school.is_slipping[Int(line)] }
    }
  }
}

test "an anchor that gives way is named within half a minute, at any level and in any current" {
  var school = School()
  give(edit school, [:level(each(0, 6_000)), :current(2_000, each(0, 90, 180, -90))])
  school.advance(400s)
  weak = each(Line.all)
  give(edit school, [:holding(weak, 1_000)])
  school.advance(30s)
  expect Line.all.filter(line => school.is_slipping[Int(line)]) == [weak]
}

test "in a current of up to 2 m/s, tending ends at the station with 2 kN on every line" (
  tight: Line,
  slack: (Line, SlackMm),
  storm: (SpeedMmPerSecond, Bearing),
  station: (AlongMm, OutMm),
  level: LevelMm,
  current: (SpeedUpTo2000, Bearing),
) {
  var school = School()
  for line in Line.all { give(edit school, [:holding(line, 1_000_000)]) }

  give(edit school, [:haul(tight, 2_000), :pay(slack.0, slack.1)])
  give(edit school, [:level(level), :current(storm.0, storm.1)])
  school.advance(70s)
  give(edit school, [:move(station.0, station.1), :current(current.0, current.1)])
  school.advance(340s)
  expect mm_from(school, vector_of(station)) <= 2
  expect school.mooring.tensions().all(tension => 1_980 <= tension <= 20_000)
}

test "a cross-current that overloads two lines leaves the other two slack, until it eases" {
  var school = School()
  give(edit school, [:current(3_000, 90)])
  school.advance(120s)
  tensions = school.mooring.tensions()
  for line in [Line.bow_bank, :stern_bank] {
    expect tensions[Int(line)] > 20_000 and school.stopped_by[Int(line)] == :tension_limit
  }

  expect [Line.bow_river, :stern_river].all(line => tensions[Int(line)] == 0)
  give(edit school, [:current(2_000, 90)])
  school.advance(60s)
  expect school.mooring.tensions().all(tension => 1_980 <= tension <= 20_000)
}

// Drags these anchors by hand until they're named, makes their ground good, and tends the berth.
pub fn school_sparing(lines: [Line]) -> School {
  var school = School()
  for line in lines { give(edit school, [:holding(line, 1_000), :haul(line, 400)]) }

  school.advance(10s)
  for line in lines { give(edit school, [:holding(line, 30_000)]) }

  give(edit school, [:move(0, 0)])
  school.advance(10s)
  expect Line.all.filter(line => school.is_slipping[Int(line)]) == lines
  school
}

pub fn blocked_by_slipping(school: School) -> List<Line> {
  Line.all.filter(line => school.stopped_by[Int(line)] == :slipping)
}

test "sparing keeps the station with little on a spared line, or else says which is too long" (
  spared: (Line, Line?),
  station: (AlongMm, OutMm),
  level: LevelMm,
  current: (SpeedFrom100To2000, Bearing),
) {
  lines = Line.all.filter(line => line == spared.0 or line == spared.1)
  var school = school_sparing(lines)
  give(edit school, [:level(level), :current(current.0, current.1), :move(station.0, station.1)])
  for _ in 0..420 {
    before = copy school
    school.advance(1s)
    expect lines.all(line => paid_out(school, line) >= paid_out(before, line))
  }

  missed_by = mm_from(school, vector_of(station))
  needs = sharing.tensions_for(school.mooring.position, school.mooring.river, [true; 4])
  for i, tension in school.mooring.tensions() {
    need = site.nearest_int(needs[i])
    expect tension <= max(need + 4_000, 10_000)

    // Far off the station, one spared line may have to hold the hull in place of the other.
    if school.is_slipping[i] and (lines.size == 1 or missed_by <= 700) {
      expect tension <= need + 400
    }
  }

  if blocked_by_slipping(school).is_empty() {
    expect missed_by <= 50
  } else {
    expect missed_by >= 20
  }

  expect blocked_by_slipping(school).all(line => lines.has(line))
}

test "one spared line isn't loaded because another is too long for the station" {
  var school = school_sparing([:bow_bank, :bow_river])
  give(edit school, [:level(5_339), :current(400, 2), :move(4_000, 4_000)])
  school.advance(400s)
  expect school.stopped_by[0] == :slipping
    and school.mooring.tensions().all(tension => tension < 400)
}

test "with an anchor lost, tending holds the hull about as near as the brakes would" {
  var school = School()
  (along, out) = each((0, 0), (4_000, 4_000), (-4_000, -1_000))
  give(edit school, [:move(along, out), :current(1_000, each(0, 150))])
  school.advance(70s)
  lost = each(Line.all)
  give(edit school, [:holding(lost, 0)])
  while not school.is_slipping[Int(lost)] { school.step() }

  var braked = copy school
  give(edit braked, [:stop])
  braked.advance(200s)
  school.advance(200s)
  station = vector_of((along, out))
  expect mm_from(school, station) <= mm_from(braked, station) + 300
  expect school.mooring.tensions().all(tension => tension <= 10_000)
}

test "in still water, a spared line is blocked if it would have to tow the hull" {
  var school = school_sparing([:bow_bank])
  give(edit school, [:current(0, 0), :move(3_000, 3_000)])
  school.advance(60s)
  expect mm_from(school, vector_of((3_000, 3_000))) <= 5 and blocked_by_slipping(school).is_empty()
  give(edit school, [:move(-3_000, -1_000)])
  school.advance(120s)
  expect blocked_by_slipping(school) == [:bow_bank]
}

test "a spared line is left slack, but can be hauled by hand" {
  var school = school_sparing([:stern_bank])
  start = paid_out(school, :stern_bank)
  give(edit school, [:pay(:stern_bank, 2_000)])
  school.advance(20s)
  give(edit school, [:move(0, 900)])
  school.advance(30s)
  expect paid_out(school, :stern_bank) == start + 2_000
  expect mm_from(school, vector_of((0, 900))) <= 5
  give(edit school, [:haul(:stern_bank, 500)])
  school.advance(5s)
  expect paid_out(school, :stern_bank) == start + 1_500
}

test "an anchor that slips under the gangway is spared without shifting the hull" {
  var school = School()
  weak = each(Line.all)
  give(edit school, [:gangway_in_use, :holding(weak, 1_000)])
  for _ in 0..300 {
    school.step()
    expect mm_from(school, Vector.zero()) <= 50
  }

  expect school.is_slipping[Int(weak)] and school.mooring.tensions()[Int(weak)] < 500
}

pub fn mm_dragged(school: School, line: Line) -> Int { mooring.mm_dragged(school.mooring, line) }

// The boat has just got hold of bow_bank's anchor, which has dragged well over a meter.
fn school_relaying() -> School {
  var school = School()
  give(edit school, [:holding(:bow_bank, 0), :current(1_000, 0)])
  school.advance(100s)
  give(edit school, [:relay(:bow_bank)])
  school.advance(60s)
  school
}

test "the boat takes a minute to reach its anchor, and carries it back at 5 cm a second" {
  var school = school_sparing([:stern_bank])
  dragged = mm_dragged(school, :stern_bank)
  give(edit school, [:relay(:stern_bank)])
  school.advance(30s)
  give(edit school, [:relay(:stern_bank)])
  school.advance(30s)
  expect mm_dragged(school, :stern_bank) == dragged and school.mooring.tensions()[2] < 50
  school.advance(4s)
  expect mm_dragged(school, :stern_bank) == dragged - 200 and school.is_slipping[2]

  // The winches tend its line meanwhile.
  expect school.mooring.tensions().all(tension => tension > 1_900)
  expect mm_from(school, Vector.zero()) <= 5
  school.advance(4s)
  expect school.boat is none and not school.is_slipping[2] and mm_dragged(school, :stern_bank) == 0
}

test "relay keeps an automatic station, and otherwise holds the hull where it is" {
  var school = school_sparing([:stern_bank])
  give(edit school, [:move(0, 900), :relay(:stern_bank)])
  expect school.orders == :automatic(Vector { x: 0.0, y: 0.9 })
  school.advance(3s)
  give(edit school, [:pay(:bow_bank, 1_000), :relay(:stern_bank)])
  expect school.orders == :automatic(school.offset()) and school.offset().y > 0.1
}

test "taking over by hand calls the boat off, and leaves its anchor named where it has got to" {
  var school = school_relaying()
  give(edit school, [:holding(:bow_bank, 30_000)])
  school.advance(5s)
  dragged = mm_dragged(school, :bow_bank)
  give(edit school, [each(:stop, :pay(:bow_river, 10), :haul(:bow_river, 10))])
  school.advance(10s)
  expect school.boat is none and school.is_slipping[0] and mm_dragged(school, :bow_bank) == dragged
}

test "a reset calls the boat off, but a move, a hold or a refused order doesn't" {
  var school = school_relaying()
  give(edit school, [:move(0, 900), :hold])
  expect school.obey(:pay(:bow_bank, 40_000)) == :limit(:reserved_turns)
  expect school.obey(:haul(:bow_bank, 40_000)) == :limit(:end_of_line)
  expect held_line(school) == :bow_bank
  give(edit school, [:reset])
  expect school == School()
}

test "an anchor that the boat holds stays still while the gangway is in use" {
  var school = school_relaying()
  school.advance(5s)
  give(edit school, [:gangway_in_use])
  (dragged, boarded_at) = (mm_dragged(school, :bow_bank), school.offset())
  for _ in 0..300 {
    school.step()
    expect mm_dragged(school, :bow_bank) == dragged and mm_from(school, boarded_at) <= 50
  }

  give(edit school, [:gangway_clear])
  school.advance(1s)
  expect mm_dragged(school, :bow_bank) == dragged - 50
}

test "the boat waits while the river overloads its line, and then finishes" {
  var school = School()
  give(edit school, [:holding(:bow_bank, 1_000), :haul(:bow_bank, 5_000)])
  school.advance(50s)
  give(edit school, [
    :holding(:bow_bank, 30_000),
    :move(0, 0),
    :current(3_000, 80),
    :relay(:bow_bank),
  ])
  school.advance(120s)
  dragged = mm_dragged(school, :bow_bank)
  school.advance(20s)
  expect school.mooring.tensions()[0] > 20_000 and mm_dragged(school, :bow_bank) == dragged
  give(edit school, [:current(500, 0)])
  school.advance(200s)
  expect school.is_slipping == [false; 4] and mm_from(school, Vector.zero()) <= 5
}

// Commands that often weaken an anchor or send the boat, each with a wait.
type Repair = weaken(Line, WeakHolding) | send(Line) | board | clear | other(Command)
type WaitSeconds = Int where 0 <= it <= 40

test "whatever the commands, spared lines, alarms and the boat keep their rules" (
  start: Line,
  repairs: [(Repair, WaitSeconds); 6],
) {
  var school = school_sparing([start])
  give(edit school, [:relay(start)])
  school.advance(55s)
  for (repair, seconds) in repairs {
    _ = school.obey(match repair {
      :weaken(line, holding) => :holding(line, holding)
      :send(line) => :relay(line)
      :board => :gangway_in_use
      :clear => :gangway_clear
      :other(command) => command
    })

    for _ in 0..seconds * 10 {
      before = copy school
      school.step()
      expect school.boat is none or school.orders is :automatic(_)
      for i, line in Line.all {
        if not before.is_slipping[i] { continue }
        if not school.is_slipping[i] { expect mm_dragged(school, line) == 0 }
        if held_line(before) == line {
          moved = mm_dragged(before, line) - mm_dragged(school, line)
          expect 0 <= moved <= if before.is_gangway_in_use() { 0 } else { 5 }
        } else if before.orders is :automatic(_) {
          expect paid_out(school, line) >= paid_out(before, line)
        }
      }
    }
  }
}

test "the line that the boat carries is paid out, though another keeps the hull off its station" {
  var school = School()
  give(edit school, [:current(2_000, -126), :holding(:bow_river, 0), :holding(:stern_river, 0)])
  school.advance(90s)
  give(edit school, [
    :holding(:bow_river, 30_000),
    :holding(:stern_river, 30_000),
    :relay(:bow_river),
  ])
  school.advance(60s)
  while school.boat is not none {
    school.advance(1s)
    expect school.mooring.tensions().all(tension => tension < 14_000)
  }

  expect blocked_by_slipping(school) == [:stern_river]
}

// Pays out four long lines, so that the current takes the hull out from among its anchors. Each is
// left a meter to spare, since tending pays a line out to ease it.
fn school_adrift(speed: SpeedMmPerSecond, bearing: Bearing) -> School {
  var school = School()
  give(edit school, [:current(speed, bearing)])
  for line in Line.all {
    give(edit school, [
      :length(line, 60_000),
      :pay(line, HandTurnMm(55_000 - paid_out(school, line))),
    ])
  }

  school.advance(350s)
  expect mm_from(school, Vector.zero()) > 25_000
  school
}

test "a hull that long lines have let out from among its anchors is brought back" {
  (bearing, later_speed, later_bearing): (Bearing, SpeedMmPerSecond, Bearing) =
    each((0, 500, 0), (90, 0, 0), (45, 2_000, -135), (-150, 200, 120))
  var school = school_adrift(500, bearing)
  give(edit school, [:current(later_speed, later_bearing), :move(0, 0)])
  school.advance(900s)
  expect mm_from(school, Vector.zero()) <= 2
  expect school.mooring.tensions().all(tension => 1_980 <= tension <= 20_000)
}

test "hold keeps a hull that hangs on two long lines where it is" {
  var school = school_adrift(1_000, each(0, 45))
  held_at = school.offset()
  give(edit school, [:hold])
  school.advance(500s)
  expect mm_from(school, held_at) <= 5 and school.mooring.tensions().all(tension => tension < 4_000)
}

// From the gangway's hinge. Lines of 60 m reach all these places, some of them beyond the anchors.
pub type FarAlongMm = Int where -22_000 <= it <= 22_000
pub type FarOutMm = Int where 3_000 <= it <= 36_000

// A school that's been let out to this place by hand, on long lines that only just reach it.
pub fn school_at(
  place: (FarAlongMm, FarOutMm),
  level: LevelMm,
  current: (SpeedUpTo1000, Bearing),
) -> School {
  water = river_of(level, current.0, current.1)
  position = vector_of(place)
  lengths = tending.lengths_under([0.0; 4], position, water, [0.0; 4])
  winches = for_each_line(line => Winch(lengths[Int(line)], 60_000))
  School { mooring: Mooring(water, position, winches), orders: :manual([0; 4]), river_goal: water }
}

// Runs until the winches and the boat have come to rest, or for half an hour. In almost still
// water, a hull on a spared line never quite rests.
pub fn run_to_rest(edit school: School) {
  for _ in 0..180 {
    before = copy school
    school.advance(10s)
    has_moved = Line.all.any(line => (paid_out(school, line) - paid_out(before, line)).abs() > 2)
    if not has_moved and school.boat is none and school.mooring.river == before.mooring.river {
      return
    }
  }
}

test "in a current of up to 1 m/s, the hull is held anywhere without strain, and comes home" (
  place: (FarAlongMm, FarOutMm),
  level: LevelMm,
  current: (SpeedUpTo1000, Bearing),
) {
  var school = school_at(place, level, current)
  give(edit school, [:hold])
  school.advance(30s)
  expect school.mooring.tensions().all(tension => tension < 18_000)
  give(edit school, [:move(0, 0)])
  run_to_rest(edit school)
  expect mm_from(school, Vector.zero()) <= 2 and school.stopped_by == [none; 4]
}

test "in a current of up to 1 m/s, three lines bring the hull near its berth from anywhere" (
  spared: Line,
  place: (FarAlongMm, FarOutMm),
  level: LevelMm,
  current: (SpeedUpTo1000, Bearing),
) {
  var school = school_at(place, level, current)
  name_as_slipping(edit school, spared)
  give(edit school, [:move(0, 0)])
  run_to_rest(edit school)
  expect mm_from(school, Vector.zero()) <= 5_000
  expect school.mooring.tensions().all(tension => tension < 10_000)
}

type DraggedMm = Int where -15_000 <= it <= 15_000

test "in a current of up to 1 m/s, no dragged anchor has tending strain a line or the boat wait" (
  dragged: Line,
  from_hull: (DraggedMm, DraggedMm),
  place: (FarAlongMm, FarOutMm),
  level: LevelMm,
  current: (SpeedUpTo1000, Bearing),
) {
  var school = school_at(place, level, current)
  anchor = school.mooring.position + vector_of(from_hull)
  drag_anchor_to(edit school, dragged, anchor)
  name_as_slipping(edit school, dragged)
  give(edit school, [:move(0, 0), :relay(dragged)])
  mm_to_carry = mm_dragged(school, dragged)
  for _ in 0..16 {
    school.advance(10s)
    expect school.mooring.tensions().all(tension => tension < 19_500)
  }

  // The boat has had hold of the anchor for 100 seconds.
  expect mm_dragged(school, dragged) <= max(mm_to_carry - 4_900, 0)
}

// Cuts the line back so that no more of it can be paid out.
fn School.cut_short(edit self, line: Line) {
  give(edit self, [:length(line, FullLengthMm(paid_out(self, line) + 4_000))])
}

test "tending stops at a short line's reserved turns, and carries on once it's longer" {
  var school = School()
  short = each(Line.bow_river, :stern_river)
  school.cut_short(short)
  give(edit school, [:level(6_000)])
  school.advance(450s)
  expect school.mooring.winches[Int(short)].on_drum_mm == 4_000
  expect school.stopped_by[Int(short)] == :reserved_turns and school.is_slipping == [false; 4]
  expect not school.reaches_within(school.offset().length() - 0.05, Vector.zero())
  expect school.mooring.tensions().all(tension => tension < 3_000)
  give(edit school, [:length(short, 40_000)])
  school.advance(30s)
  expect mm_from(school, Vector.zero()) <= 2 and school.stopped_by == [none; 4]
}

test "a spared line gives way to an opposite that's too short for the station" {
  var school = school_sparing([:bow_bank])
  give(edit school, [:level(6_000)])
  var sound = copy school
  sound.advance(450s)
  school.cut_short(:stern_river)
  school.advance(450s)
  expect school.stopped_by[3] == :reserved_turns
  expect paid_out(school, :bow_bank) > paid_out(sound, :bow_bank) + 100
  expect school.mooring.tensions()[0] < 6_000
}

test "the boat tows the hull by a line that's too short, and a spared one gives way" {
  var school = School()
  dragged: List<Line> = each([:bow_bank], [:bow_bank, :stern_river])
  for line in dragged {
    give(edit school, [:holding(line, 1_000), :haul(line, 4_000)])
  }

  school.advance(50s)
  for line in dragged { give(edit school, [:holding(line, 30_000)]) }

  give(edit school, [:move(0, 0), :relay(:bow_bank)])
  school.cut_short(:bow_bank)
  for _ in 0..2_000 {
    school.step()
    expect school.mooring.tensions().all(tension => tension <= 20_000)
  }

  expect school.stopped_by[0] == :reserved_turns and school.boat is none
  give(edit school, [:length(:bow_bank, 40_000)])
  school.advance(120s)
  expect school.boat is none and not school.is_slipping[0] and school.stopped_by[0] is none
}

fn School.is_at_reserved_turns(self, line: Line) -> Bool {
  @mooring.winches[Int(line)].on_drum_mm < 4_010
}

// Whether the lines reach any place at this distance from `station`, at their usual tensions.
fn School.reaches_within(self, meters: F64, station: Vector) -> Bool {
  any degrees in 0..360 {
    angle = F64(degrees).to_radians()
    place = @berth() + station + Vector { x: angle.cos(), y: angle.sin() }.scale(meters)
    lengths = tending.lengths_for(place, @mooring.river)
    every i, drum in @mooring.winches { lengths[i] <= drum.length_mm - 4_000 }
  }
}

type SpareMm = Int where 0 <= it <= 3_000

test "short lines take the hull as near its station as they reach, and bear nothing extra for it" (
  cuts: [(Line, SpareMm); 2],
  spared: Line?,
  ordered: (AlongMm, OutMm),
  level: LevelMm,
  current: (SpeedUpTo1000, Bearing),
) {
  var school = if spared is some(line) { school_sparing([line]) } else { School() }
  for (line, spare) in cuts {
    give(edit school, [:length(line, FullLengthMm(paid_out(school, line) + 4_000 + spare))])
  }

  give(edit school, [:level(level), :current(current.0, current.1), :move(ordered.0, ordered.1)])
  run_to_rest(edit school)
  station = vector_of(ordered)
  missed_by = (school.offset() - station).length()
  expect school.orders == :automatic(station)
  if spared is none and missed_by > 0.1 {
    expect not school.reaches_within(missed_by - 0.1, station)
    expect school.stopped_by.has(:reserved_turns)
  }

  // The usual tensions are those that hold the hull in the same place with line to spare.
  var unhindered = copy school
  give(edit unhindered, Line.all.map(line => Command.length(line, 60_000)) + [:hold])
  unhindered.advance(20s)
  for i, line in Line.all {
    // The river itself can draw two opposite lines tight.
    if not school.is_at_reserved_turns(line) or school.is_at_reserved_turns(line.opposite()) {
      continue
    }

    expect school.mooring.tensions()[i] <= unhindered.mooring.tensions()[i] + 700
  }
}

test "the station gives way to a short line only once the gangway is clear" {
  var school = School()
  school.cut_short(:bow_river)
  give(edit school, [:gangway_in_use, :level(6_000)])
  expect mm_shifted_by_winches(edit school, Vector.zero(), 420s) == 0
  expect mm_from(school, Vector.zero()) < 900 and school.stopped_by[1] == :reserved_turns
  give(edit school, [:gangway_clear])
  school.advance(60s)
  expect school.mooring.tensions().all(tension => tension < 3_000)
  expect school.stopped_by[1] == :reserved_turns
}

test "a line that has run out is relieved while spared ones keep the hull off its station" {
  var school = School()
  give(edit school, [:holding(:bow_bank, 1_000), :holding(:bow_river, 0)])
  school.advance(40s)
  give(edit school, [:holding(:bow_bank, 30_000), :holding(:bow_river, 30_000)])
  give(edit school, [:move(5_000, 5_000), :level(0)])
  school.advance(120s)
  give(edit school, [:current(1_000, 90), :move(5_000, -1_000)])
  school.advance(300s)
  expect blocked_by_slipping(school) == [:bow_bank, :bow_river]
    and school.mooring.tensions()[2] > 4_500
  school.cut_short(:stern_bank)
  school.advance(60s)

  // The current alone pulls with 3.6 kN.
  expect school.mooring.tensions().all(tension => tension < 3_600)
}
