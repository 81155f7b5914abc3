// What a poll reports. The names of these fields are part of the protocol.
import json { Json }
import ./anchor_watch
import ./gangway
import ./mooring { Readings, tension_limit }
import ./school { School }
import ./site { Line, Vector, to_mm }
import ./winch { Limit }

pub type Degrees = Decimal(2)
pub type Mode = automatic | manual

// Downstream, and away from the bank.
pub data Pair { along: Int, out: Int }

pub data RiverStatus { level_mm: Int, current_mm_s: Pair }
pub data GangwayStatus { angle_deg: Degrees, landed: Bool, in_use: Bool }

// Each position is an offset from the berth.
pub data HullStatus { station_mm: Pair?, expected_mm: Pair, measured_mm: Pair }

pub data WinchStatus {
  name: Line,
  tension_n: Int,
  overloaded: Bool,
  length_mm: Int,
  paid_out_mm: Int,
  on_drum_mm: Int,
  anchor_slip_mm: Int,
  stopped_by: Limit?,
}

pub data Status is Json {
  time_ms: Int,
  mode: Mode,
  river: RiverStatus,
  gangway: GangwayStatus,
  hull: HullStatus,
  winches: List<WinchStatus>,
  slipping: List<Line>,
  relaying: Line?,
}

pub fn status_of(school: School) -> Status {
  claim result.gangway.in_use == school.is_gangway_in_use()
  claim result.winches.size == 4 and every i, reported in result.winches {
    reported.tension_n == school.mooring.tensions()[i]
      and reported.overloaded == (reported.tension_n > 20_000)
      and reported.length_mm == school.mooring.winches[i].length_mm
      and reported.paid_out_mm == school.mooring.winches[i].paid_out_mm
  }

  readings = school.mooring.readings()
  water = readings.river
  Status {
    time_ms: school.elapsed.ms(),
    mode: if school.orders is :automatic(_) { :automatic } else { :manual },
    river: RiverStatus { level_mm: to_mm(water.level), current_mm_s: pair_of(water.current) },
    gangway: GangwayStatus {
      angle_deg: Degrees.units(site.nearest_int(gangway.angle(water.level) * 100.0)),
      landed: gangway.is_landed(school.offset()),
      in_use: school.is_gangway_in_use(),
    },
    hull: HullStatus {
      station_mm: if school.orders is :automatic(station) { pair_of(station) } else { none },
      expected_mm: pair_of(anchor_watch.expected_position(readings) - school.berth()),
      measured_mm: pair_of(school.offset()),
    },
    winches: Line.all.map(line => winch_status(readings, line, school.stopped_by[Int(line)])),
    slipping: Line.all.filter(line => school.is_slipping[Int(line)]),
    relaying: school.boat?.line,
  }
}

fn winch_status(readings: Readings, line: Line, stopped_by: Limit?) -> WinchStatus {
  claim result.on_drum_mm + result.paid_out_mm == result.length_mm and result.on_drum_mm >= 4_000

  drum = readings.winches[Int(line)]
  tension = readings.tensions[Int(line)]
  WinchStatus {
    name: line,
    tension_n: tension,
    overloaded: tension > tension_limit,
    length_mm: drum.length_mm,
    paid_out_mm: drum.paid_out_mm,
    on_drum_mm: drum.on_drum_mm,
    anchor_slip_mm: to_mm(anchor_watch.slip(readings, line)),
    stopped_by,
  }
}

fn pair_of(vector: Vector) -> Pair { Pair { along: to_mm(vector.x), out: to_mm(vector.y) } }
