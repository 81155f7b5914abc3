// Bringing the hull home from where long lines have let it go.
import server/scenarios
import ../main { with_paused_server }
import ../site { Line }
import ./client { give, is_hull_near, poll, skip, winch_numbers }

with scenarios

fn lengthen_every_line() {
  for i, line in Line.all { give("rigger", ["{i} length {line.name} 60000"]) }
}

test "a hull that was hauled against the bank comes home" {
  set_time_limit(120s)
  with_paused_server(() => {
    lengthen_every_line()
    give("a", ["1 level 6000", "2 haul bow_bank 16000", "3 pay bow_river 27000"])
    give("a", ["4 pay stern_bank 34000", "5 pay stern_river 27000"])
    skip(400)
    give("a", ["6 move 0 0"])
    skip(1_800)
    expect is_hull_near(0, 0, within_mm: 50) and winch_numbers("tension_n").all(n => n <= 3_000)
  })
}

test "with a long line spared, the others bring the hull near its station" {
  set_time_limit(120s)
  with_paused_server(() => {
    lengthen_every_line()
    give("a", ["1 current 500 90", "2 pay bow_bank 34000", "3 pay bow_river 27000"])
    give("a", ["4 pay stern_bank 34000", "5 pay stern_river 27000"])
    skip(400)
    give("a", ["6 holding bow_bank 0", "7 hold", "8 advance 60", "9 holding bow_bank 30000"])
    give("a", ["10 current 500 0", "11 move 0 0"])
    skip(2_400)
    expect is_hull_near(0, 0, within_mm: 2_500) and winch_numbers("tension_n").all(n => n <= 9_000)
    expect poll("slipping") == `["bow_bank"]` and winch_numbers("paid_out_mm")[0] >= 55_819
  })
}

// The anchor drags beyond the hull, so its line is taut where the chart shows it to be slack.
test "the hull comes home though an anchor has dragged unnamed under a steep line" {
  with_paused_server(() => {
    lengthen_every_line()
    give("a", ["1 pay bow_bank 34000", "2 pay stern_bank 34000", "3 pay stern_river 26000"])
    give("a", ["4 level 2624", "5 current 408 138"])
    skip(400)
    give("a", ["6 haul bow_river 25932"])
    skip(300)
    give("a", ["7 holding bow_river 0"])
    skip(66)
    give("a", ["8 holding bow_river 30000", "9 current 0 0", "10 move 0 0"])
    skip(900)
    expect poll("slipping") == "[]"
    expect is_hull_near(0, 0, within_mm: 50) and winch_numbers("tension_n").all(n => n <= 3_000)
  })
}
