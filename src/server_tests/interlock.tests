// What waits or is refused while the gangway is in use.
import tasks
import server/scenarios
import ../main { with_paused_server }
import ./client { ask, give, is_hull_near, poll, skip, winch_numbers }

with scenarios

test "no client can reposition the school while another has the gangway in use" {
  with_paused_server(() => {
    expect ask("door", "1 gangway in_use") == "ok"
    for i, command in ["move 0 2000", "pay bow_bank 10", "haul stern_river 10", "reset"] {
      expect ask("helm", "{i} {command}") == "gangway_in_use"
    }

    expect poll("gangway") == `{"angle_deg":-5.74,"landed":true,"in_use":true}`
    expect ask("door", "2 gangway clear") == "ok"
    expect ask("helm", "5 move -500 2000") == "ok" and ask("helm", "6 advance 30") == "ok"
    at = `{"along":-500,"out":2000}`
    expect poll("hull") == "\{\"station_mm\":{at},\"expected_mm\":{at},\"measured_mm\":{at}}"
    expect poll("gangway") == `{"angle_deg":-5.74,"landed":false,"in_use":false}`
  })
}

test "a pay under way waits until the gangway is clear" {
  with_paused_server(() => {
    give("a", ["1 pay bow_bank 500", "2 advance 2", "3 gangway in_use", "4 advance 10"])
    expect winch_numbers("paid_out_mm")[0] == 22_019
    give("a", ["5 gangway clear", "6 advance 10"])
    expect winch_numbers("paid_out_mm")[0] == 22_319
  })
}

test "the gangway can be in use off its landing, and then keeps the hull there" {
  with_paused_server(() => {
    give("a", ["1 move 0 3000", "2 advance 60", "3 gangway in_use"])
    expect poll("gangway").ends_with(`"landed":false,"in_use":true}`)
    expect ask("a", "4 move 0 0") == "gangway_in_use"
    skip(60)
    expect is_hull_near(0, 3_000, within_mm: 0)
  })
}

test "a move that races with boarding never shifts the hull" {
  with_paused_server(() => {
    requests = ["1 move 0 5000", "1 gangway in_use", "1 haul bow_bank 2000"]
    replies = simulate(only: [], () => tasks.map_index(3, i => ask("client-{i}", requests[i])))
    expect replies[1] == "ok" and ask("a", "1 advance 10") == "ok"
    expect poll("hull").ends_with(`"measured_mm":{"along":0,"out":0}}`)
  })
}
