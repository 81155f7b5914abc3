// When a late or repeated `gangway in_use` or `gangway clear` is obeyed.
import server/scenarios { wait }
import ../main { with_paused_server }
import ./client { ask, give, is_gangway_in_use }

with scenarios

test "an old copy of gangway in_use is obeyed" {
  with_paused_server(() => {
    give("a", ["1 gangway in_use", "2 gangway clear", "1 gangway in_use"])
    expect is_gangway_in_use()
  })
}

test "a late clear doesn't free the gangway, though its sender's ids have started again" {
  with_paused_server(() => {
    give("a", ["100 level 2000"])
    wait(50s)
    expect ask("a", "1 gangway clear") == "stale" and ask("a", "2 gangway in_use") == "ok"
    wait(11s)
    expect ask("a", "1 gangway clear") == "stale" and is_gangway_in_use()
    expect ask("a", "3 move 0 3000") == "gangway_in_use"
    expect ask("a", "4 gangway clear") == "ok" and not is_gangway_in_use()
  })
}

test "a clear is stale up to its sender's highest in_use, but another sender's isn't" {
  with_paused_server(() => {
    give("a", ["100 level 2000"])
    wait(50s)
    give("a", ["9 gangway in_use", "3 gangway in_use"])
    wait(11s)
    expect ask("a", "5 gangway clear") == "stale" and ask("a", "9 gangway clear") == "stale"
    expect is_gangway_in_use()
    expect ask("b", "1 gangway clear") == "ok" and not is_gangway_in_use()
  })
}

test "a repeated clear is answered as before, but doesn't undo an in_use that came between" {
  with_paused_server(() => {
    give("a", ["5 gangway clear", "5 gangway in_use", "5 gangway clear"])
    expect is_gangway_in_use()
  })
}

test "older clears are stale until a minute after their sender's last in_use" {
  with_paused_server(() => {
    give("a", ["9 gangway in_use"])
    wait(50s)
    give("a", ["3 gangway in_use"])

    // This command also has the server forget what's old.
    wait(59s)
    give("b", ["1 level 2000"])
    expect ask("a", "5 gangway clear") == "stale" and is_gangway_in_use()
    wait(1s)
    expect ask("a", "1 gangway clear") == "ok" and not is_gangway_in_use()
  })
}
