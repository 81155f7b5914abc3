# Notes

## Open questions
- Should each `gangway in_use` have a minute of its own? The ticket says that older clears are `stale`
  for a minute after one, and also that this ends a minute after the sender's last. So a later
  `gangway in_use` keeps an earlier, higher id in force, which is the safer reading: after ids 9 and,
  50 seconds later, 3, `5 gangway clear` is `stale` until second 110. A client that starts its ids
  again and boards at least once a minute must clear with a higher id, or from another socket.

## Rules that must always hold
1. A winch never pays out its last reserved turns of line, and `length` never cuts into them.
2. A winch never hauls its own line, or any other, beyond the tension limit.
3. Nobody can reposition the school while the gangway is in use.
4. The line on a drum plus the line paid out is always that line's full length.
5. A dragging anchor is reported, unless slack or a steep line hides it, and one that holds never is.
6. A datagram that comes twice, or up to a minute late, never moves the school a second time.
7. Within its minute, a `stop` is carried out at most once, and never undoes the same sender's later
   `move`, `hold`, `relay` or `reset`. A `busy` server is let off for the senders that it can't
   remember.
8. Any other `stop` always brakes the winches, and calls the boat off.
9. Automatic tending never hauls in a *spared* line: one whose anchor is named in `slipping`, unless
   the boat has hold of that anchor.
10. Short of a `reset`, a name leaves `slipping` only when that anchor is back where it was first laid.
11. The boat never moves an anchor while the gangway is in use, and never takes a line beyond the
    tension limit.
12. `length` never moves the hull or changes a tension.
13. A line's length changes only by `length` for that winch, or by `reset`.
14. Within the minute, a sender's older `gangway clear` never undoes its `gangway in_use`. A `busy`
    server is let off for the senders that it can't remember.
15. In a steady current of up to 1 m/s, with the gangway clear and enough line, neither tending nor
    the boat stalls for good at the tension limit.
16. With the gangway clear and the river steady, tending never keeps extra load on a line that has run
    out just to get nearer the station.

## Other rules
- Automatic tending brings every line to at least 2 kN (less 20 N for rounding) once the hull is at
  its station, if the current is steady at up to 2 m/s and no anchor has dragged. Lines can bear less
  on the way there. A stronger cross-current can overload two lines and leave the other two slack.
- Tending's *ceiling* is 10 kN plus twice the current's pull on the hull. That's 10.9 kN in the usual
  current, and at most 17.2 kN at 1 m/s. Tending hauls no line beyond it, and pays out any that
  bears more, even a spared one.
- Long lines can let the hull out to the edge of its anchors, or beyond, where 2 kN on every line
  would take some over the ceiling or the tension limit. No `move` has a station there, but a `hold`
  can. Tending then asks only for what the current needs. Nothing holds a hull out there against a
  current that sets back in.
- While any line bears nothing and is slack by the chart, and none is spared, automatic tending only
  takes up slack. Meanwhile it pays out only a line that's over both the ceiling and 19 kN.
- At the station, a spared line is left at most about 250 N more than the current alone needs of it,
  and nothing if the current doesn't need it. The line opposite it, at the far corner, gives up its
  2 kN. The other two keep theirs if that costs the spared line no more.
- Those two are asked for more than 2 kN, up to 8 kN, only where that takes a fair part of the load
  off a spared line. A hull that's off its station can pull harder on them.
- A winch shows `slipping` once the hull is over 2 cm from its station, its spared line is over 1 cm
  too long for that station, and nothing else will take the hull there. Like any `stopped_by`, it
  stays after a `stop` until that winch is next turned or tended. While another winch is out of line,
  it may not show for a spared line that the current doesn't need.
- While a line is spared, no line is paid out beyond its length at the station, unless it's over
  the ceiling or the boat holds it. But a spared line that's drawn tight against its opposite, while
  the hull is off its station, gives up to 50 cm more. After that it holds the hull, even if that's
  more than the current would need of it.
- A spared line that's slack isn't paid out until it's taut again.
- If the station is beyond the reach of the line that the boat is carrying back, the boat tows the
  hull off it. That can follow a `hold`, or a `relay` in manual mode, far from the berth, or a
  `length`. If another line has run out too and holds the hull, the boat waits until one is longer.
- While the gangway is in use, the winches never take the hull more than 5 cm from where it's kept.
  The river or a dragging anchor can, and then the winches never take it any farther.
- A `hold` while the gangway is in use doesn't grant another 5 cm. If the hull is within 5 cm of
  where it's kept, that place stays. If it's farther, it's then kept 5 cm back toward that place.
- `gangway in_use` reports that someone is there, so it's obeyed even with a slack line, or off the
  landing. A swinging current can then carry the hull away, which shows only as `landed` being false.
- There's one gangway and one flag, so any client's `gangway clear` ends any other's `gangway in_use`.
- A `pay` or `haul` replaces that winch's unfinished order, and leaves the other winches' orders alone.
- A `length` is accepted even if it leaves too little line for a `pay` under way, or for the station.
  That winch then stops within 1 cm of its reserved turns, and shows `reserved_turns`. The rest of
  the `pay` is dropped.
- A line's *usual* tension is what tending would ask of it if the station were where the hull is. With
  a line spared, that can be the 8 kN above. While a line that has run out bears over 300 N more,
  any other line that does so too is paid out, even beyond its length at the station.
- While the station has given way, the rules for a spared line go by the place that's kept instead. A
  line that's too short for the station shows `reserved_turns` once it has run out, or once the hull
  has got to that place.
- The station doesn't give way while the gangway is in use. Tending then pulls against a short line,
  up to the ceiling, to keep the hull where it was.
- A haul is also stopped if it would add to the load on a line that's already overloaded.
- Paying out is never stopped by the tension limit, even if it throws the load on another line.
  Testers need a way to cause that.
- A winch holds when the river alone overloads its line, and the line is reported as overloaded.
- A sender's latest command is the first to arrive with its highest id. So a `stop` that was obeyed
  late, or that reused an earlier command's id, is answered `ok` once, and its copies `stale`.
- A late `stop` is remembered for a minute from when it's obeyed, which can outlast its sender's
  latest command. That sender may then start its ids again, but until the `stop` is forgotten,
  another with that id or a lower one is `stale`.
- The bank stops a hull that's set against it.
- If the process is stalled, simulated time falls behind and doesn't catch up.
