# Notes

## Rules that must always hold
1. The line on a drum plus the line paid out is always that line's full length. A winch never pays out
   its last reserved turns, and `length` never cuts into them.
2. A line's length changes only by `length` for that winch, or by `reset`. `length` never moves the
   hull or changes a tension.
3. Neither a haul nor the boat ever takes any line beyond the tension limit, or adds to the load on one
   that's overloaded.
4. While the gangway is in use, nobody can reposition the school, and the boat never moves an anchor.
5. A dragging anchor is reported, unless slack or a steep line hides it, and one that holds never is.
   Short of a `reset`, its name leaves `slipping` only when it's back where it was first laid.
6. Automatic tending never hauls in a *spared* line: one whose anchor is named in `slipping`, unless
   the boat has hold of that anchor.
7. In a steady current of up to 1 m/s, with the gangway clear and enough line, neither tending nor
   the boat stalls for good at the tension limit.
8. With the gangway clear and the river steady, tending never keeps extra load on a line that has run
   out just to get nearer the station.
9. A datagram that comes twice, or up to a minute late, never moves the school a second time.
10. Within its minute, a `stop` is carried out at most once, and never undoes the same sender's later
    `move`, `hold`, `relay` or `reset`. Any other `stop` always brakes the winches, and calls the boat
    off.
11. Within the minute, a sender's older `gangway clear` never undoes its `gangway in_use`.

A `busy` server is let off 10 and 11 for the senders that it can't remember, but still obeys a `stop`.

## Other rules
### Tending
- Once the hull is at its station, every line bears at least 2 kN (less 20 N for rounding), if the
  current is steady at up to 2 m/s and no anchor has dragged. Lines can bear less on the way there. A
  stronger cross-current can overload two lines and leave the other two slack.
- Tending hauls no line beyond its *ceiling*, and pays out any that bears more, even a spared one. The
  ceiling is 10 kN plus twice the current's pull on the hull. That's 10.9 kN in the usual current, and
  at most 17.2 kN at 1 m/s.
- While any line bears nothing and is slack by the chart, and none is spared, tending only takes up
  slack. Meanwhile it pays out only a line that's over both the ceiling and 19 kN.
- Long lines can let the hull out to the edge of its anchors, or beyond, where 2 kN on every line
  would take some over the ceiling or the tension limit. No `move` has a station there, but a `hold`
  can. Tending then asks only for what the current needs. Nothing holds a hull out there against a
  current that sets back in.

### Spared lines
- At the station, a spared line bears at most about 250 N more than the current alone needs of it, and
  nothing if the current doesn't need it. The line opposite it, at the far corner, gives up its 2 kN.
  The other two keep theirs if that costs the spared line no more, and are asked for up to 8 kN only
  where that takes a fair part of its load. A hull that's off its station can pull harder on them.
- While a line is spared, no line is paid out beyond its length at the station, unless it's over the
  ceiling or the boat holds it, and a spared line isn't paid out while it's slack. But one that's drawn
  tight against its opposite, with the hull off its station, gives up to 50 cm more. After that it
  holds the hull, even if that's more than the current would need of it.
- A winch shows `slipping` once the hull is over 2 cm from its station, its spared line is over 1 cm
  too long for that station, and nothing else will take the hull there. While another winch is out of
  line, it may not show for a spared line that the current doesn't need.

### Short lines
- A `length` may leave too little line for the station, or for a `pay` under way, whose rest is then
  dropped. That winch stops within 1 cm of its reserved turns. It shows `reserved_turns` once it has
  run out, or once the hull has got to the place that's kept instead of the station. The rules for
  spared lines then go by that place too.
- A line's *usual* tension is what tending would ask of it if the station were where the hull is. With
  a line spared, that can be the 8 kN above. While a line that has run out bears over 300 N more, any
  other line that does so too is paid out, even beyond its length at the station. But while the gangway
  is in use, tending pulls against a short line, up to the ceiling, to keep the hull where it was.
- If the station is beyond the reach of the line that the boat is carrying back, the boat tows the
  hull off it. That can follow a `hold`, or a `relay` in manual mode, far from the berth, or a
  `length`. If another line has run out too and holds the hull, the boat waits until one is longer.

### The gangway
- While it's in use, the winches never take the hull more than 5 cm from where it's kept. The river or
  a dragging anchor can, and then the winches never take it any farther. A `hold` doesn't grant another
  5 cm: the place stays if the hull is within 5 cm of it, and otherwise moves to 5 cm short of the hull.
- `gangway in_use` reports that someone is there, so it's obeyed even with a slack line, or off the
  landing. A swinging current can then carry the hull away, which shows only as `landed` being false.
  Any client's `gangway clear` ends it.

### The winches
- A `pay` or `haul` replaces that winch's unfinished order, and leaves the other winches' orders alone.
- The tension limit never stops paying out, even if that throws the load on another line, since testers
  need a way to cause that. Nor does it make a winch give way when the river overloads its line.
- `stopped_by` stays, even after a `stop`, until that winch is next turned or tended.

### Late datagrams
- A sender's latest command is the first to arrive with its highest id. So a `stop` that was obeyed
  late, or that reused an earlier command's id, is answered `ok` once, and its copies `stale`.
- A late `stop` is remembered for a minute from when it's obeyed, which can outlast its sender's
  latest command. That sender may then start its ids again, but until the `stop` is forgotten,
  another with that id or a lower one is `stale`.
- A later `gangway in_use` keeps an earlier, higher id in force. After ids 9 and, 50 seconds later, 3,
  `5 gangway clear` is `stale` until second 110. So a client that starts its ids again, and boards at
  least once a minute, must clear with a higher id, or from another socket.

### The simulation
- The bank stops a hull that's set against it.
- If the process is stalled, simulated time falls behind and doesn't catch up.
