# Notes

## Open questions
- **May the winches turn at all while the gangway is in use?** Braked lines would tighten as the
  river rises, so automatic tending goes on, but only to keep the hull where it is. Moving the hull
  and turning a winch by hand both count as repositioning.
- **May people board while a line is slack?** `gangway in_use` is always obeyed. If a line was left
  slack by hand, a current that swings before it's taken up can carry the hull off the landing. The
  winches can't prevent that, and the status only shows it as `landed` being false.
- **Should a winch give way when the river alone overloads its line?** The spec only forbids
  hauling. Giving way to a steady flood would lose the gangway and ease nothing, so the winch holds,
  and the line is reported as overloaded.
- **Should paying out stop before it overloads another line?** The spec only forbids hauling, so it
  doesn't. In `current 3000 0`, `pay bow_bank 8000` puts 28 kN on the other bow line.
- **May any client clear the gangway?** There's one flag for all senders, so one client's
  `gangway clear` ends another's `gangway in_use`. Each could instead have to clear its own.
- **Should a `busy` server remember `stop` and `gangway in_use`?** It obeys them but keeps no record,
  so that its memory is bounded. If it has room again when that sender's older `gangway clear`
  arrives, the gangway is freed. That takes 100,000 senders on this machine.
- **Does anyone need to reach the server from another machine?** The spec has no sign-in, and a UDP
  sender can be forged, so it listens on the loopback address only.
- **What are the real site's measurements?** The spec gives none, so ours are invented.

## Rules that must always hold
1. A winch never pays out its last reserved turns of line.
2. A winch never hauls its own line, or any other, beyond the tension limit.
3. Nobody can reposition the school while the gangway is in use.
4. The line on a drum plus the line paid out is always that line's full length.
5. A dragging anchor is reported, and one that holds never is.
6. A datagram that comes twice, or up to a minute late, never moves the school a second time.
7. Within its minute, a `stop` is carried out at most once, and never undoes the same sender's later
   `move`, `hold` or `reset`. A `busy` server is let off for the senders that it can't remember.
8. Any other `stop` always brakes the winches.

## Other rules
- Automatic tending brings every line to at least 2 kN (less 20 N for rounding) once the hull is at
  its station, if the current is steady at up to 2 m/s and no anchor has dragged. Lines can bear less
  on the way there. A stronger cross-current can overload two lines and leave the other two slack.
- While the chart shows any line to be slack, automatic tending only takes up slack.
- While the gangway is in use, the winches never take the hull more than 5 cm from where it's kept.
  The river or a dragging anchor can, and then the winches never take it any farther.
- A `hold` while the gangway is in use doesn't grant another 5 cm. If the hull is within 5 cm of
  where it's kept, that place stays. If it's farther, it's then kept 5 cm back toward that place.
- A `pay` or `haul` replaces that winch's unfinished order, and leaves the other winches' orders alone.
- A haul is also stopped if it would add to the load on a line that's already overloaded.
- Paying out is never stopped by the tension limit, even if it throws the load on another line.
- A sender's latest command is the first to arrive with its highest id. So a `stop` that was obeyed
  late, or that shared its id with another command, is answered `ok` once and then `stale`.
- A late `stop` is remembered for a minute from when it's obeyed. A sender that starts its ids again
  within that minute has its other commands accepted, but not a `stop` with that id or a lower one.
- The bank stops a hull that's set against it.
- If the process is stalled, simulated time falls behind and doesn't catch up.
