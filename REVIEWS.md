# Reviews

## 2027-01-09, at 65386b8

### What was tried
All of it was on the built server, over UDP.
- Over 10,000 random runs: lines cut short or let out to 60 m, hard hauls by hand, one to four
  dragging anchors, `relay`, the gangway, and currents up to 3 m/s. Nothing panicked, and in the 711
  runs that mixed all of these, no request took over a second.
- Odd words and numbers, bytes that aren't UTF-8, the largest id, 512 and 513 bytes, the edge of the
  reserve, late and repeated commands, and 30 senders at once. All were answered as README.md says.

Each case below starts on a fresh server with `--paused`, and sends its commands with rising ids.
"Wait" is that many seconds of `advance`. "Long lines" is `length WINCH 60000` for all four winches.
All four bugs use `length`, and some 3,400 runs like the first two on 40 m lines showed no stall.

### Bugs
1. **Tending stalls for good against the bank, with a line overloaded, in a gentle current.**
   - Input: long lines, `level 6000`, `haul bow_bank 16000`, `pay bow_river 27000`,
     `pay stern_bank 34000`, `pay stern_river 27000`, wait 400, `move 0 0`, wait 4800.
   - Right: the hull returns to its berth. README.md excuses only a strong cross-current, a short
     line or a spared one. The current is the usual `500 0`, and no anchor is named.
   - Seen: it stays at (-15878, -8562), with 23976 N on `bow_bank`, which is never paid out. The
     other three bear 0 or 1 N and show `tension_limit`. Nothing changes in the last hour, and
     `current 0 0` doesn't free it. After `pay bow_bank 500`, the same `move` gets there.
   - 3 of 1,591 such runs stalled in currents of up to 1.2 m/s, and 3 of 1,169 others at 2 m/s.
2. **With one line spared, tending stalls 24 m from the station, with two lines pulling against each
   other up to the tension limit.**
   - Input: long lines, `current 500 90`, `pay bow_bank 34000`, `pay bow_river 27000`,
     `pay stern_bank 34000`, `pay stern_river 27000`, wait 400, `holding bow_bank 0`, `hold`, wait 60,
     `holding bow_bank 30000`, `current 500 0`, `move 0 0`, wait 4500.
   - Right: README.md says that "the others hold the hull near the station". Without the `hold`, they
     bring it to (1296, 1295), with under 3 kN on every line.
   - Seen: it stays at (19410, 13732), with 16334 N on `stern_bank` and 19936 N on `stern_river`, in
     a current that pulls with 450 N. Nothing changes in the last hour. `relay bow_bank` frees it.
3. **Tending puts up to twice the load on a short line that NOTES.md says it can.**
   - Input: `length bow_bank 25819`, `length stern_river 32532`, `level 6000`, `move -5000 5000`,
     wait 900.
   - Right: "about 10 kN on the short line and its opposite". A tester would set `holding` by that.
   - Seen: 19370 N and 19718 N on those two lines, and they stay there.
   - One short line is enough if another is spared. `holding bow_bank 1000`, wait 60,
     `holding bow_bank 30000`, `length bow_river 32509`, `level 6000`, `move 5000 5000`, wait 900
     leaves 15009 N on `bow_river`.
4. **An anchor under a steep line drags 67 cm and isn't named.**
   - Input: long lines, `pay bow_bank 34000`, `pay stern_bank 34000`, `pay stern_river 26000`,
     `level 6000`, wait 400, `haul bow_river 25000`, wait 300, `holding bow_river 0`, wait 75,
     `holding bow_river 30000`, wait 3600.
   - Right: `slipping` names `bow_river`. NOTES.md's rule 5 is that a dragging anchor is reported, and
     README.md expects that by 25 cm. Its only stated blind spot is slack, and this line bears 19656 N.
   - Seen: `slipping` is empty, though `measured_mm` is 675 mm from `expected_mm`. `anchor_slip_mm`
     is 42, so this does follow README.md's formula. The hull is almost over the anchor.

### Known gaps, for the owner to decide
NOTES.md allows each of these, but they could hurt.
- **Should tending go on pulling against a spared line that's too short?** It drags the anchor that
  it's meant to spare. After `holding bow_bank 1000`, wait 60, `length bow_bank 26000`,
  `move 5000 5000`, wait 900, `anchor_slip_mm` is 6892. Without the `length`, it stays at 66.
- **Should `length` be accepted without a word if the station then needs more line?** It shows only
  later, as `reserved_turns`. `holding bow_river 5000`, `length bow_river 32600`, `level 6000`,
  wait 900 drags that anchor 56 cm, with no `move` given.
- **Should the boat relay an anchor whose line is too short for the station?** After
  `holding bow_bank 1000`, wait 60, `holding bow_bank 30000`, `length bow_bank 26000`,
  `move 5000 5000`, `relay bow_bank`, wait 900, the anchor is back, but the hull is 6.7 m from its
  station.

Also seen, but not called a bug: if an anchor has dragged *away* from the berth, which long lines
allow, the hull comes back slowly, with no `stopped_by` to say why. One return took 22 minutes to
reach the landing, against 8 with a sound anchor.

## 2027-01-09, at cfb1498

### What was tried
This review looked where the one above didn't: at 40 m lines, the boat, and the real clock. No random
run used `length`. The cases are written as above, and all of it was on the built server.
- About 18,000 random runs: `relay` after short and long drags, anchors reeled in by hand, storms,
  almost still water, and boarding with a spared line or the boat out. A spared line's load was
  compared with what the current needs, worked out separately. Nothing panicked, and but for the bug
  below, these found nothing wrong.
- Without `--paused`: floods of polls, junk and oversized datagrams, an empty datagram, clients that
  vanish, a stalled process, a port in use, and `stop` or SIGTERM behind 100 `advance`s. The clock kept
  time through the floods. The `stop` waited 4 seconds for its turn.
- Ids that start again on either side of the server's minute.

### Bugs
1. **After a flood has dragged both bank anchors, `relay` can stall for good, in a gentle current.**
   - Input: `holding bow_bank 5000`, `holding stern_bank 5000`, `current 3000 90`, wait 600,
     `current 500 0`, wait 60, `holding bow_bank 30000`, `holding stern_bank 30000`, wait 300,
     `relay bow_bank`, wait 4200.
   - Right: the anchor is laid again and leaves `slipping`, as it does if the flood lasts 300 seconds.
     README.md says that the boat carries it back "while the winches tend its line". NOTES.md lets the
     boat wait for good only if the station is beyond that line's reach, but the station is the berth.
   - Seen: tending hauls `bow_bank` in from 21629 mm to 1518 mm, until it bears 19949 N and shows
     `tension_limit`. It's never paid out, so the boat waits. `relaying` stays `bow_bank`, the hull stays
     at (-6458, 9108), and nothing changes in the last hour.
   - `move 0 0`, `length bow_bank 60000` and `current 0 0` don't free it. `hold` does, and so does
     `move 5000 5000`.
   - 15 of 790 random floods that were followed by `relay` ended so. Each had two or more weak anchors,
     and the stuck one was a bank anchor, with over 20 m of `anchor_slip_mm`.

### Known gaps, for the owner to decide
README.md or NOTES.md allows each of these, but they could hurt.
- **Should a client that restarts on the same port be able to stop the winches?** After
  `100 move 0 3000`, `1 stop` is `stale` for a minute, and the move goes on.
- **Should an older `gangway clear` undo a newer `gangway in_use` from such a client?** Send
  `100 level 2000`, and 50 real seconds later `1 gangway clear` (`stale`) and `2 gangway in_use` (`ok`).
  A copy of `1 gangway clear`, 11 seconds after that, is `ok` and frees the gangway. README.md says that
  `gangway in_use` makes older commands `stale`, but that fails if its own id was old.
- **Should an old copy of `gangway in_use` still count once its sender has cleared it?** After
  `1 gangway in_use`, `2 gangway clear` and `3 move 0 3000`, a copy of the first halts the move until
  someone sends `gangway clear` again. The owner had the same thing changed for `stop`.
- **Should `move` be accepted if a spared line would then keep the hull from coming back?** After
  `holding bow_bank 1000`, wait 60, `holding bow_bank 30000`, `move 5000 5000`, wait 300, `move 0 0`,
  wait 900, the hull is 1.8 m from its berth and off the landing. The anchor had slipped only 66 mm.
