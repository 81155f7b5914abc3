# Floating school mooring winches

A floating school has to stay beside its gangway while the river rises and the current swings. This
UDP server simulates the four winches that hold it there, so that its builders can test their
monitoring software. You raise the river, swing the current or weaken an anchor. The server balances
the hull on its elastic lines and works the winches by itself, which is called *tending*. It reports
the tensions, the gangway's angle and any anchor that appears to be slipping.

## Try it
Build the server and start it:

    stet build
    tmp/main --port 9000 --paused

It listens on 127.0.0.1, prints `ready`, and saves nothing. Time runs in steps of 100 ms. With
`--paused` it passes only when you send `advance`, so that a test repeats exactly, and without that
flag it also follows the real clock.

In another terminal, run this client with `python3`. It raises the river, and then weakens an anchor.

```python
import itertools, json, socket

client = socket.socket(socket.AF_INET, socket.SOCK_DGRAM)
client.settimeout(2)
ids = itertools.count(1)

def ask(request):
    client.sendto(f"{next(ids)} {request}".encode(), ("127.0.0.1", 9000))
    return json.loads(client.recv(2048))

def poll():
    status = ask("status")["status"]
    print("level", status["river"]["level_mm"], "gangway", status["gangway"])
    print("  tensions", [winch["tension_n"] for winch in status["winches"]])
    print("  slipping", status["slipping"])

poll()

ask("level 4000")  # The river takes 200 seconds to rise by 2 m.
for _ in range(4):
    ask("advance 60")
poll()

ask("holding bow_river 1000")  # This anchor now holds less than its line pulls.
ask("advance 30")
poll()
```

On a server that has just started, it prints this:

```text
level 2000 gangway {'angle_deg': -5.74, 'landed': True, 'in_use': False}
  tensions [2377, 2255, 1998, 2007]
  slipping []
level 4000 gangway {'angle_deg': 5.74, 'landed': True, 'in_use': False}
  tensions [2335, 2299, 2005, 1994]
  slipping []
level 4000 gangway {'angle_deg': 5.74, 'landed': True, 'in_use': False}
  tensions [2263, 245, 0, 1993]
  slipping ['bow_river']
```

As the river rises, the gangway tilts up and stays on its landing, and the winches keep about 2 kN on
every line. Once the weak anchor drags, the server names it and takes the load off its line.

## The status
The reply to `status` has these fields under `"status"`. The bow points upstream, and the winches are
`bow_bank`, `bow_river`, `stern_bank` and `stern_river`, in that order. Positions are in millimeters
*along* (downstream) and *out* from the *berth*, where the gangway's foot is in the middle of its
landing. The *station* is the position that automatic tending is to keep.

| Field | Meaning |
|-|-|
| `time_ms`, `mode` | Simulated time, and `automatic` or `manual`. |
| `river` | `level_mm`, and `current_mm_s` as `along` and `out`. |
| `gangway` | `angle_deg` (negative if it leads down to the deck), `in_use`, and `landed` (the hull is within 1 m of its berth each way). |
| `hull` | `measured_mm`, `expected_mm` (where it would be if no anchor had moved), and in automatic mode the ordered `station_mm`. |
| `winches` | Each one's `name`, `tension_n`, `overloaded` (over the tension limit of 20 kN), `length_mm` (its line's full length), `paid_out_mm`, `on_drum_mm` and `anchor_slip_mm`. If its latest turn was blocked, `stopped_by` is `tension_limit`, `reserved_turns`, `end_of_line` or `slipping`. |
| `slipping` | The anchors that appear to have dragged since they were last laid. |
| `relaying` | The winch whose anchor the boat is out for. It's absent while the boat is in. |

An anchor's slip is how far its line, stretched by the measured tension, falls short of where the
anchor was laid. It's named at over 5 cm if the hull is more than 2 cm from its expected position,
and otherwise at over 20 cm. The detector sees only the instruments, so slack in a line hides slip.
So does a steep line: an anchor that's almost under its fairlead can drag well over 25 cm unnamed.

## Requests
A request is one datagram: a whole number as its id, and then one of the lines below, where WINCH is
a winch's name. A datagram with no id, or of more than 512 bytes, gets no reply.

| Request | What it does |
|-|-|
| `ping`, `status` | Checks that the server is there, or polls it. |
| `move ALONG OUT` | Goes to a station and keeps it automatically. ALONG is -5000 to 5000, and OUT is -1000 to 5000. |
| `hold` | Automatically keeps the hull where it is now, or within 5 cm of that while the gangway is in use. |
| `pay WINCH MM`, `haul WINCH MM` | Turns one winch by 1 to 40000 mm, and ends automatic tending. A haul ends early at the tension limit. |
| `stop` | Brakes all the winches, and ends automatic tending. |
| `relay WINCH` | Sends the boat to lay that slipping anchor again. In manual mode it also starts automatic tending, as `hold` does. |
| `gangway in_use`, `gangway clear` | While it's in use, `move`, `pay`, `haul`, `relay` and `reset` are refused, and the boat and orders under way wait until it's clear. Automatic tending keeps the hull where it was. |
| `level MM` | Takes the river to 0 to 6000 mm above low water, at 10 mm a second. It starts at 2000. |
| `current SPEED DEGREES` | Swings the current to 0 to 3000 mm/s, by 50 mm/s each second. DEGREES is -180 to 180, where 0 is downstream and 90 is out. It starts at `500 0`. |
| `holding WINCH NEWTONS` | Sets the pull, 0 to 1000000, above which that anchor drags. It starts at 30000. |
| `length WINCH MM` | Sets that line's full length, 10000 to 60000 mm, even while the gangway is in use. What's paid out stays as it is, and the drum has the rest, which must be at least 4 m. It starts at 40000. |
| `advance SECONDS` | Skips ahead by 1 to 60 seconds. |
| `reset` | Starts the simulation again. |

The reply is a line of JSON, such as `{"id":1,"ok":true}` or `{"id":2,"ok":false,"error":"stale"}`.

| Error | Why |
|-|-|
| `unknown_command`, `bad_argument` | The words aren't one of the lines above, or a value is out of range. A `relay` without exactly one winch is `bad_argument`. |
| `gangway_in_use` | Someone is on the gangway. |
| `reserved_turns`, `end_of_line` | The order or the `length` would leave less than 4 m on the drum, or less than 1 m paid out. |
| `not_slipping` | The anchor to relay isn't named in `slipping`. |
| `boat_busy` | The boat is out for another anchor. If it's out for this one, the answer is `ok` and nothing changes. |
| `stale` | This sender has already sent a command with that id, or a higher one. |
| `busy` | 100,000 other senders have sent commands in the last minute or two. |

Give each command a higher id than the last, and if no reply comes, send it again unchanged. The
details are under [Late and repeated datagrams](#late-and-repeated-datagrams).

## Sparing an anchor, and laying it again
A line is *spared* while its anchor is named in `slipping`, unless the boat has hold of that anchor.
Automatic tending never hauls it in, even if it's slack, and leaves it little more load than the
current needs of it at the station. The other lines may bear less than their usual 2 kN for that.
If the station can't be kept without hauling it, its winch shows `stopped_by` as `slipping`, and the
others hold the hull near the station. You can still `haul` it by hand.

After `relay`, the boat takes 60 seconds to reach the anchor. It then holds it, so that it can't
drag, and carries it straight back to where it was first laid at 5 cm a second, while the winches
tend its line. It waits whenever carrying would overload a line or add to an overload. Once the
anchor is back, its name leaves `slipping`. Its `holding` is unchanged, so it can drag again.

`stop`, `reset`, or an accepted `pay` or `haul` calls the boat off. Except after `reset`, the anchor
is left where it has got to, and is still named.

## A line that's too short
If a line is too short for the station, the station gives way. Tending holds the hull about as near to
it as the lines reach at their usual tensions, spared or not, even if that loses the landing. If the
river leaves no such place, it holds the hull about where the short lines bear least. The short line's
winch shows `reserved_turns`, `station_mm` stays as ordered, and tending goes on to the station once
the line is long enough. The station doesn't give way while the gangway is in use.

## Late and repeated datagrams
The server remembers the latest command from each address and port for a minute, even across a
`reset`, and answers a repeat without carrying it out again. The minute runs from the first copy, so
stop resending before it ends, and keep to one socket. A poll or a malformed request can have any id,
and doesn't use it up.

`gangway in_use` is always obeyed, even late or twice. A `stop` is obeyed however late it is, unless
in the last minute the server has carried out one of these from the same sender:
- a `stop` with the same id or a higher one
- a `move`, `hold`, `relay` or `reset` with a higher id. One that was refused doesn't count.

Then the `stop` changes nothing, and is answered `ok` if it repeats that sender's latest command,
and otherwise `stale`.

Once a sender's `gangway in_use` is obeyed, its `gangway clear` with the same id or a lower one changes
nothing, and is answered in that same way. This ends a minute after that sender's last
`gangway in_use`.

A server that's `busy` obeys `stop` and `gangway in_use` but doesn't remember them, so it obeys their
copies too, and they don't make an older command `stale`.

## The model
The hull is 12 m by 6 m, and the gangway is 10 m long. Each line starts 40 m long, has five reserved
turns of 0.8 m, and stretches 5% at the tension limit of 20 kN. Winches run at 10 cm a second. The
hull doesn't turn or have momentum, lines don't sag, and the instruments have no noise. A strong
cross-current can overload a line by itself, and then the winches may be unable to reach a station.
In a current of up to 1 m/s, tending pays a line out before it can stall at the tension limit.

NOTES.md has the rules that must always hold, and the finer ones that this page leaves out.

## The code
- `hull` and `balance` have the physics, and `mooring` and `winch` enforce the limits.
- `school` follows commands and works the `boat`, and `anchor_watch` looks for slip.
- `planner` is the way into automatic tending. It chooses between ordinary `tending` and `sparing`,
  whose tensions come from `sharing`. `reach` has the station give way to a short line, and `strain`
  has tending's limits on tension.
- `protocol`, `status`, `senders` and `simulator` answer requests.

Those modules are in src/, with their own tests beside them. The tests in src/school_tests/ run the
simulation, those in src/server_tests/ run the whole server on a simulated network, and test/run.py
runs the built program. `stet test --scripts` runs them all, and `stet prove` checks the proofs.

## What's proved
These hold for every request that the server answers, and for every step, whether it's taken in real
time or by `advance`. A rule marked *checked* holds because the server tries each turn or carry on a
copy first, and drops it if it's unsafe. What's proved is that no step skips that check.

### Lines and tensions
- The line on a drum plus the line paid out is always that line's `length_mm`, and at least 4 m stays
  on the drum.
- A line's length changes only to what a `length` for that winch asks for, or to 40 m by `reset`.
  `length` leaves the hull, the tensions, what's paid out, the orders, the boat and the alarms as
  they are.
- A winch that hauls ends that step with at most 20 kN on its line. Hauling never takes another line
  over 20 kN, or adds to the load on one that's over already (*checked*). The river, or paying out,
  can still overload a line.
- Tensions are only read once the hull has been settled on the lines as they are, and a poll reports
  those same tensions. That settling balances the forces, and the tensions' values, are only tested.

### Slipping anchors and the boat
- Once an anchor is named in `slipping`, automatic tending never shortens its line, unless the boat
  has hold of that anchor. When an anchor is named, and when the boat gets hold of it, are only tested.
- Carrying an anchor never takes a line over 20 kN, or adds to the load on one that's over already
  (*checked*).
- Short of a `reset`, a name leaves `slipping` only when that anchor is just where it was first laid.
  That the boat gets it there, and that the name then leaves, are only tested.

### The gangway
- `gangway in_use` always takes effect, and only `gangway clear` ends it.
- While it's in use, `move`, `pay`, `haul`, `relay` and `reset` change nothing, and no winch turns by
  hand. As time passes the boat gets no nearer to its anchor, and an anchor that it holds stays still.
- While it's in use, the station to keep is where the hull was when boarding began. Only `hold` can
  move that station, and only if the hull is over 5 cm from it. How far it then moves is only tested.
- While it's in use, the winches leave the hull within 5 cm of that station, or else no farther off
  than the river and the anchors have put it (*checked*). That they bring it back is only tested.

### Commands
- Once a command or an `advance` has changed the school, none from that sender with the same id or a
  lower one changes it for a minute. The exceptions are `stop` and `gangway in_use`. They can be obeyed
  even if they're old, and it's only tested that one with a new id makes older commands `stale`.
- A `stop` changes nothing in the school in the two cases listed under
  [Late and repeated datagrams](#late-and-repeated-datagrams). Any other `stop` ends automatic tending
  and every winch's order, and calls the boat off. This assumes that the clock never runs backward, and
  doesn't count a `stop` that the server was too `busy` to remember. That a winch with no order stays
  still is only tested.
- Once a sender's `gangway in_use` is obeyed, its `gangway clear` with that id or a lower one changes
  nothing, until a minute after its last `gangway in_use`. Any other `gangway clear` with a new id
  frees the gangway. As for `stop`, this assumes the clock, and lets a `busy` server off.
- Apart from `stale` and `busy`, a valid command is refused only for these reasons:
  - It's a `move`, `pay`, `haul`, `relay` or `reset`, and the gangway is in use.
  - It would leave less than 4 m on the drum, or less than 1 m paid out.
  - It's a `relay` of an anchor that isn't named, or while the boat is out for another.

### Where the proofs stop
- They don't say that the hull ever reaches its station.
- They begin with a parsed request. That each new command is passed on to the school, and that the
  reply says what happened, are only tested.
- In a status, they cover the tensions, `overloaded`, the lengths of line and `in_use`. That the other
  fields are reported rightly, including `slipping`, `relaying` and `mode`, is only tested.
- They cover the calls that return. Overflow and indexes are checked at run time wherever the compiler
  hasn't ruled them out.

## What's only tested
- The wire format, the sockets and the keeping of time are only tested.
- So are the balance of forces, the gangway's berth and angle, and the sharing of strain.
- The winches make the turns that are safe, reach their station, and leave 2 kN on each line when
  NOTES.md says that they do. This is tried from random lines, stations and rivers.
- Sparing takes the load off a line, and either keeps the station or says which winch is blocked. This
  is tried from random stations and rivers, with one or two lines spared.
- The station gives way to a short line, by no more than it must, and leaves no extra load on it. This
  is tried from random lengths, stations and rivers. Two short lines that the river draws tight, and a
  short line on the boat or under the gangway, are tried in chosen cases.
- Neither tending nor the boat stalls at the tension limit in a current of up to 1 m/s. This is tried
  from random places on long lines, with every anchor sound, one spared, or one far dragged.
- The boat keeps its times and speed, and `pay` and `haul` call it off. This is tried in chosen cases.
- An anchor is named once it has really dragged 25 cm, and never before 5 cm. This is tried at random
  stations and rivers, where no line is steep.
- Each new datagram is carried out, and a repeat gets the same answer. Random orders, repeats and delays
  from three senders are compared with a model, and so are ids that tie or start again.
- Old senders are forgotten, so that `busy` ends. That test takes over a minute, so it's in slow/, which
  `stet test` doesn't run.
