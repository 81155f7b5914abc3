# Floating school mooring winches

A UDP server that simulates four winches holding a floating classroom beside its gangway, for
testing monitoring software. You raise the river, swing the current or weaken an anchor. It balances
the hull on its elastic lines, works the winches, and reports tensions, the gangway's angle and any
anchor that appears to be slipping.

    stet build
    tmp/main --port 9000

It listens on 127.0.0.1, prints `ready`, and saves nothing. Time runs in steps of 100 ms. With
`--paused` it passes only by `advance`, so that a test repeats exactly. This client drags an anchor:

```python
import json, socket

client = socket.socket(socket.AF_INET, socket.SOCK_DGRAM)
client.settimeout(2)
for request in ["1 level 4000", "2 holding bow_river 1000", "3 advance 30", "4 status"]:
    client.sendto(request.encode(), ("127.0.0.1", 9000))
    reply = json.loads(client.recv(2048))
print(reply["status"]["slipping"])  # ['bow_river']
```

## Requests
A request is one datagram: a whole number as its id, and then one of the lines below. A datagram
with no id, or of more than 512 bytes, gets no reply. The bow points upstream, and a WINCH is
`bow_bank`, `bow_river`, `stern_bank` or `stern_river`. Positions are in millimeters *along*
(downstream) and *out* from the *berth*, where the gangway's foot is in the middle of its landing.

| Request | What it does |
|-|-|
| `ping`, `status` | Checks that the server is there, or polls it. |
| `move ALONG OUT` | Goes to a station and keeps it automatically. ALONG is -5000 to 5000, and OUT is -1000 to 5000. |
| `hold` | Automatically keeps the hull where it is now. |
| `pay WINCH MM`, `haul WINCH MM` | Turns one winch by 1 to 40000 mm, and ends automatic tending. A haul ends early at the tension limit. |
| `stop` | Brakes all the winches, and ends automatic tending. |
| `gangway in_use`, `gangway clear` | While it's in use, `move`, `pay`, `haul` and `reset` are refused, and orders under way wait until it's clear. Automatic tending keeps the hull where it was. |
| `level MM` | Takes the river to 0 to 6000 mm above low water, at 10 mm a second. It starts at 2000. |
| `current SPEED DEGREES` | Swings the current to 0 to 3000 mm/s, by 50 mm/s each second. DEGREES is -180 to 180, where 0 is downstream and 90 is out. It starts at `500 0`. |
| `holding WINCH NEWTONS` | Sets the pull, 0 to 1000000, above which that anchor drags. It starts at 30000. |
| `advance SECONDS` | Skips ahead by 1 to 60 seconds. |
| `reset` | Starts the simulation again. |

The reply is a line of JSON, such as `{"id":1,"ok":true}` or `{"id":2,"ok":false,"error":"stale"}`.

| Error | Why |
|-|-|
| `unknown_command`, `bad_argument` | The words aren't one of the lines above, or a value is out of range. |
| `gangway_in_use` | Someone is on the gangway. |
| `reserved_turns`, `end_of_line` | The order would leave less than 4 m on the drum, or less than 1 m paid out. |
| `stale` | This sender has already sent a command with that id, or a higher one. |
| `busy` | 100,000 other senders have sent commands in the last minute or two. |

Give each command a higher id than the last, and if no reply comes, send it again unchanged. The
server remembers the latest command from each address and port for a minute, and answers a repeat
without carrying it out again. `stop` and `gangway in_use` are always obeyed, even late or twice.
Polls can have any id.

## The status
| Field | Meaning |
|-|-|
| `time_ms`, `mode` | Simulated time, and `automatic` or `manual`. |
| `river` | `level_mm`, and `current_mm_s` as `along` and `out`. |
| `gangway` | `angle_deg` (negative if it leads down to the deck), `in_use`, and `landed` (the hull is within 1 m of its berth each way). |
| `hull` | `measured_mm`, `expected_mm` (where it would be if no anchor had moved), and in automatic mode the ordered `station_mm`. |
| `winches` | Each one's `name`, `tension_n`, `overloaded`, `paid_out_mm`, `on_drum_mm` and `anchor_slip_mm`. If its latest turn was blocked, `stopped_by` is `tension_limit`, `reserved_turns` or `end_of_line`. |
| `slipping` | The anchors that appear to have dragged since the last reset. |

An anchor's slip is how far its line, stretched by the measured tension, falls short of where the
anchor was laid. It's named at over 5 cm if the hull is more than 2 cm from its expected position,
and otherwise at over 20 cm. The detector sees only the instruments, so slack in a line hides slip.

## The model
The hull is 12 m by 6 m, and the gangway is 10 m long. Each line is 40 m long, has five reserved
turns of 0.8 m, and stretches 5% at the tension limit of 20 kN. Winches run at 10 cm a second. The
hull doesn't turn or have momentum, lines don't sag, and the instruments have no noise. A strong
cross-current can overload a line by itself, and then the winches may be unable to reach a station.

In src/, `hull` and `balance` have the physics, and `mooring` and `winch` enforce the limits.
`tending` plans the turns, `anchor_watch` looks for slip, and `school` follows commands. `protocol`,
`status`, `senders` and `simulator` answer requests.

## What's proved
- The line on a drum plus the line paid out is always 40 m, and at least 4 m stays on the drum.
- A winch that hauls ends that step with at most 20 kN on its line. No haul takes another line over
  20 kN, or adds to one that's over. This is checked on every haul, by trying it on a copy first, and
  what's proved is that no step skips the check. Working out the tensions is only tested.
- `move`, `pay`, `haul` and `reset` are refused with `gangway_in_use` exactly when it's in use, and a
  refused command leaves the school as it was. While it's in use no winch turns by hand, and no
  command can set the station to keep to anywhere but where the hull already is. That the winches
  really keep it there is only tested.

The balance of forces, the sharing of strain, the detection of slip, the wire format, and the
handling of repeated and late datagrams are only tested. Overflow and indexes are checked at run
time wherever the compiler hasn't ruled them out.
