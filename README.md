# Portrait studio flash packs
A school portrait company wants every child in a long day to be lit alike, though quick shooting drains its
flash packs and heats their lamps. This program is a UDP server that simulates those packs. Capture software
sends it power levels and numbered triggers. Each reply says what every head really put out, so a weak or dark
frame can be retaken at once, and a trigger that's sent twice never fires twice.

There are 1,000 packs, each with four heads and a spare. Several packs can be fired as one rig, on one wall
outlet if need be.

## Taking a portrait
Run this in bash, from the project's folder. It builds the server, starts it on new data, and lights one
portrait. The comments show the replies.

    stet build
    tmp/main --port 7400 --data "$(mktemp -d)" &
    sleep 1
    exec 3<>/dev/udp/127.0.0.1/7400
    ask() { echo "$*" >&3; head -n 1 <&3; }

    ask SET 1 1 matched 800,400,200,100  # OK SET 1 1 out=800,400,200,100 dumped=0 ready_ms=1000
    sleep 1.1
    ask FIRE 1 1                         # OK FIRE 1 1 full out=800,400,200,100 ready_ms=1000
    ask FIRE 1 2                         # OK FIRE 1 2 held:charging out=0,0,0,0 ready_ms=…
    ask FIRE 1 1                         # OK FIRE 1 1 full out=800,400,200,100 ready_ms=1000 repeat
    sleep 1.1
    ask SET 1 2 matched 400,200,100,50   # OK SET 1 2 out=400,200,100,50 dumped=750 ready_ms=0
    kill $!

The first request sets pack 1's four heads, in joules, and learns that the pack needs a second to charge.
Trigger 1 then gives a full flash. Trigger 2 comes too soon, so the pack holds its fire, and says how much of
that second is left. A copy of trigger 1 gets its first reply, and fires nothing. The last request turns the
pack down, which dumps the charge that it no longer needs.

The server listens on 127.0.0.1 only, and has no sign-in. It takes these options:
- `--port PORT` is where it listens.
- `--data FOLDER` is where the packs are saved, which is `data` by default.
- `--outlet-watts N` is the most that each outlet gives, from 1 to 10,000. This limit is saved with the packs,
  and stays until another is given. New data gets 1,500 W, and so does older data that can't show what its
  limit was. Each start logs the limit in force, as in `outlet limit: 500 W`.

## A pack
The figures for the bank and for heat are our own, and the owner has accepted them.
- **The bank** holds 2,520 J in 24 capacitors, four each of 320, 160, 80, 40, 20 and 10 J. Those in
  use share one voltage, which can be set in 10,000 steps. The division among the heads sets their
  ratios, and the voltage sets the power.
- **Charging** draws the outlet's limit until the set levels are reached. Turning up keeps the charge
  that's there, and turning down dumps the surplus at once.
- **A head** is heated by all that it puts out, and cools at 100 W. It overheats at 12,000 J, and then
  can't fire until it's down to 6,000 J.
- **The spare** is a fifth head, cold at first, that can be swapped with any of the four. It fires at that
  place's set level, and the head that comes out becomes the spare. Each head takes its heat with it, and
  the spare cools like the others. One that's overheated may be swapped in, but stays dark until it's down
  to 6,000 J.
- **In `matched` mode,** all heads fire at their set levels or none does. **In `free` mode,** the heads
  that aren't overheated fire with whatever charge there is, in their set ratios.

## A rig
- **A rig** is up to eight packs, in order, and a pack can be in only one. There are 1,000, which start
  empty. A pack in a rig still takes SET and SWAP, and FIRE fires it alone, in its own mode.
- **On a SHOOT,** its packs all fire at their set levels or none does, even one in free mode. A pack with
  every head off holds nothing up.
- **A `shared` outlet** gives its whole limit to the first pack in the list that's short of charge, and
  then to the next. So an earlier pack that's fired or turned up takes it back. A pack that's short
  counts the wait for those before it in its `ready_ms`. With `separate`, or in no rig, a pack has an
  outlet of its own.

## The protocol
A request is one datagram of text, of at most 512 bytes, and so is its reply. PACK and R are 1 to 1000.
Energy is in joules (watt-seconds), with up to three decimals, and a list has a value for each head.

| Request | Reply |
|-|-|
| `SET PACK N MODE LEVELS` | `OK SET PACK N out=LIST dumped=J ready_ms=T` |
| `FIRE PACK N` | `OK FIRE PACK N VERDICT out=LIST ready_ms=T` |
| `SWAP PACK N HEAD` | `OK SWAP PACK N ready_ms=T` |
| `STATUS PACK` | `OK STATUS PACK last_set=N last_fire=N mode=MODE out=LIST feeds=WIRING charge=J heat=LIST cool_ms=LIST ready_ms=T` |
| `RIG R N OUTLET PACKS` or `RIG R N none` | `OK RIG R N ready_ms=T` |
| `SHOOT R N` | `OK SHOOT R N VERDICT out=LISTS ready_ms=T` |
| `RIGSTATUS R` | `OK RIGSTATUS R last_rig=N last_shoot=N outlet=OUTLET packs=PACKS ready_ms=T` |

- **SET** takes four levels from 0, which is off, to 2520. Its `out` is the *set levels*: what the heads
  will give in every full flash, each within 3% of what was asked.
- **FIRE**'s `out` is what the heads gave. The verdict is `full`, `weak:WHY` if there was less light than
  was set, or `held:WHY` if there was none. WHY is `off` if every level is 0, `hot` if a head that's on
  is overheated, and otherwise `charging`.
- **SWAP** puts the spare in the place of head HEAD, 1 to 4. It takes no time, and leaves the pack's
  settings, its charge and its turn at a shared outlet as they were.
- **`ready_ms`** is how long until the pack, or every pack in the rig, can give its set levels, so it
  says when to retake a frame.
- **STATUS**'s `feeds` has a character for each capacitor, from the largest: its head (1 to 4), or `-`.
  `cool_ms` is how long each overheated head still needs. Once the pack has had a SWAP,
  ` last_swap=N spare_heat=J spare_cool_ms=T` follows `ready_ms`. `spare_cool_ms` is how long an overheated
  spare still needs, and is 0 for any other, however warm. Ask again after a restart, which can lose some
  cooling. If the pack is in a rig, the reply ends with ` rig=R`.
- **RIG** replaces what the rig was, and `none` empties it. OUTLET is `shared` or `separate`, and PACKS is
  one to eight different packs, joined by commas. They keep their settings, charge and heat.
- **SHOOT**'s verdict is `full` or `held:WHY`, where WHY is as for FIRE, but of all the rig's heads. LISTS
  has each pack's outputs, in the rig's order, joined by `;`, or `-` for an empty rig.
- **RIGSTATUS** shows an empty rig as `outlet=none packs=-`.

**N** is from 1 to 2^63 − 1, and has to rise, though it may skip. Each pack counts SET, FIRE and SWAP
separately. Start above the numbers that STATUS gives, and wait for a pack's reply before sending it
the next request. If no reply comes, send the same request again. A repeat of the latest SET, of the
latest SWAP with the same head, or of one of the latest 32 triggers, gets its first reply with ` repeat`
at the end. A retake needs a new N.
Each rig counts RIG like SET and SHOOT like FIRE, apart from its packs' numbers. It keeps its numbers and
replies when it's changed or emptied.

**Retake any frame whose reply is late, with a new N, whatever its verdict.** A request doesn't say when it
was sent, so the verdict of a FIRE or a SHOOT describes the moment when the server takes it. That can be
seconds after the picture. Once 1,000 requests are waiting for a slow or stalled disk, resends included,
the rest wait unread, whichever pack they're for. It's also late if the server is overloaded or paused, or
if the first copy was lost and a resend is taken instead. A pack that wasn't ready for the picture may be
ready by then, so it fires and is called `full`. A client can't tell that from a flash that was on time and
only answered late.

| Error | Meaning |
|-|-|
| `ERR SET PACK N unmatchable` | No division comes within 3%. The levels are too much for the bank, too far apart, or some of each. Nothing changed. |
| `ERR RIG R N taken` | One of the packs is in another rig. Nothing changed, and N can be used again. |
| `ERR … N stale` | The number isn't new, and this isn't a repeat that's remembered. Nothing changed. |
| `ERR … N retry` | Saving failed, so it may or may not have happened. Send it again with the same N. |
| `ERR malformed` | The command's arguments are wrong. Nothing changed. |

A datagram that's too long, or doesn't begin with one of these commands, gets no reply.

**Check every SET's reply, since a pack that refuses new levels goes on firing `full` at its old ones.**
The ratio alone doesn't say whether levels can be matched, and a nearly full bank is stricter.
`808,797,797,114` is only about 7 to 1, and its 2,516 J would fit in the bank, but it's `unmatchable`. With
more room, `600,600,40,43` is refused at 15 to 1, and two heads can't be more than about 260 to 1 apart.
These are examples of refusals, and don't mark out a safe range.

## Looking after the data
The data folder is the server's only memory of which numbers have been used. **If data is lost, a trigger
or a SHOOT that was answered can fire again,** and a SWAP can swap again. Settings, heat and the outlet's
limit go back too. There are two kinds of loss that don't stop the server from starting:

1. **The saved log (`state.0` or `state.1`) is cut short after a kill or a power failure,** as by a bad
   copy. That looks like a write that never finished, so the server starts without the changes that were cut
   off, even with `DATA_THERE=1`. It logs `journal: state has … valid bytes. The … bytes after them weren't
   complete lines, so they're being removed`, as it may after a crash that lost nothing. If the cut falls
   between two lines, it logs nothing about it.
2. **The folder is missing or empty,** as with a mistyped `--data`. The server starts with every number
   forgotten, and at 1,500 W unless it's given a limit. It logs `WARNING: the data folder has no store, so
   the server is starting with no data`.

**Set `DATA_THERE=1`** in the server's environment for every start but the first. It then refuses to start
without the data: it logs `DATA_THERE: it's set, but the data folder doesn't contain a store`, and exits
with code 2.

**To copy the data safely,** stop the server with SIGTERM, and wait for it to exit with code 0. If it was
killed, start it on the original folder and stop it that way first. Then copy the whole folder, as with
`cp -a data copy`, and check it with `diff -r data copy`. If a copy that was made after a clean stop is cut
short, the server refuses it. It logs that the journal `is cut short` or `is damaged`, and exits with code 4.
Copy it again, and don't remove `state.end` to get past that. Even a whole copy knows only what happened
before it was made, and nothing in the log says that it's out of date.

## What's proved
In short, the compiler proves that a pack or a rig gives the light that it reports, that it never acts twice on
one number, and that it never charges or cools faster than time allows. That holds for any requests that reach
it, in any order. The way there and back, through the socket, the clock and the disk, is mostly only tested.

### Levels
- Set levels are within 3% of those that were asked for. Levels are refused only if no division at any voltage
  step comes that close.
- No other division has its worst head nearer its level, to one part in a million. So an exact one is chosen
  when there is one.
- Heads that are asked for the same level get the same set level, and one that's asked for less never gets more.

### Light
- Each capacitor feeds at most one head. No head gets more than its own capacitors hold, and the light is
  exactly what left the bank.
- In matched mode, all heads fire at their set levels or none does. A pack that's charged and cool does fire them.
- On a SHOOT, every head in the rig gives its set level or none gives anything. They do fire if every pack is
  ready and some head is on.
- No head is ever brighter than its set level, and in a weak frame the heads that fire keep their ratios.
- A frame is called full exactly when it has the set levels and isn't dark. The reason for a weak or held frame
  is the true one.

### Repeats
- A trigger, a SWAP or a SHOOT acts exactly when its number is higher than any before, however the pack or the
  rig has changed meanwhile. Nothing but a trigger or its rig's SHOOT fires a pack.
- A repeat of one of the latest 32 triggers or SHOOTs gets the very answer that was first given, and an older
  one is stale.
- A repeat of the latest accepted SET or RIG, or of the latest SWAP with the same head, gets its first answer too.
- A request that's a repeat, `stale` or `taken` changes nothing.

### Heat and the spare
- A head keeps the heat of all that it puts out, and loses 100 W and no more, in any place or as the spare.
- Once a head has 12,000 J, it stays dark until it's down to 6,000 J, whatever is sent meanwhile.
- A SWAP exchanges the spare with the head that it names. It leaves the other heads, the settings, the charge
  and the pack's turn at its outlet alone.
- Unless one of the two heads is overheated, the next frame is lit just as it would have been without the SWAP.
  A spare that isn't overheated adds no wait.
- A spare that goes into a ready pack, in a place that's on, stays dark for just as long as it still had to
  cool, if nothing else changes meanwhile. From then on the next frame is full.

### Charge and waiting
- Over any run of requests, a pack gives no more light than it began with and its outlet could supply. Charge
  leaves the bank only as light, or as a surplus that a SET reports.
- From one change to the next, the packs on a shared outlet together gain exactly what its limit supplies, or
  all that they need if that's less. Each waits for just those before it, and no change charges it before its turn.
- The `ready_ms` in the first answer to a numbered request is long enough, and no longer than it has to be, if
  nothing else changes meanwhile. It can turn out too short if an earlier pack takes a shared outlet back, or if
  the server restarts.

### What a request touches
- A SET, a trigger or a SWAP acts on the pack that it names. Packs that share its outlet may have their turns
  changed, and no other is touched.
- On a SHOOT, each of the rig's packs loses just the charge and gains just the heat of its light, in the same
  change that records the answer. No other pack is touched.
- A RIG leaves its old and new packs' settings alone, and gives them just the charge and cooling that were due.
- No pack is in two rigs. A RIG is `taken` exactly when its number is new and one of its packs is in another rig.
- Reading a request and running a pack never panic.

### Saving and restarting
- No saved change turns back a pack's or a rig's numbers or time, changes its settings or packs under a number
  that's been used, or rewrites the answer to a trigger, a SWAP or a SHOOT. This is also checked on every save.
- No saved change cools a head or charges a bank faster than time allows, and only a SWAP with a new number can
  take a head's heat to another place. This is checked on every save too.
- A numbered request records its `OK` answer with its pack or rig, even for a dark frame, and the server puts
  that answer into words only once the store has returned it. That the request changes the store's own state,
  and not a copy, is only tested, and so it's only tested that the answer is saved.
- A start finds the time of the latest change to any pack or rig, and hands it to the studio's clock. That the
  clock then goes on from that time is only tested.
- No request changes the outlet's limit. A start changes it only to the one that's given, or to 1,500 W if none
  is given and the data has none. Each pack then has just the charge that the old limit had given it by the
  latest change.

### Where the proofs stop
They cover what a pack or a rig does with a request that reaches it, and not that the server passes every
request on or saves what comes of it. They take the store's word that it keeps what it has saved on disk, and
the studio clock's word for the time, in whole milliseconds. The rules about turns at an outlet, and about which
rig a pack is in, assume that only this server wrote the data, since they aren't checked when it starts.

## What's only tested
- A numbered request and its answer are on disk before the reply is sent. It acts once and as a whole through
  races, crashes, power failures and a failing disk.
- A SET or a trigger is answered however slow the disk is, even in a shutdown.
- The clock goes on from the latest change after a restart, runs at the real rate and ignores the date.
- A restart with another `--outlet-watts` puts the new limit in force, each start logs the limit, and data from
  earlier builds keeps the one that it saved.
- A trigger can be taken late, and a start deals with missing or cut data as described above.
- Every well-formed request is passed on to its pack or rig, and gets an error, such as `unmatchable` or
  `retry`, only when it should.
- Requests and replies have the text that's shown above, including the word `repeat`, and each reply goes to
  its own client.
- STATUS and RIGSTATUS tell the truth, and `spare_cool_ms` is the wait that the spare has.
- Of equally close divisions, the one with the highest voltage is chosen.

The tests also run whole days of packs and of rigs against plain models, two packs through generated restarts,
and the built server with all 1,000 packs and all 1,000 rigs in use. To check everything, run
`stet prove --thorough` and then `stet test --thorough --scripts`.

## The code
A request goes from `main` to `commands`, which reads it with `requests`, makes its change to the `state`, and
words the answer with `replies`. src/numbering.stet lists the method and the type of answer for each command.

| In src/ | What it has |
|-|-|
| `main`, `commands` | The socket, and carrying out each request |
| `requests`, `replies` | The protocol's text |
| `studio`, `outlet` | The clock, and the outlet's limit at a start |
| `state` | What's saved. Its parts in state/ have the changes to `packs` and `rigs`, those for `restarts`, and the `rules` that they all keep |
| `rig`, `lineup` | A rig's numbered requests, and how its packs take turns and fire together |
| `controller`, `pack` | A pack's numbered requests, and its charge, flashes and spare |
| `head`, `division`, `bank` | Heat, matching levels, and the capacitors and switches |
| `numbering`, `ids`, `quantities` | Request numbers, the ids of packs and rigs, and units |
| proofs/ | Only proofs: `runs` about whole runs of requests, and `seating` about which rig a pack is in, and its turn |

Nothing from `state` down waits or reads a clock.

A module's tests are in the .tests file beside it, and src/helpers.tests has what several of them share.
src/main.tests and src/scenes run the whole server on a simulated network, disk and clock, and src/models has
the tests against plain models. test/run.stet runs the built server at its largest.
