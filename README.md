# Portrait studio flash packs
A UDP server that simulates 1,000 studio flash packs, each with four heads. Capture software sends
power levels and numbered triggers, and gets back what each head really put out.

    stet build
    tmp/main --port 7400

It listens on 127.0.0.1 only, and has no sign-in. `--data FOLDER` is where the packs are saved
(`data` by default), and `--outlet-watts N` is the most that each pack may draw (1,500 by default).
Then, in another bash:

    exec 3<>/dev/udp/127.0.0.1/7400
    ask() { echo "$*" >&3; head -n 1 <&3; }

    ask SET 1 1 matched 800,400,200,100  # OK SET 1 1 out=800,400,200,100 dumped=0 ready_ms=1000
    sleep 1.1
    ask FIRE 1 1                         # OK FIRE 1 1 full out=800,400,200,100 ready_ms=1000
    ask FIRE 1 2                         # OK FIRE 1 2 held:charging out=0,0,0,0 ready_ms=…
    ask FIRE 1 1                         # OK FIRE 1 1 full out=800,400,200,100 ready_ms=1000 repeat
    sleep 1.1
    ask SET 1 2 matched 400,200,100,50   # OK SET 1 2 out=400,200,100,50 dumped=750 ready_ms=0

## A pack
- **The bank** holds 2,520 J in 24 capacitors, four each of 320, 160, 80, 40, 20 and 10 J. Those in
  use share one voltage, which can be set in 10,000 steps. The division among the heads sets their
  ratios, and the voltage sets the power.
- **Charging** draws the outlet's limit until the set levels are reached. Turning up keeps the charge
  that's there, and turning down dumps the surplus at once.
- **A head** is heated by all that it puts out, and cools at 100 W. It overheats at 12,000 J, and then
  can't fire until it's down to 6,000 J.
- **In `matched` mode,** all heads fire at their set levels or none does. **In `free` mode,** the heads
  that aren't overheated fire with whatever charge there is, in their set ratios.

## The protocol
A request is one datagram of text, of at most 512 bytes, and so is its reply. PACK is 1 to 1000.
Energy is in joules (watt-seconds), with up to three decimals, and a list has a value for each head.

| Request | Reply |
|-|-|
| `SET PACK N MODE LEVELS` | `OK SET PACK N out=LIST dumped=J ready_ms=T` |
| `FIRE PACK N` | `OK FIRE PACK N VERDICT out=LIST ready_ms=T` |
| `STATUS PACK` | `OK STATUS PACK last_set=N last_fire=N mode=MODE out=LIST feeds=WIRING charge=J heat=LIST cool_ms=LIST ready_ms=T` |

- **SET** takes four levels from 0, which is off, to 2520. Its `out` is the *set levels*: what the heads
  will give in every full flash, each within 3% of what was asked.
- **FIRE**'s `out` is what the heads gave. The verdict is `full`, `weak:WHY` if there was less light than
  was set, or `held:WHY` if there was none. WHY is `off` if every level is 0, `hot` if a head that's on
  is overheated, and otherwise `charging`.
- **`ready_ms`** is how long until the pack can give its set levels, so it says when to retake a frame.
- **STATUS**'s `feeds` has a character for each capacitor, from the largest: its head (1 to 4), or `-`.
  `cool_ms` is how long each overheated head still needs.

**N** is from 1 to 2^63 − 1, and has to rise, though it may skip. Each pack counts SET and FIRE
separately. Start above the numbers that STATUS gives, and wait for a pack's reply before sending it
the next request. If no reply comes, send the same request again. A repeat of the latest SET, or of
one of the latest 32 triggers, gets its first reply with ` repeat` at the end. A retake needs a new N.

| Error | Meaning |
|-|-|
| `ERR SET PACK N unmatchable` | No division comes within 3%. The levels are too much for the bank, or too far apart. About 260 to 1 is the widest for two heads, but with four a few are refused at 15 to 1, such as `600,600,40,43`. Nothing changed. |
| `ERR … PACK N stale` | The number isn't new, and this isn't a repeat that's remembered. Nothing changed. |
| `ERR … PACK N retry` | Saving failed, so it may or may not have happened. Send it again with the same N. |
| `ERR malformed` | The command's arguments are wrong. Nothing changed. |

A datagram that's too long, or doesn't begin with one of these commands, gets no reply.

## What's proved
**Of one pack,** for every input to its controller, given the time and the outlet that it's told:
- Each capacitor feeds at most one head, as the wiring's type can't say otherwise. No head gets more
  than its own capacitors hold, and the light is exactly what left the bank.
- A trigger changes the pack only if its number is higher than any before, and nothing else fires a
  pack. A repeat of one of the latest 32 gets the very answer that was first given, and an older one is
  stale. A repeat of the latest SET gets its first answer too.
- In matched mode, all heads fire at their set levels or none does. A pack that's charged and cool
  does fire them, and a frame is called full exactly when it has those levels and isn't dark.
- A head keeps the heat of all that it puts out, and loses 100 W and no more. Once it has 12,000 J it
  stays dark until it's down to 6,000 J, whatever settings and triggers are sent meanwhile.
- Over any run of requests, a pack gives no more light than it began with and its outlet could supply.
  Charge leaves the bank only as light, or as a surplus that a SET reports.
- No head is ever brighter than its set level, and in a weak frame the heads that fire keep their ratios.
- The reason for a weak or held frame is the true one. The wait in the first answer to a SET or a
  trigger is long enough, and no longer than it has to be.
- Set levels are within 3% of those that were asked for, and levels are refused only if no division
  at any voltage step comes that close. No other division has its worst head nearer its level, to one
  part in a million, so an exact one is chosen when there is one.
- Heads that are asked for the same level get the same set level, and one that's asked for less never
  gets more.
- Reading a request and running a pack never panic.

**Of the server:**
- No saved change lowers a pack's trigger number, SET number or time, changes its settings under a
  number that's been used, rewrites a trigger's answer, or cools a head or charges a bank faster than
  the pack's time allows. The store also checks these rules on every change.
- A SET or a trigger acts on the pack that it names, and on no other. Its answer, even for a dark
  frame, is kept in that pack's row, and is put into words only once the store has returned it as saved.
- A restart takes up the time from the latest change to any pack. Moving the packs to other outlets
  first gives each just what the old one had given it by then.

**Where the proofs stop.** They begin with a request that has been read, and end with the answer that's
to be put into words. They take the store's word that it keeps its rows, and that what it calls saved
is on disk. They take the clock's word for the time, which is counted in whole milliseconds.

## What's only tested
- That a trigger or a SET is on disk before it's answered, and acts once through races, crashes, power
  failures and a failing disk. That it's answered however slow the disk is, even in a shutdown.
- That the clock runs at the real rate and ignores the date, and that a restart with another
  `--outlet-watts` moves the packs to it.
- The text of requests and replies, including the word `repeat`, and sending each reply to its client.
- What STATUS says.
- That of equally close divisions, the one with the highest voltage is chosen.
- Whole shoots against a plain model, two packs through generated restarts, and the built server with
  all 1,000 packs in use.

## The code
In src/, each of these builds on the ones before it: `bank` (capacitors and switches), `division`
(matching levels), `head` (heat), `pack` (charge and flashes) and `controller` (numbered requests).
None of them waits or reads a clock. Around them are `requests` and `replies` (the text), `state`
(what's saved, and its rules), `studio` (the time), `commands` and `main` (the socket). `runs` has only
proofs, about whole runs of requests.
