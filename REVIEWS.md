# Reviews

## 2027-01-09, of c1fbae5 (with rigs and spare heads)
**No bug was found.**

### What was tried
All of it was on the built server, over UDP.
- **A model written for this review,** in real time: 5,300 random SETs, FIREs, SWAPs, RIGs and SHOOTs, with old
  and recent repeats, and 146 kills and shutdowns, many with a new outlet limit. Every reply, STATUS and
  RIGSTATUS agreed with it. The model took each SET's division from the server, and checked only the 3%.
- **Levels:** over 25,000 random settings, and the edges from 0.001 J to 2,520 J. The slowest of them took 9 ms.
- **Odd text:** empty and oversized datagrams, 512 and 513 bytes, two commands in one, a reply sent back as a
  request, bytes that aren't text, signs, exponents, and numbers at and past 2^63.
- **Races:** 16 clients sending one SWAP, FIRE, SHOOT or RIG at once, or one SWAP number with different heads.
- **Load:** 270,000 changes from 25 clients to 1,000 packs in shared rigs, through 25 kills and shutdowns. Each
  number's latest answer came back as a repeat. The slowest start took 0.3 s.
- **The data:** each file cut short, emptied, damaged or removed, and the folder replaced or removed while in
  use, reached by a link, or opened by two servers. Writes that fail and then recover. Data from three earlier
  builds. A slow disk and a power failure weren't tried.

### For the owner to decide
None of these is counted as a bug, but each could cost a frame.
1. **STATUS doesn't say whether the spare can fire.** Two packs at `2400,100,0,0` and 10,000 W had their key swapped
   out, one after six frames and one after five. About 25 s later they showed `spare_heat=11636.7` and
   `spare_heat=9394.8`, both under 12,000 J. Swapping back gave `ready_ms=56366` and a `held:hot` frame on the
   first, and `ready_ms=0` on the second. The ticket says that the spare "goes in ready to fire", and SPEC.md
   that an overheated head must cool, which is NOTES.md's open question. If that rule stays, should STATUS give
   the spare's `cool_ms`?
2. **A trigger can overtake the SET that was sent just before it.** README.md says to wait for each reply. A client
   that didn't wait got a frame at the old levels once in 500 tries on a busy server, and never in 400 on an
   idle one, so its makers are unlikely to see it in testing. The reply's `out` was true. Should a pack take
   its requests in the order that they arrive?
3. **A log that's cut short after a kill loses answered triggers.** With `state.1` cut in half, as by a bad copy,
   the server logged that it had removed 35 bytes, and started. `FIRE 1 10`, already answered `full`, was then
   taken as new. After a clean shutdown the same cut stops it from starting. A missing folder also starts
   afresh, with a warning, unless `DATA_THERE=1` is set. Should README.md tell operators about these?

### Already settled by the owner, and seen as described
- A restart loses the time since the last change. A pack that had rested for 80 s and showed `ready_ms=0` gave
  `held:hot` with `ready_ms=75476` after a clean restart.
- Some ordinary levels are `unmatchable`, and the pack goes on firing `full` at its old ones. Of random settings
  in tenths of a stop, 0.6% were refused when the heads spanned four stops, 7% at five and 27% at six. With the bank
  nearly full it can happen at about 10 to 1, as with `876,780,753,84`, where README.md says 15 to 1.
- A RIG that's `taken` keeps its number free, so a late copy of it succeeds once the pack has been released.

### What README.md calls proved
Each sentence was read against its claims. Three said more than a user could rely on, and the next commit corrects them.
- A pack's wait was called long enough, but an earlier pack on its outlet can take the charge, and a restart
  can lose the time. `SET 3 1 matched 2400,0,0,0` gave `ready_ms=1600`. Pack 2 was then fired, and after 1,650 ms
  pack 3's frame was held.
- The proofs were said to run from the request to its answer. But the claims in `commands` apply only to the calls that
  it makes, so a server that refused good levels, or answered everything with an error, would meet them.
- Every answer was said to be kept, and a repeat of the latest RIG to get its first one. That's so only of `OK` answers.

## 2027-01-09, of a92d1e2 (the same code, where the review above didn't look)
**No bug was found.**

### What was tried
All of it was on the built server, over UDP. Faults were put into its system calls with strace.
- **Power failures, simulated:** the disk was rebuilt at 240 moments in recordings of six clients' changes, with
  unsynced writes lost or torn. Half were around a rewrite of the log, and a third were on a disk that was already
  failing. The server always started, packs and rigs agreed on who was where, and each number's latest answer
  came back as a repeat, or as stale if a later change had been saved (19,500 checked).
- **A slow disk:** syncs of 2 to 75 s, with repeats, other changes and a shutdown meanwhile. No answer was wrong,
  and nothing acted twice. With every sync over 10 s, a reply can take five to seven syncs' time.
- **Failing syncs,** once or for good, and a start on a full or failing disk, with the same limit or a new one.
- **The choice of division,** which the last review's model took from the server: 12,000 settings against a search
  written for this review. Every refusal, worst error, voltage among ties and `feeds` agreed with it.
- **A long day:** a million changes, with 1,000 packs set and 1,000 rigs remembering 32 SHOOTs. Memory stayed at
  19 MB, the data under 20 MB, and the slowest reply took 37 ms. Meanwhile a client that waited just `ready_ms`
  got 4,016 full frames of 4,016.
- **The socket:** failing sends and receives, clients that have gone, 1,000 requests at once, and a second server
  on the port.
- **The folder:** one inside another's, one with someone else's `state.1`, and odd names. Two older builds refuse
  today's data, and leave it whole.

### For the owner to decide
None of these is counted as a bug. The last review's three questions are still open too.
1. **During a disk stall, a trigger can fire seconds late and be called `full`.** Once 1,000 requests are waiting
   for the disk, copies included, the rest wait unread, even STATUS. At 500 W, send `SET 1 1 matched 2400,0,0,0`,
   and stall one sync for 8 s while 25 other packs' triggers are resent every 50 ms. `FIRE 1 1`, sent 2.4 s into
   the 4.8 s charge, fired 6 s later and gave `full out=2400,0,0,0`. Without the resends it gave `held:charging`,
   just as late. So a client can't tell a late flash, which missed its frame, from a late reply. Should a trigger
   that has waited that long be held, or should README.md say to retake any frame whose reply is late?
2. **A restart without `--outlet-watts` goes back to 1,500 W, and doesn't say so.** Started at 500 W,
   `SET 1 1 matched 2400,0,0,0` gave `ready_ms=4800`. After a restart without the flag, STATUS gave `ready_ms=1600`.
   That's README.md's default, but the data knows its limit, and no reply or log line shows the one in force.
   Should the saved limit stay until another is given?
3. **Levels can be `unmatchable` at about 7 to 1,** as with `808,797,797,114`, which is 2,516 J and so fits in the
   bank. No division comes within 3%, so the refusal is right. But README.md's error table suggests that refusals
   begin at 15 to 1, and the last review found 10 to 1. Should the table say that a nearly full bank is stricter?
