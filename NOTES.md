# Notes

## Open questions
- **Should rule 16 hold across a restart?** A restart loses the time since the last saved change, as the
  owner has accepted. So a spare that showed `spare_cool_ms=0` just before one can be overheated again
  after it, and STATUS then says so. To prevent that, the server would have to save the time while it's
  idle or on STATUS, which no ticket has asked for.

## Rules that must always hold
1. Each capacitor feeds at most one head per flash, so no charge is spent twice.
2. A repeated trigger never fires twice, even after a crash. This rule and the others rely on the saved
   data being kept whole (README.md, "Looking after the data").
3. In matched mode, all heads fire at their set levels or none does.
4. An overheated head must cool before it fires again, wherever a SWAP has put it.
5. A pack never charges faster than its outlet allows.
6. No frame is brighter than it was set to be, even just after the pack is turned down.
7. A reply gives what each head really put out, and a weak frame is never called full. A
   repeat's reply is that of the flash that happened.
8. A pack's SET number, trigger number, SWAP number and time never go back, and nor do a rig's RIG
   number, SHOOT number and time.
9. A SET lights heads alike if it asks the same of them, and never makes a lower one the brighter.
10. On a SHOOT, every head in the rig fires at its set level or none does, even through a crash, and a
    repeat never fires again.
11. Packs that share an outlet never together charge faster than its limit.
12. No pack is in two rigs.
13. A repeated SWAP never swaps twice, even after a crash.
14. A SWAP changes no pack's settings or charge, so the children before and after it are lit alike.
15. The outlet's limit changes only when someone gives a new one.
16. A spare that shows `spare_cool_ms=0` never holds a frame by going in, and one that shows more stays
    dark for just that long, unless the server restarts in between.

## Other rules
- "At their set levels" means within 3% of what was asked. A SET's reply confirms what each head will
  give, and a full flash gives exactly that. Levels that the bank can't make that closely are refused.
- Each head's nearness to its level comes before exact ratios. So 780,780,780,195 gives
  765,765,765,199, and not 760,760,760,190.
- Beside matched mode there's a free mode, in which the cool heads fire with whatever charge there is.
- A trigger or a SHOOT that's held uses up its number, so a late copy can't flash in the wrong frame.
- The bank and heat figures in README.md are our own, and the owner has accepted them.
- Numbers can't be reset. A pack or a rig that has been sent the highest one takes no more of that kind.
- A new pack is matched, empty and cold, with every head off. A trigger still uses up its number.
- After a restart, even a clean one, the packs go on from the last change that was saved to any pack or
  rig, even an empty rig. The time since then is lost, so a pack may need to charge or cool again, but
  is never ready early.
- A new `--outlet-watts` counts from the restart, and time before it counts at the old limit. The
  server saves the new limit first, and doesn't start if it can't. Data that doesn't say what its limit
  was gets the given limit or 1,500 W, but its time before that restart counts at 1 W.
- An overheated head that's turned off, or is the spare, doesn't hold up the others.
- Swapping in an overheated spare is allowed. It stays dark until it's down to 6,000 J, and `ready_ms`
  counts that wait if its place is on.
- A spare is cold until its pack's first SWAP, even in data that was saved before there were spares.
- In free mode, an overheated head's part of the charge stays in the bank, and counts toward the next
  frame.
- A pack takes the division whose worst head is nearest its level, and of equally close ones, that
  with the highest voltage. It keeps that division until its next SET, even if a newer build would
  choose another.
- Charging, and moving charge to a new division, lose no energy. Heat doesn't dim a head.
- An unmatchable SET doesn't use up its number, and nor does a RIG that's answered `taken`.
- A RIG is a repeat only if it has the same outlet, and the same packs in the same order.
- Each shared rig has one outlet to itself, with the same limit as any other. It goes to the first pack
  in the list that's short of charge, even if that pack is too hot to fire.
- Any change counts from its own moment. The time before it counts as things stood then.
- A SHOOT treats every pack as matched, and leaves the packs' own trigger numbers alone.
- While the disk is full, no pack fires, takes new settings or swaps a head, and no rig changes. STATUS,
  RIGSTATUS and repeats are still answered.
- On a slow disk, a change is answered once it's saved, however late that is.
- A shutdown answers the requests that have begun. If the disk hangs, it gives up on them after about
  15 seconds, and answers `retry`.
