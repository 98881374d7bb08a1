# Notes

## Open questions
- **When a bank can't give both, which matters more: the ratios or the power?** A pack gets each head as
  near its level as it can. So 780,780,780,195 gives 765,765,765,199, with the last head 3.9% out of
  ratio. The alternative is to put the ratios first, and give 760,760,760,190, which is exactly in
  ratio but 2.6% dark. It matters only for settings that need nearly all the capacitors.
- **Should a restart keep the time since the last change?** It doesn't, even after a clean shutdown. A
  head that overheated on the last frame before lunch is hot again if the server is restarted after
  lunch, and needs up to 86 seconds, though STATUS had called it ready. The alternative is to save
  the time at shutdown, which adds a write that can fail, and doesn't help after a crash.
- **Should there be a way to reset a pack's numbers?** There's none, and anything on this machine can
  send them. One stray `FIRE 1 9223372036854775807` stops pack 1 from ever firing again, unless all the
  saved data is deleted. The alternatives are a limit on how far a number may skip, which would
  refuse some clients that use the time as a number, or a reset, after which a late copy could fire
  twice.
- **How close is "at their set levels"?** A bank of fixed capacitors at one voltage can't make every
  ratio exactly. A pack accepts levels only if it can give each head within 3% of what was asked,
  which keeps any two heads within a tenth of a stop of their ratio. Its reply says what each head
  will give, and a full flash gives exactly that. A few ordinary settings, such as 600,600,40,43, are
  refused. Smaller capacitors or a wider tolerance would let them in.
- **What happens outside matched mode?** The spec doesn't name another mode, but it speaks of weak
  frames. So there's a free mode, in which the cool heads fire with whatever charge there is.
- **Can a trigger that fired nothing be sent again, to fire later?** No. A delayed copy would then
  flash in the wrong frame. It gets its first answer again, and a retake takes a new number.
- **Do packs share an outlet?** Each is taken to have an outlet of its own, all with the same limit.
  Two packs that really were on one outlet would draw up to twice its limit.
- **How large is a pack, and how fast does a head heat?** The spec gives no figures, so those in
  README.md are our own.

## Rules that must always hold
1. Each capacitor feeds at most one head per flash, so no charge is spent twice.
2. A repeated trigger never fires twice, even after a crash.
3. In matched mode, all heads fire at their set levels or none does.
4. An overheated head must cool before it fires again.
5. A pack never charges faster than its outlet allows.
6. No frame is brighter than it was set to be, even just after the pack is turned down.
7. A reply gives what each head really put out, and a weak frame is never called full. A
   repeat's reply is that of the flash that happened.
8. A pack's SET number, trigger number and time never go back.
9. A SET lights heads alike if it asks the same of them, and never makes a lower one the brighter.

## Other rules
- A new pack is matched, empty and cold, with every head off. A trigger still uses up its number.
- After a restart, the packs go on from the last change that was saved to any of them. The time since
  then is lost, so a pack may need to charge or cool again, but is never ready early.
- A new `--outlet-watts` counts from the restart, and time before it counts at the old limit. The
  server saves the new limit first, and doesn't start if it can't. Data that doesn't say what its limit
  was is taken to have had 1 W.
- An overheated head that's turned off doesn't hold up the others.
- In free mode, an overheated head's part of the charge stays in the bank, and counts toward the next
  frame.
- A pack takes the division whose worst head is nearest its level, and of equally close ones, that
  with the highest voltage. It keeps that division until its next SET, even if a newer build would
  choose another.
- Charging, and moving charge to a new division, lose no energy. Heat doesn't dim a head.
- An unmatchable SET doesn't use up its number.
- While the disk is full, no pack fires or takes new settings. STATUS and repeats are still answered.
- On a slow disk, a change is answered once it's saved, however late that is.
- A shutdown answers the requests that have begun. If the disk hangs, it gives up on them after about
  15 seconds, and answers `retry`.
