# Notes

## Rules that must always hold
They rely on the saved data being kept whole (README.md, "Looking after the data").

1. Each capacitor feeds at most one head per flash, so no charge is spent twice.
2. A repeated trigger or SHOOT never fires twice, and a repeated SWAP never swaps twice, even after a crash.
3. In matched mode, all of a pack's heads fire at their set levels or none does. On a SHOOT, the same goes
   for every head in the rig, even through a crash.
4. An overheated head must cool before it fires again, wherever a SWAP has put it. A spare that goes in
   stays dark for just as long as its `spare_cool_ms` showed, so at 0 it never holds a frame. Only a restart
   in between may lengthen that wait.
5. An outlet never gives more than its limit, to one pack or to all that share it, and that limit changes
   only when someone gives a new one.
6. No frame is brighter than it was set to be, even just after the pack is turned down.
7. A reply gives what each head really put out, and a weak frame is never called full. A repeat's reply is
   that of the flash that happened.
8. A pack's SET number, trigger number, SWAP number and time never go back, and nor do a rig's RIG number,
   SHOOT number and time.
9. A SET lights heads alike if it asks the same of them, and never makes a lower one the brighter.
10. No pack is in two rigs.
11. A SWAP changes no pack's settings or charge, so the children before and after it are lit alike.

## Other rules
### Levels, charge and heat
- A new pack is matched, empty and cold, with every head off. Its spare is cold until its first SWAP, even
  in data that was saved before there were spares.
- Each head's nearness to its level comes before exact ratios. So `780,780,780,195` gives
  `765.072,765.072,765.072,198.72`, and not `760,760,760,190`.
- A pack keeps its division until its next SET, even if a newer build would choose another.
- Charging, and moving charge to a new division, lose no energy. Heat doesn't dim a head.
- An overheated head that's turned off, or is the spare, doesn't hold up the others or count in `ready_ms`.
- In free mode, an overheated head's part of the charge stays in the bank, and counts toward the next frame.
- Each shared rig has one outlet to itself, with the same limit as any other. A pack takes its turn there
  even if it's too hot to fire.
- Any change counts from its own moment. The time before it counts as things stood then.

### Numbers
- A trigger or a SHOOT that's held uses up its number, even with every head off, so a late copy can't flash
  in the wrong frame. An unmatchable SET doesn't use up its number.
- A SET is a repeat only if it asks for the same mode and levels, however the levels are written. A RIG is a
  repeat only if it has the same OUTLET, and the same packs in the same order.
- Numbers can't be reset. A pack or a rig that has been sent the highest one takes no more of that kind.

### Restarts and the disk
- After a restart, even a clean one, the packs go on from the last change that was saved to any pack or rig,
  even an empty rig. The time since then is lost, so a pack or its spare may need to charge or cool again,
  but is never ready early.
- A new `--outlet-watts` counts from the restart, and time before it counts at the old limit, or at 1 W if
  the data doesn't say what that was. The server saves the new limit first, and doesn't start if it can't.
- While the disk is full, no pack fires, takes new settings or swaps a head, and no rig changes. STATUS,
  RIGSTATUS and repeats are still answered.
- On a slow disk, a change is answered once it's saved, however late that is.
- A shutdown answers the requests that have begun. If the disk hangs, it gives up on them after about
  15 seconds, and answers `retry`.
