# Reviews

## 2027-01-07, at bb7147e

### Bug: a listener lingers after a call that they had stopped hearing, and misses the reply
It costs up to 2 seconds of a call. On a fresh hub, BOB scans 1 and 2.

1. ANN presses 2 (call 1) and sends frame 1. CAT presses 1 (call 2) and sends frame 1. BOB gets both.
2. BOB sends `HOLD 1`. For a second, no frame of ANN's arrives, as when her link drops out. CAT sends
   frames 2 to 50, which BOB rightly misses.
3. CAT sends `RELEASE 2 50`, and then ANN sends `RELEASE 1 1`.
4. DAN answers ANN at once. He presses 2 (call 3), and sends 75 frames, 20 ms apart.

**Right answer:** BOB gets all 75. README.md gives a linger to a call's "speaker and whoever was
hearing it" when it ends. BOB had left CAT's call a second earlier, and his debrief says that he was
hearing ANN's. The ticket also says that the linger after a held call is the usual one.

**What happened:** he got none, although nothing else was on the air. His lines end:

    call=2 kind=ordinary frames=2-50 missed=49 why=hold by=ANN on=2
    call=3 kind=ordinary frames=1-75 missed=75 why=lingering on=1

If one frame of ANN's arrives after the `HOLD`, he gets all 75. NOTES.md says that `HOLD` doesn't
count as hearing the held call, but not that he still counts as hearing the one that he left.

It also happens with no hold. BOB scans 1 and 2, hears ANN's frame 1 on 1, and sends `SCAN 2`. A
second later she sends frame 2 and releases. He sends `SCAN 1 2`, and DAN presses 2. DAN's frame 1
should reach BOB, who wasn't even scanning ANN when she ended. He misses it with `why=lingering on=1`.

### For the owner to decide
Each of these was seen on the built hub. Each follows a written rule, but could hurt a user.

- **A held emergency keeps out a second emergency,** even one that's higher in the list. This is an
  open question in NOTES.md.
- **Any call on a mayday's channel breaks into a held ordinary call** on a channel without one, even
  a radio check, although the ticket says "whatever is on their other channels". This is the other
  open question.
- **A holder can then hear nothing at all.** BOB scans 1, 2 and 3, and holds a call on 3. Channel 2
  has an open mayday. He hears an emergency on 1, which ends, and CAT at once talks on 2. He misses
  both CAT and the held call with `why=lingering on=1`. If a held frame arrives first, he hears CAT.
- **A hold can keep out the answer to the holder's own mayday,** if the held call's channel has a
  mayday too. The mayday rightly stays `answered=no`.
- **A held call that drops out keeps its holder in silence** until it's cut, 3 seconds later.
- **`answered` may reassure an instructor wrongly.** Any ordinary frame counts, even one sent to a
  radio that has just been switched off. It also stays when the caller makes a new emergency call there.

These limits in README.md, which earlier tickets accepted, are still as it describes them:

- One laptop with no key filled the debrief in 0.2 seconds. One also filled a channel's 32 maydays,
  so that the next emergency there opened none.
- A newcomer read a free call sign's debrief, and a new socket on an instructor's port could `CLEAR`.
- With 256 places taken, or after 30 wrong keys from their address, an instructor was refused.
- Someone who had just tuned in got a `lost` line for the gap that the next frame showed.

### What else was tried, with no bug found
- 120,000 random steps by seven radios on the built hub, against a separate model, with each command
  sent twice. Every reply, frame, TURN, notice and mayday agreed, and so did 35,806 debrief lines, apart
  from their times and order, which weren't compared. The model followed the hub on who lingers, so it
  doesn't show the bug above.
- 256 radios, 8,160 maydays and 32 speakers, with 1,024-byte frames at 50 a second for 10 seconds. Each
  of the 224 holders got just their held call's 500 frames, in real time.
- Huge, signed and padded numbers, the last frame number, empty, oversized and random datagrams, odd
  keys, another radio's ticket, and IPv6.
- A listener whose socket closes, a 5-second freeze and a time-out during a hold, and a restart.

A send that waits on a full buffer wasn't tried, since it needs a real network.
