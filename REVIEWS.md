# Reviews

## 2027-01-07, at bb7147e

### Bug: a listener lingers after a call that they had stopped hearing, and misses the reply
It costs up to 2 seconds of a call. On a fresh hub, BOB scans 1 and 2.

1. ANN presses 2 (call 1) and sends frame 1. CAT presses 1 (call 2) and sends frame 1. BOB gets both.
2. BOB sends `HOLD 1`. For a second, no frame of ANN's arrives, as when her link drops out. CAT sends
   frames 2 to 50, which BOB rightly misses.
3. CAT sends `RELEASE 2 50`, and then ANN sends `RELEASE 1 1`.
4. DAN answers ANN at once. He presses 2 (call 3), and sends 75 frames, 20 ms apart.

**Right answer:** BOB gets all 75. README.md gives a linger to a call's "speaker and whoever was
hearing it" when it ends. BOB had left CAT's call a second earlier, and his debrief says that he was
hearing ANN's. The ticket also says that the linger after a held call is the usual one.

**What happened:** he got none, although nothing else was on the air. His lines end:

    call=2 kind=ordinary frames=2-50 missed=49 why=hold by=ANN on=2
    call=3 kind=ordinary frames=1-75 missed=75 why=lingering on=1

If one frame of ANN's arrives after the `HOLD`, he gets all 75. NOTES.md says that `HOLD` doesn't
count as hearing the held call, but not that he still counts as hearing the one that he left.

It also happens with no hold. BOB scans 1 and 2, hears ANN's frame 1 on 1, and sends `SCAN 2`. A
second later she sends frame 2 and releases. He sends `SCAN 1 2`, and DAN presses 2. DAN's frame 1
should reach BOB, who wasn't even scanning ANN when she ended. He misses it with `why=lingering on=1`.

### For the owner to decide
Each of these was seen on the built hub. Each follows a written rule, but could hurt a user.

- **A held emergency keeps out a second emergency,** even one that's higher in the list. This is an
  open question in NOTES.md.
- **Any call on a mayday's channel breaks into a held ordinary call** on a channel without one, even
  a radio check, although the ticket says "whatever is on their other channels". This is the other
  open question.
- **A holder can then hear nothing at all.** BOB scans 1, 2 and 3, and holds a call on 3. Channel 2
  has an open mayday. He hears an emergency on 1, which ends, and CAT at once talks on 2. He misses
  both CAT and the held call with `why=lingering on=1`. If a held frame arrives first, he hears CAT.
- **A hold can keep out the answer to the holder's own mayday,** if the held call's channel has a
  mayday too. The mayday rightly stays `answered=no`.
- **A held call that drops out keeps its holder in silence** until it's cut, 3 seconds later.
- **`answered` may reassure an instructor wrongly.** Any ordinary frame counts, even one sent to a
  radio that has just been switched off. It also stays when the caller makes a new emergency call there.

These limits in README.md, which earlier tickets accepted, are still as it describes them:

- One laptop with no key filled the debrief in 0.2 seconds. One also filled a channel's 32 maydays,
  so that the next emergency there opened none.
- A newcomer read a free call sign's debrief, and a new socket on an instructor's port could `CLEAR`.
- With 256 places taken, or after 30 wrong keys from their address, an instructor was refused.
- Someone who had just tuned in got a `lost` line for the gap that the next frame showed.

### What else was tried, with no bug found
- 120,000 random steps by seven radios on the built hub, against a separate model, with each command
  sent twice. Every reply, frame, TURN, notice and mayday agreed, and so did 35,806 debrief lines, apart
  from their times and order, which weren't compared. The model followed the hub on who lingers, so it
  doesn't show the bug above.
- 256 radios, 8,160 maydays and 32 speakers, with 1,024-byte frames at 50 a second for 10 seconds. Each
  of the 224 holders got just their held call's 500 frames, in real time.
- Huge, signed and padded numbers, the last frame number, empty, oversized and random datagrams, odd
  keys, another radio's ticket, and IPv6.
- A listener whose socket closes, a 5-second freeze and a time-out during a hold, and a restart.

A send that waits on a full buffer wasn't tried, since it needs a real network.

## 2027-01-07, second review, at 2b62298

**No new bug was found.** The linger bug above is still open, and a `SPLIT` also leads to it. With 1
and 3 joined, BOB scans 1 and 2, and hears ANN on 3. An instructor sends `SPLIT 3`, ANN releases a
second later, and the instructor sends `JOIN 1 3`. BOB wasn't scanning her call when it ended, so he
should hear CAT's next 50 frames on 2. He missed them all with `why=lingering on=1`.

### For the owner to decide
Each of these was seen on the built hub, and isn't in the list above. Each follows a written rule or
limit, but could hurt a user. The worst come first.

- **A second mayday on a channel leaves no trace.** While ANN's emergency is on 1, CAT's `EMERGENCY 1`
  gets `channel-busy`. Neither `MAYDAYS` nor the debrief tells an instructor that she tried.
- **An `ALLCLEAR` can close an emergency that the instructor hasn't seen.** They list ANN's mayday,
  and she makes a new emergency call there and releases. That opens none, so their `ALLCLEAR` for the
  first leaves the list empty.
- **A `JOIN` can cut off a mayday's answer, and then show it as answered.** CAT is talking on 1, ANN
  calls a mayday on 2, and DAN presses 2 to answer. `JOIN 1 2` cuts DAN off, since CAT's call is
  earlier. CAT's next frame gives `answered=CAT`, although she began before the mayday.
- **A mayday's caller can miss the whole answer.** ANN scans 1 and 2, and calls on 2 while 1 has
  someone else's mayday. Ordinary talk on 1 kept out all 75 frames of her answer. A caller who doesn't
  scan their mayday's channel hears no answer either, and has no debrief line for it.
- **A listener is logged out with no notice,** even in the middle of a call, if they send nothing for
  30 seconds. BOB then missed a whole emergency, and his debrief was empty and `complete`. A restart
  is as quiet until his next command, and `MAYDAYS` then shows no sign of the maydays that it lost.
- **A radio that comes back from a new port can't use its call sign for up to 30 seconds,** even for
  an emergency. Its frames go to the old port meanwhile, so its debrief shows nothing missed.
- **A freeze stretches a linger over the frames that were waiting.** The hub froze for 6 seconds just
  as BOB began to linger on 1. He missed 390 frames on 2, or nearly 8 seconds, with `why=lingering`.
- **A listener's own release takes away another linger.** BOB scans 1, 2 and 3, talks on 3, and hears
  ANN's emergency on 1. He releases, and so does she, with no frame between. He doesn't linger on 1,
  and hears a call on 2 at once. Item 4 of "What a listener hears" gives him that linger, and only the
  proved section has the exception. A press and release on a channel that he doesn't scan also ends one.
- **A speaker whose frames are too long is told `silence`.** Frames of 1,025 bytes get no reply, and
  the call is cut after 3 seconds. Nothing shows the speaker or an instructor the real cause.
- **A `CLEAR` between two pages isn't shown to the reader.** The next page was `OK end complete`, which
  left out both the rest of the old lines and the three new ones.
- **Greetings have no quota.** One sender of a million a second, on loopback, cost an emergency 88 of
  its 250 frames, which the debrief counted. At 100,000 a second, none was lost.
- **`hex:` and `base64:` mean something in a key,** which README.md doesn't say. With the key
  `the old hex: gate`, the hub won't start, and says why. With `hex:4142`, the key `AB` also works.

### What else was tried, with no bug found
- 256 radios with up to 253 speakers at 50 frames a second, and with 32 speakers at the quota of 200.
  An emergency among them lost no frame, and none took more than 11 ms.
- Freezes of 5 to 35 seconds that overran the socket's buffer or a radio's burst. Each frame was sent
  or counted as `lost`, and no call or login was dropped.
- 256,000 instructor logins, 100,000 call signs, and filling and clearing the debrief three times.
  Memory peaked at about 52 MB each time.
- Listening on `0.0.0.0` and `[::]`, with one radio writing to two of the hub's addresses. The limits
  on places and wrong keys stayed separate for each IPv4 address.
- A second hub on the same port, page numbers around each power of two from 2^28 to 2^65, the highest
  command number, and README.md's example.

A send that waits on a full buffer still hasn't been tried, nor has a laptop that sleeps.
