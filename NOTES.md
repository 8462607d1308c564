# Notes

## Open questions
SPEC.md leaves these open. Each says what the hub does today, and what it could do instead.

- **Should one laptop be able to fill the debrief?** With 64 radios and no key, it takes under a second. Nobody's misses then get new lines, even of an emergency, and `CLEAR` loses the old ones. The debrief says `incomplete`, but rule 6 makes no exception for that. Each speaker could have a share of the lines instead.
- **Should a debrief be private once its listener has left?** Anyone can log in under a free call sign and read its debrief, despite rule 7. Call signs could have passwords, or a volunteer could read only this login's lines.
- **Should a new program on the same address and port take over a login?** It does for 30 seconds, unless the old one said BYE, and so can be an instructor without the key. That needs a shared laptop or router. Each HELLO could give a new ticket, which a login is tied to.
- **Should an instructor always be able to log in?** Four addresses can take all 256 places without logging in, and wrong keys from the same address hold off the right one. Some places could be kept for the key, and a long key could be let past the limit.
- **Should a lost frame count against whoever was scanning when it was spoken?** It counts against those who scan when the gap is noticed. So someone who changes channel during a gap gets no line, despite rule 6, and someone who has just tuned in gets one. Both could be given the line.

## Rules that must always hold
1. Only one person at a time can talk on my channel, or on any channel joined to it.
2. I never hear two transmissions mixed together.
3. I never hear myself.
4. An emergency call on a channel that I scan takes over from ordinary traffic at its next frame.
5. I never get the same frame twice, however the channels are joined.
6. Every frame on a channel that I scan is either sent to me, or in my debrief with the reason. Those after the last that the hub accepted, in a call that wasn't released, come under rule 8.
7. Only an instructor can join or split channels, clear the debrief or read someone else's.
8. If a call that I scan ends without its speaker's release, as when it's stopped, my debrief says so once, with the true cause, unless it says that it's incomplete.
9. A call that's released never gets such a line.
10. An instructor can stop any call, and nobody else can. `STOP` never ends any call but the one that it names.
11. While the hub runs, a late frame from an earlier login never makes my radio drop a newer one.

## Other rules
- A higher-priority channel interrupts a call, and the linger after one. A linger only holds off channels that are lower in the listener's list.
- Someone who is talking hears only other people's emergency calls.
- Of two emergencies, a listener hears the one that's higher in their own list. On one channel, the first keeps it.
- When an instructor joins two busy channels, an emergency keeps the floor, or else the earlier call does, and the other speaker is cut off. With an emergency on both, the join is refused.
- The debrief is kept in memory, and doesn't outlast the hub. It doesn't cover frames lost on the way to a listener, since listeners don't acknowledge frames.
- Call signs ignore case, and are shown in capitals. They have no password, so whoever logs in with one can read its debrief.
- A radio that comes back from a new port waits for its old session to time out before it gets its call sign back.
- A place at the hub is taken by an address's first command or frame, and comes free 30 seconds after its last, even if that was BYE.
- A login's first TURN is one more than the highest of any login that has ended, at any address.
- A speaker needn't scan the channel that they talk on, but only lingers on it if they do.
- A `STOP` with a negative number is a `bad-command`. Any run of digits is a number, however long.
- After a split, a call carries on at the channel that its speaker pressed. AUDIO and the debrief name that channel, even to someone who hears it through a join.
- The debrief leaves out whatever was said while a listener was logged out or not scanning the channel.
- A speaker who goes from their own ordinary call to an emergency cuts that call off, with `cause=emergency`.
- If the hub itself is held up, as when its laptop freezes, just 0.2 seconds of that count toward a silence, a linger or a radio's time-out. The frames that were waiting are then relayed late, up to a burst of 400 from each radio, and the rest count as lost.
- A speaker whose radio times out was silent first, so their call's cause is `silence`. Only BYE gives `left`.
- Lost frames count against those who scan the call when the gap is noticed. Frames dropped for being too long or too fast count as lost.
- An address gets 30 wrong keys, and then one try every 2 seconds. A whole IPv6 /48 counts as one address for this.
- A datagram that isn't in the protocol gets no reply.
