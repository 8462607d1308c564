# Notes

## Rules that must always hold
1. Only one person at a time can talk on my channel, or on any channel joined to it.
2. I never hear two transmissions mixed together.
3. I never hear myself.
4. An emergency call on a channel that I scan takes over from ordinary traffic at its next frame.
5. I never get the same frame twice, however the channels are joined.
6. Every frame on a channel that I scan is either sent to me, or in my debrief with the reason, unless it says that it's incomplete. A lost frame counts against those who scan the call when the gap is noticed. Frames after the last that the hub accepted, in a call that wasn't released, come under rule 7.
7. If a call that I scan ends without its speaker's release, as when it's stopped, my debrief says so once, with the true cause, unless it says that it's incomplete. A call that's released never gets such a line.
8. Only an instructor can stop a call, join or split channels, clear the debrief or read the lines of any call sign but the one that their radio is logged in with. They can stop any call, and `STOP` never ends any but the one that it names.
9. While the hub runs, a late frame from an earlier login never makes my radio drop a newer one.
10. I linger after someone else's call exactly when I was hearing it as it ended.
11. Unless the channel has 32 open, each emergency that I'm granted leaves me an unanswered mayday there.
12. My mayday stays open until an instructor's `ALLCLEAR` names it.
13. While it's open, nobody who scans its channel misses a frame there for someone else's ordinary call, or a linger, on a channel that isn't raised. Nor do I miss one for such a call or linger on a raised channel that isn't my own, unless I hold that call.
14. My mayday is shown as answered exactly when I've been sent an answer. No call that began before a mayday answers it.
15. My hold never outlasts its call or my login.
16. My hold never changes what anyone else hears, or who gets the floor.

## Other rules
- `HOLD` itself doesn't end a linger.
- When one emergency or one sweep for silence ends several calls, who was hearing which goes by the moment before any of them ended.
- A frame from an earlier login doesn't count as hearing a call, so it leads to no linger.
- A speaker's linger on a channel only holds anything off while they scan it.
- When an instructor joins two busy channels, an emergency keeps the floor, or else the earlier call does, and the other speaker is cut off. With an emergency on both, the join is refused.
- After a split, a call carries on at the channel that its speaker pressed. AUDIO and the debrief name that channel, even to someone who hears it through a join.
- The debrief leaves out whatever was said while a listener was logged out or not scanning the channel. Nor does it cover frames lost on the way to a listener, since listeners don't acknowledge frames.
- Frames dropped for being too long or too fast count as lost.
- A speaker whose radio times out was silent first, so their call's cause is `silence`. Only BYE gives `left`.
- If the hub itself is held up, as when its laptop freezes, just 0.2 seconds of that count toward a silence, a linger or a radio's time-out. The frames that were waiting are then relayed late, up to a burst of 400 from each radio, and the rest count as lost.
- A mayday's `wait_ms` includes any time that the hub was held up, since its caller was waiting. Setting the laptop's clock doesn't affect it.
- Call signs ignore case, and are shown in capitals.
- A radio that comes back from a new port waits for its old session to time out before it gets its call sign back.
- A place at the hub is taken by an address's first command or frame, and comes free 30 seconds after its last, even if that was BYE.
- A login's first TURN is one more than the highest of any login that has ended, at any address.
- A whole IPv6 /48 counts as one address for the limit on wrong keys.
- A `STOP`, `HOLD`, `MAYDAYS` or `ALLCLEAR` with a negative number is a `bad-command`. Any run of digits is a number, however long.
- A datagram that isn't in the protocol gets no reply.
