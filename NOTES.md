# Notes

## Rules that must always hold
1. Only one person at a time can talk on my channel, or on any channel joined to it.
2. I never hear two transmissions mixed together.
3. I never hear myself.
4. An emergency call on a channel that I scan takes over from ordinary traffic at its next frame.
5. I never get the same frame twice, however the channels are joined.
6. Every frame on a channel that I scan is either sent to me, or in my debrief with the reason, unless it says that it's incomplete. A lost frame counts against those who scan the call when the gap is noticed. Frames after the last that the hub accepted, in a call that wasn't released, come under rule 8.
7. Only an instructor can join or split channels, clear the debrief or read the lines of any call sign but the one that their radio is logged in with.
8. If a call that I scan ends without its speaker's release, as when it's stopped, my debrief says so once, with the true cause, unless it says that it's incomplete.
9. A call that's released never gets such a line.
10. An instructor can stop any call, and nobody else can. `STOP` never ends any call but the one that it names.
11. While the hub runs, a late frame from an earlier login never makes my radio drop a newer one.
12. My mayday stays open until an instructor's `ALLCLEAR` names it.
13. While it's open, nobody who scans its channel misses a frame there for someone else's ordinary call, or a linger, on a channel that isn't raised.
14. My mayday is shown as answered exactly when I've been sent an answer. No call that began before a mayday answers it.
15. My hold never outlasts its call or my login.
16. My hold never changes what anyone else hears, or who gets the floor.
17. Unless the channel has 32 open, each emergency that I'm granted leaves me an unanswered mayday there.
18. While my mayday is open, I never miss a frame on its channel for someone else's ordinary call, or a linger, on a channel that isn't my own, unless I hold that call.
19. I linger after someone else's call exactly when I was hearing it as it ended.

## Other rules
- A higher-priority channel interrupts a call that isn't held, and the linger after any call. A linger only holds off channels that rank lower. A listener's own channels rank first, then their other raised ones and then the rest, and their list orders each group.
- An emergency that opens no mayday, because its channel has 32, doesn't make that channel its caller's own.
- Someone who is talking hears only other people's emergency calls.
- Of two emergencies, a listener hears the one that they hold, or else the one that's higher in their own list. On one channel, the first keeps it.
- A held ordinary call gives way while an emergency that the listener scans is on the air. If its channel isn't raised, it also gives way while a call is on the air on a raised channel that they scan. Meanwhile they hear and miss just what they would with no hold, and the hold then applies again.
- A linger alone never keeps a listener from a held call, even on a raised channel.
- A frame that's missed for a held call has `why=hold`, even if that call is an emergency or on a raised channel.
- `HOLD` itself doesn't end a linger or count as hearing the call. Someone whose latest frame was another call's doesn't linger after the held one.
- When one emergency or one sweep for silence ends several calls, who was hearing which goes by the moment before any of them ended. A listener whose own call is among them lingers on its channel, and not on the one that they were hearing.
- A frame from an earlier login doesn't count as hearing a call, so it leads to no linger.
- When an instructor joins two busy channels, an emergency keeps the floor, or else the earlier call does, and the other speaker is cut off. With an emergency on both, the join is refused.
- The debrief and the open maydays are kept in memory, and don't outlast the hub. The debrief doesn't cover frames lost on the way to a listener, since listeners don't acknowledge frames.
- Call signs ignore case, and are shown in capitals.
- A radio that comes back from a new port waits for its old session to time out before it gets its call sign back.
- A place at the hub is taken by an address's first command or frame, and comes free 30 seconds after its last, even if that was BYE.
- A login's first TURN is one more than the highest of any login that has ended, at any address.
- A speaker needn't scan the channel that they talk on, but their linger there only holds anything off while they do.
- A `STOP`, `HOLD`, `MAYDAYS` or `ALLCLEAR` with a negative number is a `bad-command`. Any run of digits is a number, however long.
- After a split, a call carries on at the channel that its speaker pressed. AUDIO and the debrief name that channel, even to someone who hears it through a join.
- The debrief leaves out whatever was said while a listener was logged out or not scanning the channel.
- A speaker who goes from their own ordinary call to an emergency cuts that call off, with `cause=emergency`.
- If the hub itself is held up, as when its laptop freezes, just 0.2 seconds of that count toward a silence, a linger or a radio's time-out. The frames that were waiting are then relayed late, up to a burst of 400 from each radio, and the rest count as lost.
- A mayday's `wait_ms` includes any time that the hub was held up, since its caller was waiting. Setting the laptop's clock doesn't affect it.
- A speaker whose radio times out was silent first, so their call's cause is `silence`. Only BYE gives `left`.
- Frames dropped for being too long or too fast count as lost.
- A whole IPv6 /48 counts as one address for the limit on wrong keys.
- A datagram that isn't in the protocol gets no reply.
