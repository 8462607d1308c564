# Priority scanning radio hub

This hub lets a bushfire brigade rehearse radio discipline on laptops. Each laptop runs a *radio*,
which is any program that speaks the UDP protocol below. A volunteer presses the talk key to start a
*call* on a channel, and their radio sends the audio in numbered *frames*.

The hub allows one speaker on each channel. Each listener scans several channels in their own order,
and the hub sends them just one call at a time. Afterward, a *debrief* lists what they missed and
why.

Instructors can join channels and stop calls. An emergency call opens a *mayday*, which gives its
channel priority until an instructor's all-clear. A listener can also *hold* a call, to hear it to
its end. The hub keeps everything in memory, so a restart begins a new drill.

The rules on who talks, who hears and what the debrief counts are proved. Reading and writing the
protocol's text, the quotas and the main loop are only tested. The last section has the details.

## Running it
Build the hub, and start it with a key that only the instructors know:

    stet build
    INSTRUCTOR_KEY=choose-a-long-random-key tmp/main --listen 127.0.0.1:7355

The key may have spaces, but can't begin or end with a blank, and has to fit in a `LOGIN` datagram.
Listen on `0.0.0.0:7355` to let other laptops in. Nothing is encrypted, including the key, so use a
network that you trust.

In this example, ANN and DAN talk at once, on channels 1 and 2. BOB scans both, with 1 first, so he
hears just ANN. Paste it all into bash in another terminal, on a hub that has just started. The
comments show what it prints.

```bash
exec 3<>/dev/udp/127.0.0.1/7355 4<>/dev/udp/127.0.0.1/7355 5<>/dev/udp/127.0.0.1/7355
get() { timeout 1 dd bs=1200 count=1 status=none <&$1; }
ask() { echo "$2" >&$1; get $1; }
ann=$(ask 3 'HELLO priority-scan-radio/1' | cut -c8-)
dan=$(ask 4 'HELLO priority-scan-radio/1' | cut -c8-)
bob=$(ask 5 'HELLO priority-scan-radio/1' | cut -c8-)
ask 3 "$ann 1 LOGIN ANN"                # 1 OK
ask 4 "$dan 1 LOGIN DAN"                # 1 OK
ask 5 "$bob 1 LOGIN BOB"                # 1 OK
ask 5 "$bob 2 SCAN 1 2"                 # 2 OK

ask 3 "$ann 2 PRESS 1"                  # 2 OK 1
ask 4 "$dan 2 PRESS 2"                  # 2 OK 2
echo "$ann FRAME 1 1 Fire at the ridge" >&3
echo "$dan FRAME 2 1 Lunch is ready" >&4
echo "$ann FRAME 1 2 Send a tanker" >&3
get 5                                   # AUDIO 1 ordinary ANN 1 1 1 Fire at the ridge
get 5                                   # AUDIO 1 ordinary ANN 1 1 2 Send a tanker
ask 3 "$ann 3 RELEASE 1 2"              # 3 OK
ask 4 "$dan 3 RELEASE 2 1"              # 3 OK

ask 5 "$bob 3 DEBRIEF BOB 0"            # 3 OK end complete
# at=… listener=BOB speaker=DAN channel=2 call=2 kind=ordinary frames=1-1 missed=1 why=priority by=ANN on=1
```

The last line says that BOB missed DAN's frame because he was hearing ANN, whose channel is higher in
his list.

## What a listener hears
1. An emergency on a channel that they scan comes first. Of two, the one higher in their list wins,
   unless they hold the other.
2. Someone who is talking hears nothing else.
3. Otherwise they hear the busy channel that's highest in their list, even if that interrupts a
   lower one. A channel is busy from a call's first frame.
4. When a call ends, its speaker and whoever was hearing it linger on its channel for 2 seconds. That
   holds off lower channels, but not higher ones or emergencies. They were *hearing* it if the latest
   frame that they were sent was that call's, and they'd have been sent another if it had come just
   before the end. A listener has one linger, the latest to begin. Their own call's end starts one,
   which replaces any other, even if they don't scan its channel.
5. A channel is *raised* while it, or one joined to it, has an open mayday. It's a listener's *own*
   while one of those maydays, answered or not, is their call sign's. For 3 and 4, their own channels
   come first, then their other raised ones, and then the rest, and their list orders each group. A
   raised channel with no call or linger holds nothing off. No channel is added to anyone's list.
6. A call that they *hold* comes before all their others, and before any linger. But a held ordinary
   call still gives way to an emergency and to their own talk key. If its channel isn't raised, it
   also gives way while one of their raised channels is busy. Meanwhile the hold does nothing. On a
   raised channel, it keeps out even the answer to their own mayday.

Joined channels act as one, which ranks as the highest of them in a listener's list.

## The protocol
Each message is one datagram of up to 1,200 bytes, with its words separated by spaces.

**Tickets.** A radio sends `HELLO priority-scan-radio/1`, and gets `TICKET` and 16 hex digits. It
starts every later datagram with those digits, from the same address and port. If it gets
`BAD-TICKET`, as it will after the hub restarts, it says hello and logs in again.

**Commands** are `TICKET N COMMAND`, and the reply is `N OK …` or `N ERROR reason`. N has to go up
with each command. Send one at a time, and repeat it until a reply comes, since a repeat only gets
the same reply again. An old N gets `ERROR stale` and the latest one.

| Command | What it does | Its own errors |
|-|-|-|
| `LOGIN NAME [KEY]` | Takes a call sign of up to 20 letters, digits and hyphens. The key, which is all the rest, makes you an instructor | `call-sign-taken`, `already-logged-in`, `wrong-key`, `try-later` |
| `PING` | Keeps you logged in. A radio that sends nothing for 30 seconds is logged out | |
| `BYE` | Logs out | |
| `SCAN [CHANNEL…]` | Sets your list of up to 32 channels, highest priority first. Channels are 1 to 255 | |
| `HOLD [CALL]` | Holds the call with that number, in place of any other. With no number, it lets go | `no-such-call` |
| `PRESS CHANNEL` | Starts a call, and replies `OK CALL` with its number | `channel-busy`, `already-talking` |
| `EMERGENCY CHANNEL` | The same, but it cuts off an ordinary call on that channel, and one of your own. It opens a mayday | the same |
| `RELEASE CALL LAST` | Ends your call. LAST is the last frame that you sent, or 0 | `not-talking` |
| `JOINED CHANNEL` | Lists the channel and those joined to it | |
| `DEBRIEF NAME FROM` | Reads a page of the debrief. Only an instructor can name someone else, or `*` for everyone | `not-instructor` |
| `MAYDAYS FROM` | Lists the open maydays, five at a time | |
| `STOP CALL` | Cuts off the call with that number at once, even an emergency or your own. Its speaker may press again | `not-instructor`, `no-such-call` |
| `ALLCLEAR NUMBER` | Closes the mayday with that number | `not-instructor`, `no-such-mayday`, `still-calling` |
| `JOIN A B` | Joins two channels, and all that are joined to either | `not-instructor`, `two-emergencies` |
| `SPLIT CHANNEL` | Takes one channel out of its join | `not-instructor` |
| `CLEAR` | Empties the debrief | `not-instructor` |

Any command may get `bad-command`, `not-logged-in` or `hub-full`.

**Frames** are `TICKET FRAME CALL NUMBER AUDIO`, and aren't acknowledged. They're numbered from 1 in
each call, and the audio is any 1,024 bytes or fewer. A repeated or late frame is dropped.

Listeners get `AUDIO TURN KIND SPEAKER CHANNEL CALL NUMBER AUDIO`, where KIND is `ordinary` or
`emergency`. TURN goes up when the listener is switched to another call, and for the first frame
after a login, when it may jump by more than one. While the hub runs, it never goes back for one
address and port, through any `BYE`, time-out or change of call sign. The network can still reorder
or repeat datagrams, so a radio should only play a frame whose TURN and then NUMBER are later than
the last one's. **A radio forgets its last TURN only when its ticket changes,** as it does when the
hub restarts.

A speaker who loses the floor gets `CUT CALL REASON`. The reason is `emergency`, `joined`, `stopped`
(by an instructor), `silence` (after 3 seconds with no frame), or `ended` in reply to a frame of a
call that's over. There's no time-out timer, so a stuck key needs an instructor's `STOP`. The call's
number is in each `AUDIO`, and in the debrief of anyone who is missing it.

**Holds.** `HOLD CALL` takes the number from an `AUDIO`. It has to be someone else's call, which has
had a frame and hasn't ended, on a channel that the listener scans or one joined to it. Otherwise the
reply is `no-such-call`, and any hold that they had stays. A hold ends with its call or their login,
and the linger afterward is the usual one. While a `SCAN` or `SPLIT` leaves them not scanning the
call, the hold does nothing, and it applies again if they scan that call again.

**The debrief.** Start FROM 0. The reply is `OK NEXT complete`, and then up to five lines. Ask again
from NEXT until it's `end`. Both count only the lines that you asked for. There's a line for each
listener, call and reason, with the time of its first miss in UTC:

    at=2027-03-01T09:00:04.120Z listener=CAT speaker=BOB channel=2 call=7 kind=ordinary frames=3-9 missed=7 why=priority by=ANN on=1

| `why` | The listener missed them because |
|-|-|
| `priority` | they were hearing a channel that's higher in their list, and both were their own, both just raised, or neither raised |
| `mayday` | they were hearing an ordinary call on a raised channel, and this one wasn't raised, or on their own channel, and this one wasn't their own |
| `emergency` | they were hearing an emergency |
| `hold` | they were hearing the call that they hold, of whatever kind or rank |
| `lingering` | they were waiting for a reply on a channel that ranks higher, by their list or by a mayday |
| `talking` | they were pressing their own talk key |
| `lost` | the frames never reached the hub, or came too late |

When a call ends in any way but its speaker's accepted `RELEASE`, everyone who scans it at that
moment, except its speaker, gets one more line, after the call's others:

    at=2027-03-01T09:00:07.300Z listener=BOB speaker=ANN channel=1 call=8 kind=ordinary after=10 why=cut cause=silence

`at` is when the call ended, and `after` is the last frame that the hub accepted, or 0. **The hub
can't know how many frames the speaker sent after that,** so the line has no `frames` or `missed`,
and a later frame or `RELEASE` adds nothing. `cause` is `silence`, `emergency`, `joined` or
`stopped`, as in the speaker's `CUT`, or `left` if they logged out. Scanning a joined channel counts,
whether or not the listener was hearing the call. A `JOIN` that cuts a call goes by the channels as
they were before it.

**Maydays.** A granted `EMERGENCY` opens a mayday, even if no frame follows. It has that call's
number, and belongs to the caller's call sign and the channel that they pressed. If they already have
an unanswered one open there, no new one opens. Their earlier ones stay as they are, and each needs
its own `ALLCLEAR`. A mayday outlasts its call, its caller's login and `CLEAR`.

The reply to `MAYDAYS FROM` is `OK NEXT`, and then the first five open maydays numbered FROM or above,
lowest first. NEXT is the following one's number, or `end`. `at` is when it opened:

    at=2027-03-01T09:00:04.120Z mayday=2 caller=ANN channel=3 answered=DAN wait_ms=2500
    at=2027-03-01T09:00:09.300Z mayday=5 caller=CAT channel=1 answered=no

It's answered by the first frame of an ordinary call, on its channel or one then joined to it, that
is sent to its caller's call sign. The call has to have been pressed after the mayday opened, so one
that a `JOIN` brings in from earlier is heard, but isn't the answer. `answered` names that speaker,
and `wait_ms` is the whole milliseconds from the opening to that frame. Neither changes afterward,
and it stays open.

Only an instructor's `ALLCLEAR` closes one. It's refused with `still-calling` while the caller is
making an emergency call that they pressed on the mayday's channel. Everyone who scans that channel,
or one joined to it, is sent `ALLCLEAR NUMBER CHANNEL` once. It ends no call, and starts or ends no
linger.

**Quotas.** The hub takes 256 radios, and 64 from one address. Each may send 200 datagrams a second,
with a burst of 400, and the rest are dropped. The debrief holds 250,000 lines. After that it adds no
new ones, and says `incomplete` until it's cleared.

## Limits
- **A channel holds 32 open maydays,** answered or not. Beyond that, an emergency is granted and
  heard as usual, but opens none. One laptop with no key can fill a channel, by changing its call
  sign, and so can one caller who is answered each time. Each mayday then needs its own `ALLCLEAR`.
- **An emergency that gets `channel-busy` leaves no trace,** in `MAYDAYS` or in the debrief.
- **An `ALLCLEAR` also covers the repeats of an unanswered mayday,** since they open no new one. So
  it can close an emergency that the instructor hasn't seen.
- **A mayday's caller can miss its answer.** A `JOIN` can cut the answer off, and a caller who
  doesn't scan the mayday's channel hears none.
- **The debrief can be filled.** One laptop with no key can do that in under a second. Nobody's
  misses then get new lines, even of an emergency, and `CLEAR` loses the old ones.
- **A `CLEAR` between two pages isn't shown to the reader,** who can then skip lines without knowing.
- **A radio that times out gets no notice,** and no debrief line for what it then misses.
- **A speaker whose frames are all too long is only told `silence`,** when the call is cut off.
- **A freeze of the hub stretches a linger** over the frames that were waiting, so a listener can
  miss far more than 2 seconds of them.
- **The hub can't know when a lost frame was spoken.** It counts against those who scan the call when
  the gap is noticed. So someone who changes channel during a gap gets no line, and someone who has
  just tuned in gets one.
- **Call signs have no password.** Whoever logs in with a free one can read its debrief.
- **A login belongs to its address and port.** Another program that takes those over gets the login,
  unless it has timed out, and needs no key. An instructor should say `BYE` before handing over a
  laptop.
- **No places are kept for instructors.** Four addresses can take all 256 without logging in. An
  address also gets 30 wrong keys, and then one try every 2 seconds, which can hold off the right
  key from there. An instructor should log in before the drill begins.
- **Greetings have no quota,** so a flood of `HELLO`s can crowd out frames.
- **`hex:` and `base64:` mean something in a key.** With `hex:4142`, the key `AB` works too. The hub
  won't start, and says why, if anything comes before either prefix or what follows isn't valid.
- **Other mistakes in the key get no warning.** Nobody can log in with one that begins or ends with a
  blank, or is too long for a datagram.
- **A send can wait, and hold everyone up.** That takes up to 10 seconds if the socket's buffer is
  full, as it might be when laptops leave the Wi-Fi. This hasn't been tried on a real network.

## What's proved, and what's tested
These are proved for any state and input, with the gaps in "Where the proofs stop" below. The numbers
are those of the rules in NOTES.md. The hub knows a radio by its address and port, and a call is *on
the air* from its first frame until it ends. `stet prove` checks the proofs, and
`stet test --scripts` runs the tests.

**Who talks (1 and 8)**
- Joined channels have at most one speaker between them, and nobody has two calls.
- The hub grants a press exactly when the speaker has no call, and there's none on that channel or
  one joined to it. For an emergency, only other emergencies count.
- A call ends exactly when its speaker releases it or logs out, an emergency needs its floor or its
  speaker, it yields to a join, an instructor's `STOP` names it, or a sweep finds it 3 seconds
  silent. A `STOP` that's refused changes no call and no debrief.

**Who hears (2 to 5, 9 and 10)**
- A call sign is one radio's alone, and the hub's listeners are just the radios that are logged in.
- A frame is only relayed if it's new and its sender has the floor. Such a frame always is, if it has
  their ticket and is within their pace.
- If no hold applies, a listener is sent just the call that ranks highest of those on the air that
  they scan. They miss it only if it's ordinary, and they're talking or lingering on a higher channel.
- With or without a hold, no ordinary frame gets through while an emergency that they scan is on the
  air.
- A speaker's radio is never sent their own frames.
- A call's end starts a linger of 2 seconds for its speaker, and for anyone else exactly when their
  latest frame came from it and they'd have been sent another just before the end. It replaces any
  that they had. If their own call ends at the same moment, that one's linger is the one they get.
  Nothing else starts one or makes it longer.
- Over a whole login, a listener's turn goes up exactly when they're given a different call, and
  never goes back. A call's frames come in order, and none comes twice.
- While the hub runs, a radio's turn never goes back, whoever logs in or out there. The first
  frame after a login has a higher turn than any that was sent there before.

**The debrief (6 and 7)**
- Each relayed frame is sent to each radio that scans it, or counted in their debrief with a true
  reason. The frames that a later one or a release skips are counted as `lost`.
- A call that's cut off leaves each of its listeners a line, with its true cause and last frame.
  Nothing else leaves a `cut` line, so a released call has none.
- A line is only left out if the debrief says `incomplete`, which it only says when it's full. Only
  an instructor's `CLEAR` removes one.

**Maydays (11 to 14)**
- An emergency that the hub grants opens a mayday, unless its caller has an unanswered one on that
  channel or the channel has 32. Nothing else opens one.
- A mayday stays open until an instructor's `ALLCLEAR` names it. The hub then closes just that one,
  unless its caller is still calling there, and changes no call or linger.
- A channel is raised exactly while it, or one joined to it, has an open mayday. Nobody then misses
  a frame there for someone else's ordinary call, or a linger, on a channel that isn't raised.
- A channel is a listener's own exactly while one of those maydays is their call sign's. They then
  miss no frame there for someone else's ordinary call, or a linger, on a channel that isn't their
  own, unless they hold that call.
- A mayday becomes answered exactly when its caller's radio is first sent a frame of a later ordinary
  call, on its channel or a joined one. The answer names that speaker, and never changes.
- A page is the first five open maydays from the number asked for, with the following one's number.

**Holds (15 and 16)**
- The hub takes a hold exactly when it's for someone else's call, which has had a frame, hasn't ended
  and is scanned. One that's refused changes nothing.
- A hold lasts until its call ends, its listener logs out or their own `HOLD` changes it, and no
  longer. A login begins with none.
- While a listener scans the held call, they're sent its frames and no others, unless it gives way.
  Each frame that it keeps out is counted as `hold`, with the held call's speaker and channel.
- A held emergency never gives way. A held ordinary call gives way just while the listener is talking,
  or scans a call on the air that's more urgent. That means an emergency or, if the held call's
  channel isn't raised, a call on one that is.
- Taking a hold or letting go changes no call, join or mayday, and nothing of any other listener's.
  No hold counts toward who gets the floor, or what anyone else is sent.

**Instructors (8)**
- A radio only becomes an instructor by logging in with the key. Nobody else can stop a call, join,
  split, clear, close a mayday or read another's lines. But a program that takes over their address
  and port also gets their login, until it times out.
- A page is the next five of the lines that were asked for. So a volunteer's pages show nothing of
  anyone else's, except that the debrief is full. Call signs have no password, though.

**Strangers**
- A datagram without its sender's ticket changes nothing, and only its sender gets a reply.

**Where the proofs stop.** They begin with what the parser makes of a datagram, and end with the
datagrams to send and the debrief's lines as values. They take the host's word that a key matches.
Only tests check that:
- datagrams are parsed rightly, and replies, `AUDIO`, notices, debrief lines and the list of maydays
  have the right text
- a valid command is carried out as it was sent and gets the right reply, and a speaker who is cut
  off is told
- a command does nothing extra, such as changing someone else's scan list
- a repeated or late command isn't carried out, and a repeat gets the same reply
- lines have the right times and order, and their `frames` still span the earlier misses that they
  count
- the right listeners are sent an `ALLCLEAR` notice, and a mayday has the right `at` and `wait_ms`
- the right key is accepted, and wrong ones are limited
- each address has its own ticket, and the quotas are kept
- the main loop passes on each datagram and what the server replies, and sweeps on time
- the clock that counts the seconds above leaves out any time that the hub is held up

The tests compare every frame, notice, debrief line and mayday with a slow model's, run the server
on a simulated network, and run the built hub with 256 radios and 32 speakers at once. They do that
again with all 8,160 maydays open, and with every listener holding a call. Whether a radio plays
frames in the order of their turns is up to the radio.

No index or arithmetic in this code can fail, apart from a counter overflowing. Two assumptions are
checked at run time, and would stop the hub: a sender has an IP address, and a debrief line's count
fits in 64 bits.
