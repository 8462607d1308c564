// A hub with a clock that the test moves, where calls go by their speakers' names.
type Drill { hub: Hub, now: MonotonicTime }

fn drill_with(listeners: [(CallSign, ScanList)]) -> Drill {
  var drill = Drill { hub: Hub.new(), now: Clock.monotonic() }
  for (name, scanned) in listeners {
    drill.hub.enter(name)
    drill.hub.scan(name, scanned)
  }

  drill
}

fn Drill.call_by(self, name: CallSign) -> Call {
  @hub.floors.call_by(name) else panic("{name} isn't talking")
}

fn Drill.press(edit self, name: CallSign, channel: Channel, kind: Kind = :ordinary) {
  _ = @hub.press(name, channel, kind, @now, RealTime.now())
}

fn Drill.release(edit self, name: CallSign) {
  call = @call_by(name)
  expect @hub.release(name, call.id, call.last_frame, @now) is none
}

// Returns the speakers who were cut off.
fn Drill.join(edit self, a: Channel, b: Channel) -> List<CallSign> {
  @hub.join(a, b, @now).map(cut => cut.call.speaker)
}

// Sends the speaker's next frame.
fn Drill.say(edit self, name: CallSign) -> Map<CallSign, Outcome> {
  call = @call_by(name)
  @hub.relay(name, call.id, call.last_frame + 1, @now, RealTime.now()).outcomes
}

// Presses the key and sends a first frame.
fn Drill.start(
  edit self,
  name: CallSign,
  channel: Channel,
  kind: Kind = :ordinary,
) -> Map<CallSign, Outcome> {
  @press(name, channel, kind)
  @say(name)
}

fn Drill.hold(edit self, name: CallSign, speaker: CallSign) {
  @hub.hold(name, @call_by(speaker).id)
}

// Calls an emergency, and releases it with no frame.
fn Drill.open_mayday(edit self, name: CallSign, channel: Channel) {
  @press(name, channel, :emergency)
  @release(name)
}

// Opens all the maydays that the channel holds, each by a new caller.
fn Drill.fill_with_maydays(edit self, channel: Channel) {
  crews: List<CallSign> = List.filled_by(32, i => "R{i}")
  for name in crews {
    @hub.enter(name)
    @open_mayday(name, channel)
  }
}

// CAT has just heard ANN's call on channel 2, which is in the middle of her list.
fn after_a_call() -> Drill {
  var drill = drill_with([("ANN", [1, 2, 3]), ("BOB", []), ("CAT", [1, 2, 3]), ("DAN", [])])
  expect drill.start("ANN", 2)["CAT"] == :heard(1)
  drill.release("ANN")
  drill
}

// BOB scans 1 to 4, and holds ANN's call on 2.
fn holding(kind: Kind = :ordinary) -> Drill {
  var drill = drill_with([("ANN", []), ("BOB", [1, 2, 3, 4]), ("CAT", []), ("DAN", [])])
  expect drill.start("ANN", 2, kind)["BOB"] == :heard(1)
  drill.hold("BOB", "ANN")
  drill
}

test "a listener and the last speaker both linger for two seconds" {
  var drill = after_a_call()
  name: CallSign = each("ANN", "CAT")
  expect drill.start("BOB", 3)[name] == :missed(:lingering(2))
  drill.now += 1999ms
  expect drill.say("BOB")[name] == :missed(:lingering(2))
  drill.now += 1ms
  expect drill.say("BOB")[name] is :heard(_)
}

test "a reply is heard from its first frame, over lower traffic that began sooner" {
  var drill = after_a_call()
  _ = drill.start("BOB", 3)
  drill.now += 1s
  expect drill.start("DAN", 2)["CAT"] == :heard(2)
  expect drill.say("BOB")["CAT"] == :missed(:outranked("DAN", 2, :ordinary))
}

test "a higher channel doesn't wait for a linger" {
  var drill = after_a_call()
  expect drill.start("BOB", 1)["CAT"] == :heard(2)
}

test "a linger ends when its channel leaves the scan list" {
  var drill = after_a_call()
  drill.hub.scan("CAT", [3])
  expect drill.start("BOB", 3)["CAT"] == :heard(2)
}

test "nobody lingers after a call that they weren't hearing" {
  var drill = drill_with([("ANN", []), ("BOB", []), ("CAT", [1, 2])])
  expect drill.start("BOB", 2)["CAT"] == :heard(1)
  drill.press("ANN", 1)
  expect drill.say("BOB")["CAT"] == :heard(1)
  drill.release("ANN")
  expect drill.say("BOB")["CAT"] == :heard(1)
}

test "an emergency on the lowest channel takes over at its first frame" {
  var drill = drill_with([("ANN", []), ("BOB", []), ("CAT", [1, 2, 3])])
  expect drill.start("ANN", 1)["CAT"] == :heard(1)
  drill.press("BOB", 3, :emergency)
  expect drill.say("ANN")["CAT"] == :heard(1)
  expect drill.say("BOB")["CAT"] == :heard(2)
  expect drill.say("ANN")["CAT"] == :missed(:outranked("BOB", 3, :emergency))
  drill.release("BOB")
  expect drill.say("ANN")["CAT"] == :missed(:lingering(3))
  drill.now += 2s
  expect drill.say("ANN")["CAT"] == :heard(3)
}

test "an emergency doesn't wait for a linger" {
  var drill = after_a_call()
  expect drill.start("BOB", 3, :emergency)["CAT"] == :heard(2)
}

test "someone who is talking hears emergencies, but never their own" {
  var drill = drill_with([("ANN", [1, 2, 3]), ("BOB", []), ("CAT", [])])
  expect drill.start("ANN", 1, each(Kind.all)).is_empty()
  expect drill.start("BOB", 2)["ANN"] == :missed(:talking)
  expect drill.start("CAT", 3, :emergency)["ANN"] == :heard(1)
  expect drill.say("ANN").is_empty()
}

test "a listener's own order decides between two emergencies" {
  var drill = drill_with([("ANN", []), ("BOB", []), ("CAT", [1, 2]), ("DAN", [2, 1])])
  _ = drill.start("ANN", 1, :emergency)
  outcomes = drill.start("BOB", 2, :emergency)
  expect outcomes["CAT"] == :missed(:outranked("ANN", 1, :emergency))
  expect outcomes["DAN"] == :heard(2)
}

test "an emergency on a raised channel doesn't outrank one that opened no mayday" {
  var drill = drill_with([("ANN", []), ("BOB", []), ("CAT", [1, 2])])
  drill.fill_with_maydays(1)
  expect drill.start("ANN", 1, :emergency)["CAT"] == :heard(1)
  for id in 1..=32 { _ = drill.hub.all_clear(id) }
  expect drill.hub.maydays.open.is_empty()
  expect drill.start("BOB", 2, :emergency)["CAT"] == :missed(:outranked("ANN", 1, :emergency))
}

test "an emergency that opens no mayday doesn't make a full channel its caller's own" {
  var drill = drill_with([("ANN", [1, 2]), ("BOB", []), ("CAT", [])])
  drill.fill_with_maydays(2)
  drill.open_mayday("BOB", 1)
  drill.open_mayday("ANN", 2)
  expect drill.start("BOB", 1)["ANN"] == :heard(1)
  expect drill.start("CAT", 2)["ANN"] == :missed(:outranked("BOB", 1, :ordinary))
}

test "a caller's own channels keep their list's order, through a new login" {
  var drill = drill_with([("ANN", []), ("BOB", []), ("CAT", []), ("DAN", [])])
  drill.open_mayday("BOB", 1)
  for channel in 2..=3 { drill.open_mayday("ANN", channel) }
  _ = drill.hub.leave("ANN", drill.now)
  drill.hub.enter("ANN")
  drill.hub.scan("ANN", [1, 2, 3])
  expect drill.start("DAN", 3)["ANN"] == :heard(1)
  expect drill.start("BOB", 1)["ANN"] == :missed(:mayday("DAN", 3))
  expect drill.start("CAT", 2)["ANN"] == :heard(2)
  expect drill.say("DAN")["ANN"] == :missed(:outranked("CAT", 2, :ordinary))
}

test "after an all-clear, a linger goes on, and only holds off lower channels" {
  var drill = drill_with([("ANN", []), ("BOB", []), ("CAT", [1, 2, 3]), ("DAN", [])])
  _ = drill.start("ANN", 2, :emergency)
  drill.release("ANN")
  expect drill.start("BOB", 1)["CAT"] == :missed(:lingering(2))
  drill.release("BOB")
  _ = drill.hub.all_clear(1)
  expect drill.start("DAN", 3)["CAT"] == :missed(:lingering(2))
  expect drill.start("BOB", 1)["CAT"] == :heard(2)
}

test "a speaker can go straight from an ordinary call to an emergency" {
  var drill = drill_with([("ANN", []), ("BOB", [])])
  drill.press("ANN", 1)
  drill.press("BOB", 2)
  grant = drill.hub.press("ANN", 2, :emergency, drill.now, RealTime.now())
  expect grant.cuts.map(cut => cut.call.speaker) == ["ANN", "BOB"]
  expect drill.press("ANN", 3, :emergency) fails :already_talking
}

test "a refused emergency cuts nobody off" {
  var drill = drill_with([("ANN", []), ("BOB", [])])
  drill.press("ANN", 1)
  drill.press("BOB", 2, :emergency)
  expect drill.press("ANN", 2, :emergency) fails :channel_busy
  expect drill.hub.floors.calls.size == 2
}

test "channels joined in a ring share one floor, and a frame comes once and not to its speaker" {
  var drill = drill_with([("ANN", [3, 2, 1]), ("BOB", [3]), ("CAT", [1, 2, 3]), ("DAN", [4])])
  expect drill.join(1, 2) + drill.join(2, 3) + drill.join(3, 1) == []
  expect drill.start("ANN", 1) == Map.of_pairs([("BOB", :heard(1)), ("CAT", :heard(1))])
  expect drill.press("BOB", 3) fails :channel_busy
}

test "a joined call ranks as the listener's best channel that carries it" {
  var drill = drill_with([("ANN", []), ("BOB", []), ("CAT", [1, 2, 3])])
  _ = drill.start("BOB", 2)
  expect drill.start("ANN", 3)["CAT"] is :missed(_)
  _ = drill.join(1, 3)
  expect drill.say("ANN")["CAT"] == :heard(2)
  expect drill.say("BOB")["CAT"] == :missed(:outranked("ANN", 3, :ordinary))
}

test "joining two busy channels cuts off the later call, unless it's an emergency" {
  var drill = drill_with([("ANN", []), ("BOB", [])])
  (later, loser): (Kind, CallSign) = each((:ordinary, "BOB"), (:emergency, "ANN"))
  (a, b): (Channel, Channel) = each((1, 2), (2, 1))
  drill.press("ANN", 1)
  drill.press("BOB", 2, later)
  expect drill.join(a, b) == [loser]
  expect drill.hub.floors.calls.size == 1 and drill.hub.floors.call_by(loser) is none
}

test "two emergencies can't be joined" {
  var drill = drill_with([("ANN", []), ("BOB", [])])
  drill.press("ANN", 1, :emergency)
  drill.press("BOB", 2, :emergency)
  expect drill.join(1, 2) fails :two_emergencies
  expect drill.hub.floors.calls.size == 2 and not drill.hub.floors.joins.are_joined(1, 2)
}

test "after a split, a call carries on where its speaker pressed" {
  var drill = drill_with([("ANN", []), ("BOB", [1]), ("CAT", [2])])
  _ = drill.join(1, 2)
  expect drill.start("ANN", 1).size == 2
  drill.hub.split(each(1, 2))
  expect drill.say("ANN").keys() == ["BOB"]
  drill.press("CAT", 2)
}

test "a gap in a call's numbers is a loss for those who scan it, even at the end" {
  var drill = drill_with([("ANN", [1]), ("BOB", [1]), ("CAT", [2])])
  drill.press("ANN", 1)
  gap = drill.hub.relay("ANN", 1, 3, drill.now, RealTime.now()).loss
  expect gap?.frames == Frames { first: 1, last: 2 } and gap?.listeners == ["BOB"]
  expect drill.hub.relay("ANN", 1, 4, drill.now, RealTime.now()).loss is none
  expect drill.hub.release("ANN", 1, 5, drill.now)?.frames == Frames { first: 5, last: 5 }
}

type Ending = release | stop | leave | silence | emergency | join

test "a hold ends with its call, however that ends, and not with another" {
  var drill = drill_with([("ANN", []), ("BOB", [1, 2]), ("CAT", []), ("DAN", [])])
  drill.press("DAN", 3)
  _ = drill.start("ANN", 2)
  drill.hold("BOB", "ANN")
  _ = drill.start("CAT", 1)
  drill.release("CAT")
  expect drill.hub.scanners["BOB"].held_id == 2
  match each(Ending.all) {
    :release => drill.release("ANN")
    :stop => _ = drill.hub.stop(2, drill.now)
    :leave => _ = drill.hub.leave("ANN", drill.now)
    :silence => _ = drill.hub.cut_silent_calls(drill.now + 3s)
    :emergency => drill.press("CAT", 2, :emergency)
    :join => _ = drill.join(2, 3)
  }

  expect drill.hub.scanners["BOB"].held_id is none
}

test "a call pressed before a mayday doesn't answer it, even if its first frame comes later" {
  var drill = drill_with([("ANN", [2]), ("CAT", [])])
  drill.press("CAT", 1)
  drill.open_mayday("ANN", 2)
  _ = drill.join(1, 2)
  expect drill.say("CAT")["ANN"] == :heard(1) and drill.hub.maydays.open[0].answered is none
}

test "an emergency takes over from a held call, which comes back without a linger" {
  var drill = holding()
  drill.press("CAT", 3, :emergency)
  expect drill.say("ANN")["BOB"] == :heard(1)
  expect drill.say("CAT")["BOB"] == :heard(2)
  expect drill.say("ANN")["BOB"] == :missed(:outranked("CAT", 3, :emergency))
  expect drill.start("DAN", 1)["BOB"] == :missed(:outranked("CAT", 3, :emergency))
  drill.release("CAT")
  expect drill.say("DAN")["BOB"] == :missed(:hold("ANN", 2))
  expect drill.say("ANN")["BOB"] == :heard(3)
}

test "a call on a mayday's channel takes over from a held call, until the all-clear" {
  var drill = holding()
  drill.open_mayday("CAT", 3)
  expect drill.say("ANN")["BOB"] == :heard(1)
  expect drill.start("DAN", 3)["BOB"] == :heard(2)
  drill.hold("BOB", "ANN")
  expect drill.say("ANN")["BOB"] == :missed(:mayday("DAN", 3))
  _ = drill.hub.all_clear(2)
  expect drill.say("DAN")["BOB"] == :missed(:hold("ANN", 2))
  expect drill.say("ANN")["BOB"] == :heard(3)
}

test "a held call on a raised channel keeps out other ordinary calls, raised or not" {
  var drill = drill_with([("ANN", []), ("BOB", [1, 2, 3]), ("CAT", []), ("DAN", [])])
  for channel in 1..=2 { drill.open_mayday("CAT", channel) }
  expect drill.start("ANN", 2)["BOB"] == :heard(1)
  drill.hold("BOB", "ANN")
  expect drill.start("DAN", each(1, 3))["BOB"] == :missed(:hold("ANN", 2))
  expect drill.say("ANN")["BOB"] == :heard(1)
}

test "a held emergency keeps out any other call, even while its listener talks" {
  var drill = holding(:emergency)
  if each(false, true) { drill.press("BOB", 4) }
  expect drill.start("CAT", 1, each(Kind.all))["BOB"] == :missed(:hold("ANN", 2))
  expect drill.say("ANN")["BOB"] == :heard(1)
}

test "while a hold gives way, a linger on a higher raised channel works as usual" {
  var drill = holding()
  for channel in 3..=4 { drill.open_mayday("CAT", channel) }
  expect drill.start("CAT", 3)["BOB"] == :heard(2)
  drill.release("CAT")
  expect drill.start("DAN", 4)["BOB"] == :missed(:lingering(3))
  expect drill.say("ANN")["BOB"] == :missed(:lingering(3))
  drill.release("DAN")
  expect drill.say("ANN")["BOB"] == :heard(3)
}

test "the linger after a held call holds off lower channels, and not higher ones" {
  var drill = holding()
  drill.release("ANN")
  expect drill.start("DAN", 3)["BOB"] == :missed(:lingering(2))
  expect drill.start("CAT", 1)["BOB"] == :heard(2)
}

test "nobody lingers after a held call that they were sent none of" {
  var drill = drill_with([("ANN", []), ("BOB", [1, 2, 3]), ("CAT", []), ("DAN", [])])
  expect drill.start("CAT", 1)["BOB"] == :heard(1)
  _ = drill.start("ANN", 2)
  drill.hold("BOB", "ANN")
  drill.release("ANN")
  drill.hub.scan("BOB", [2, 3])
  expect drill.start("DAN", 3)["BOB"] == :heard(2)
}

test "a call that a listener's own linger holds off doesn't replace that linger" {
  (own, kept): (Channel, Channel) = each((1, 1), (3, 2))
  var drill = drill_with([("ANN", []), ("BOB", [1, 2, 3, 4]), ("CAT", [])])
  expect drill.start("ANN", 2)["BOB"] == :heard(1)
  drill.press("BOB", own)
  drill.release("BOB")
  drill.release("ANN")
  expect drill.start("CAT", 4)["BOB"] == :missed(:lingering(kept))
}

test "a listener's own call replaces their linger, even on a channel that they don't scan" {
  var drill = after_a_call()
  drill.press("CAT", 9)
  drill.release("CAT")
  expect drill.start("BOB", 3)["CAT"] == :heard(2)
}

test "of calls that end together, neither brings a listener back to the other" {
  var drill = drill_with([("ANN", []), ("BOB", [1, 2, 3]), ("CAT", []), ("DAN", [])])
  presses: List<(CallSign, Channel)> = [("ANN", 2), ("CAT", 1)]
  for (name, channel) in each(presses, presses.reversed()) { drill.press(name, channel) }
  expect drill.say("ANN")["BOB"] == :heard(1) and drill.say("CAT")["BOB"] == :heard(2)
  drill.hold("BOB", "ANN")
  drill.now += 3s
  expect drill.hub.cut_silent_calls(drill.now).size == 2
  expect drill.start("DAN", 3)["BOB"] == :heard(3)
}

test "if a listener's own call ends together with one that they hear, they linger on their own" {
  var drill = drill_with([("ANN", []), ("BOB", [1, 2, 3, 4]), ("CAT", [])])
  presses: List<(CallSign, Channel, Kind)> = [("ANN", 1, :emergency), ("BOB", 3, :ordinary)]
  for (name, channel, kind) in each(presses, presses.reversed()) {
    drill.press(name, channel, kind)
  }

  expect drill.say("ANN")["BOB"] == :heard(1)
  drill.now += 3s
  expect drill.hub.cut_silent_calls(drill.now).size == 2
  expect drill.start("CAT", 4)["BOB"] == :missed(:lingering(3))
}
