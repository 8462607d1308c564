// The radio network: who is on it, who is talking and who hears them. It knows nothing of sockets
// or the clock.
part relaying

import ./call_signs { CallSign }
import ./channels { Channel }
import ./endings {
  ends_just_that, ends_just_theirs, ends_just_these, ends_no_call, is_in_the_way, is_join_of,
  is_silent, starts_no_call, yields_to_join,
}
import ./fairness { competes, is_fair, scans }
import ./floors { Call, Cause, Floors, Kind }
import ./hub_rules {
  has_call, has_no_repeats, is_listener, is_past, keeps_holds, keeps_turns, reports_cuts,
  reports_loss, starts_lingers,
}
import ./mayday_rules {
  closes_just_that, is_full, is_waiting, matches_maydays, opens_mayday, records_answers,
}
import ./maydays { Mayday, Maydays, Raised, RealTime }
import ./refusals { Refusal }
import ./relay_rules {
  advances_call, gives_fair_outcomes, is_new_frame, puts_maydays_first, puts_own_maydays_first,
  records_hearing,
}
import ./reports { Cut, Frames, Loss, Relay }
import ./scanners { Outcome, ScanList, Scanner, has_heard, has_seen_end }

pub type Hub {
  pub readonly scanners: Map<CallSign, Scanner> = Map(),
  pub readonly floors: Floors = Floors.new(),
  pub readonly maydays: Maydays = Maydays.new(),
  // This follows from the maydays and the joins. It's kept because every frame needs it.
  pub readonly raised: Raised = Raised.new(),
  // The highest turn of anyone who has left. Every login carries on from it, so an address's turns
  // never go back, and the hub needn't remember each address that it has ever seen.
  pub readonly login_turn: Size = 0,
}
  claim every _, call in @floors.calls { @scanners.has(call.speaker) }
  // Nobody has been given a frame that's still to come.
  claim every _, scanner in @scanners {
    every frame in scanner.given { is_past(@floors, frame) }
  }
  // Only a relay gives anyone a frame.
  claim every method except [relay] {
    every name, scanner in @scanners {
      if (old @scanners).get(name) is some(was) { scanner.given == was.given }
    }
  }
  claim every method except [relay] { keeps_turns(old self, self) }
  // Only these can start, change or end a call, and each says below just which.
  claim every pub method except [press, relay, release, stop, leave, join, cut_silent_calls] {
    starts_no_call(old @floors, @floors) and ends_no_call(old @floors, @floors)
  }
  claim every pub method except [join, split] { identical(@floors.joins, old @floors.joins) }
  // Nothing else logs anyone in or out, or changes what they scan.
  claim every method except [enter, leave, scan] {
    every name: CallSign {
      @scanners.get(name)?.channels == (old @scanners).get(name)?.channels
    }
  }
  // A hold never outlasts its call.
  claim every _, scanner in @scanners {
    if scanner.held_id is some(id) { has_call(@floors, id) }
  }
  // Apart from that, only `hold` starts or ends one, and a login begins with none.
  claim every method except [hold] { keeps_holds(old self, self) }
  claim every mayday in @maydays.open { mayday.id <= @floors.last_id }
  claim matches_maydays(@raised, @maydays, @floors.joins)
  // Only these can open, answer or close a mayday.
  claim every method except [press, relay, all_clear] { identical(@maydays, old @maydays) }

pub fn Hub.new() -> Hub { Hub {} }

pub fn Hub.enter(edit self, name: CallSign) fails Refusal {
  claim succeeds == not (old @scanners).has(name)
  claim if succeeds {
    @scanners[name].channels.is_empty() and @scanners[name].linger is none
  }

  claim if fails { identical(self, old self) }
  claim every other: CallSign {
    other == name or @scanners.get(other) == (old @scanners).get(other)
  }

  if @scanners.has(name) { fail :call_sign_taken }
  @scanners[name] = Scanner.new(@login_turn)
}

pub fn Hub.leave(edit self, name: CallSign, now: MonotonicTime) -> List<Cut> {
  claim starts_no_call(old @floors, @floors)
  claim ends_just_theirs(old @floors, @floors, name)
  claim reports_cuts(old self, @floors, result, :left)
  claim starts_lingers(old self, self, now)
  claim if (old @floors).call_by(name) is none {
    identical(@floors, old @floors) and result.is_empty()
  }

  claim not @scanners.has(name)
  claim every other: CallSign {
    other == name or @scanners.get(other)?.channels == (old @scanners).get(other)?.channels
  }

  var cuts = List<Cut>()
  if @floors.call_by(name) is some(call) { cuts = @cut([call], :left, now) }
  if @scanners.swap_remove(name) is some(scanner) { @login_turn = max(@login_turn, scanner.turn) }
  cuts
}

pub fn Hub.scan(edit self, name: CallSign, take channels: ScanList) fails Refusal {
  claim succeeds == (old @scanners).has(name)
  claim if succeeds { @scanners[name].channels == old channels }
  claim @scanners.get(name)?.linger == (old @scanners).get(name)?.linger
  claim every other: CallSign {
    other == name or @scanners.get(other) == (old @scanners).get(other)
  }

  edit scanner = @scanners.get(name) else fail :not_logged_in
  scanner.scan(channels)
}

// With no call, the listener lets go.
pub fn Hub.hold(edit self, name: CallSign, call_id: Int?) fails Refusal {
  claim succeeds
    == ((old @scanners).get(name) is some(was)
      and if call_id is some(id) {
        any _, call in @floors.calls {
          call.id == id and competes(was.channels, name, @floors.joins, call)
        }
      } else {
        true
      })

  claim if succeeds { @scanners[name].held_id == call_id }
  claim if fails { identical(self, old self) }

  // It changes nothing but this listener's hold, so nobody else can tell.
  claim identical(self, Hub { ..old self, scanners: @scanners })
  claim @scanners.get(name)?.linger == (old @scanners).get(name)?.linger
  claim every other: CallSign {
    other == name or @scanners.get(other) == (old @scanners).get(other)
  }

  edit scanner = @scanners.get(name) else fail :not_logged_in
  if call_id is some(id) and scanner.audible_call(name, @floors, id) is none { fail :no_such_call }
  scanner.hold(call_id)
}

pub data Grant { call_id: Int, cuts: List<Cut> }

// An emergency cuts off the ordinary calls in its way, which may include the speaker's own, and
// opens a mayday.
pub fn Hub.press(
  edit self,
  speaker: CallSign,
  channel: Channel,
  kind: Kind,
  now: MonotonicTime,
  real_time: RealTime,
) -> Grant fails Refusal {
  proved require @scanners.has(speaker)

  // Only another emergency can keep an emergency off the air, and no press cuts one off.
  claim if kind is :emergency {
    succeeds == every _, call in old @floors.calls {
      call.kind is :ordinary
        or (call.speaker != speaker and not (old @floors.joins).are_joined(call.channel, channel))
    }
  }

  claim if kind is :ordinary {
    succeeds
      == every _, call in old @floors.calls { not is_in_the_way(@floors, call, speaker, channel) }
  }

  claim if succeeds {
    @floors.has(Call { id: result.call_id, speaker, channel, kind, last_active: now })
  }

  // Its number is higher than any before, so numbers tell which calls began before a mayday.
  claim if succeeds { result.call_id > old @floors.last_id }

  // No other call starts, and just those that are in an emergency's way end.
  claim if succeeds {
    every _, call in @floors.calls { call.id == result.call_id or (old @floors).has(call) }
  }

  claim if succeeds {
    every _, call in old @floors.calls {
      @floors.has(call) == (kind is :ordinary or not is_in_the_way(@floors, call, speaker, channel))
    }
  }

  claim if succeeds { reports_cuts(old self, @floors, result.cuts, :emergency) }
  claim starts_lingers(old self, self, now)
  claim if fails { identical(@floors, old @floors) }

  claim if succeeds and kind is :emergency {
    opens_mayday(old @maydays, @maydays, result.call_id, speaker, channel)
  } else {
    identical(@maydays, old @maydays)
  }

  // No emergency shows as answered before anyone has replied to it.
  claim if succeeds and kind is :emergency {
    is_waiting(@maydays, speaker, channel) or is_full(old @maydays, channel)
  }

  var cuts = List<Cut>()
  if kind is :emergency {
    if @floors.call_by(speaker)?.kind == :emergency { fail :already_talking }
    if @floors.call_on(channel)?.kind == :emergency { fail :channel_busy }
    cuts = @cut(@floors.calls_in_the_way(speaker, channel), :emergency, now)
  }

  call_id = @floors.grant(speaker, channel, kind, now)
  if kind is :emergency {
    mayday = Mayday { id: call_id, caller: speaker, channel, opened: real_time }
    @maydays.add(mayday, edit @raised, @floors.joins)
  }

  Grant { call_id, cuts }
}

// No later frame would show a gap at the end of a call, so the speaker says which was the last.
pub fn Hub.release(
  edit self,
  speaker: CallSign,
  call_id: Int,
  last_sent: u32,
  now: MonotonicTime,
) -> Loss? fails Refusal {
  // A speaker can always end their own call, and never anyone else's.
  claim succeeds == ((old @floors).call_by(speaker)?.id == call_id)
  claim starts_no_call(old @floors, @floors)
  claim if succeeds { ends_just_theirs(old @floors, @floors, speaker) }

  claim if succeeds {
    (old @floors).call_by(speaker) is some(ended)
      and reports_loss(old self, ended, last_sent, result)
  }

  claim starts_lingers(old self, self, now)
  claim if fails { identical(self, old self) }

  call = @floors.call_by(speaker) else fail :not_talking
  if call.id != call_id { fail :not_talking }
  loss = @loss(call, last_sent)
  @end([call], now)
  loss
}

pub fn Hub.stop(edit self, call_id: Int, now: MonotonicTime) -> Cut fails Refusal {
  // Any call can be stopped, even an emergency, and no other ends with it.
  claim succeeds == any _, call in old @floors.calls { call.id == call_id }
  claim starts_no_call(old @floors, @floors)
  claim ends_just_that(old @floors, @floors, call_id)
  claim if succeeds { reports_cuts(old self, @floors, [result], :stopped) }
  claim starts_lingers(old self, self, now)
  claim if fails { identical(self, old self) }

  call = @floors.call_with_id(call_id) else fail :no_such_call
  @cut([call], :stopped, now)[0]
}

// A mayday that has been closed, and the listeners who scan its channel.
pub data AllClear { mayday: Mayday, listeners: List<CallSign> }

pub fn Hub.all_clear(edit self, id: Int) -> AllClear fails Refusal {
  // Any open mayday can be closed, unless its caller is making an emergency call on its channel.
  claim succeeds == any open in old @maydays.open {
    open.id == id and every _, call in @floors.calls {
      call.speaker != open.caller or call.channel != open.channel or call.kind is :ordinary
    }
  }

  claim if succeeds { closes_just_that(old @maydays, @maydays, id) }
  claim if succeeds {
    result.mayday.id == id and (old @maydays.open).has(result.mayday)
  }

  claim if fails { identical(self, old self) }

  // It ends no call, and starts or ends no linger.
  claim identical(@floors, old @floors) and identical(@scanners, old @scanners)

  mayday = @maydays.with_id(id) else fail :no_such_mayday
  if @floors.call_by(mayday.caller) is some(call)
      and call.kind is :emergency
      and call.channel == mayday.channel {
    fail :still_calling
  }

  @maydays.close(id)
  @raised = @maydays.raised(@floors.joins)
  AllClear { mayday, listeners: @listeners_on(mayday.channel) }
}

// If both sides have a speaker, one of them is cut off. That comes first, so that the cut's
// listeners are just those on its own side.
pub fn Hub.join(edit self, a: Channel, b: Channel, now: MonotonicTime) -> List<Cut> fails Refusal {
  claim starts_no_call(old @floors, @floors)
  claim fails
    == (not (old @floors.joins).are_joined(a, b)
      and (old @floors).call_on(a)?.kind == :emergency
      and (old @floors).call_on(b)?.kind == :emergency)
  claim if succeeds { is_join_of(old @floors.joins, @floors.joins, a, b) }
  claim if succeeds {
    every _, call in old @floors.calls {
      @floors.has(call) == not yields_to_join(old @floors, call, a, b)
    }
  }

  claim if succeeds { reports_cuts(old self, @floors, result, :joined) }
  claim starts_lingers(old self, self, now)
  claim if fails { identical(@floors, old @floors) }

  var cuts = List<Cut>()
  if @floors.joins.are_joined(a, b) { return cuts }
  if @floors.call_on(a) is some(first) and @floors.call_on(b) is some(second) {
    cuts = @cut([call_that_yields(first, second)], :joined, now)
  }

  @floors.join(a, b)
  @raised = @maydays.raised(@floors.joins)
  cuts
}

// An emergency keeps the floor, or else the earlier call does.
fn call_that_yields(a: Call, b: Call) -> Call fails Refusal {
  match (a.kind, b.kind) {
    (:emergency, :emergency) => fail :two_emergencies
    (:emergency, :ordinary) => b
    (:ordinary, :emergency) => a
    (:ordinary, :ordinary) => if a.id > b.id { a } else { b }
  }
}

pub fn Hub.split(edit self, channel: Channel) {
  claim identical(@scanners, old @scanners)
  claim every a: Channel, b: Channel {
    @floors.joins.are_joined(a, b)
      == (a == b or (a != channel and b != channel and (old @floors.joins).are_joined(a, b)))
  }

  @floors.split(channel)
  @raised = @maydays.raised(@floors.joins)
}

pub fn Hub.joined_with(self, channel: Channel) -> List<Channel> {
  @floors.joins.joined_with(channel)
}

pub fn Hub.cut_silent_calls(edit self, now: MonotonicTime) -> List<Cut> {
  claim starts_no_call(old @floors, @floors)
  claim every _, call in old @floors.calls { @floors.has(call) == not is_silent(call, now) }
  claim reports_cuts(old self, @floors, result, :silence)
  claim starts_lingers(old self, self, now)

  @cut(@floors.silent_calls(now), :silence, now)
}

fn Hub.cut(edit self, calls: [Call], cause: Cause, now: MonotonicTime) -> List<Cut> {
  proved require every call in calls { @floors.has(call) }
  proved require every i in 0..calls.size {
    every j in 0..i { calls[i] != calls[j] }
  }

  claim result.size == calls.size
  claim reports_cuts(old self, @floors, result, cause)
  claim ends_just_these(old @floors, @floors, calls)
  claim starts_lingers(old self, self, now)

  cuts = calls.map(call => Cut { call, cause, listeners: @listeners_of(call) })
  @end(calls, now)
  cuts
}

// Calls that end together have to be given together, since who lingers goes by what was on the air
// before any of them ended.
fn Hub.end(edit self, calls: [Call], now: MonotonicTime) {
  proved require every call in calls { @floors.has(call) }
  claim ends_just_these(old @floors, @floors, calls)
  claim starts_lingers(old self, self, now)

  for name, edit scanner in @scanners {
    invariant every other, visited in @scanners {
      (old @scanners).get(other) is some(was)
        and if _rest.has(other) {
          visited == was
        } else {
          has_seen_end(was, visited, other, @floors, @raised, calls, now)
        }
    }

    scanner.calls_end(name, @floors, @raised, calls, now)
  }

  @floors.free(calls)
}

// Returns what's missing from a call, given that its speaker has sent up to `last_sent`.
fn Hub.loss(self, call: Call, last_sent: u32) -> Loss? {
  if last_sent <= call.last_frame { return none }
  frames = Frames { first: call.last_frame + 1, last: last_sent }
  Loss { call, frames, listeners: @listeners_of(call) }
}

fn Hub.listeners_of(self, call: Call) -> List<CallSign> {
  claim every name: CallSign { result.has(name) == is_listener(self, name, call) }
  claim has_no_repeats(result)

  @listeners_on(call.channel, apart_from: call.speaker)
}

// Lists those who scan this channel, or one that's joined to it.
fn Hub.listeners_on(self, channel: Channel, apart_from: Str? = none) -> List<CallSign> {
  @scanners.filter_map(
    (name, scanner) => if name != apart_from and scanner.covers(@floors, channel) {
      name
    } else {
      none
    }
  )
}
