// The maydays that are open. Each outlasts the call that opened it, and its caller's login.
import ./call_signs { CallSign }
import ./channels { Channel, Joins, Net }
import ./floors { Call }
import ./mayday_rules { closes_just_that, matches_maydays, opens_mayday, records_answers }
import ./scanners { Outcome }

const max_per_channel = 32
const maydays_per_page = 5

// Unlike the `now` of silences and lingers, this includes any time that the hub was held up.
pub data RealTime { utc: Moment, monotonic: MonotonicTime }

pub fn RealTime.now() -> RealTime { RealTime { utc: Clock.now(), monotonic: Clock.monotonic() } }

pub data Answer { by: CallSign, wait: Duration }

// It has the id of the call that opened it.
pub data Mayday {
  id: Int,
  caller: CallSign,
  channel: Channel,
  opened: RealTime,
  answered: Answer? = none,
}

pub type Maydays { pub readonly open: List<Mayday> = [] }
  claim every later in 0..@open.size {
    every earlier in 0..later { @open[earlier].id < @open[later].id }
  }

pub fn Maydays.new() -> Maydays { Maydays {} }

// Does nothing if the caller already has an unanswered one on that channel, or the channel is full.
pub fn Maydays.add(edit self, take mayday: Mayday, edit raised: Raised, joins: Joins) {
  proved require every other in @open { other.id < mayday.id }
  proved require mayday.answered is none, matches_maydays(raised, self, joins)
  claim opens_mayday(old self, self, mayday.id, mayday.caller, mayday.channel)
  claim matches_maydays(raised, self, joins)

  if @has_unanswered(mayday.caller, mayday.channel) or not @has_room_on(mayday.channel) { return }
  raised.add(mayday.caller, joins.net_of(mayday.channel))
  @open.push(mayday)
}

fn Maydays.has_unanswered(self, caller: CallSign, channel: Channel) -> Bool {
  @open.any(
    mayday => mayday.channel == channel and mayday.caller == caller and mayday.answered is none
  )
}

fn Maydays.has_room_on(self, channel: Channel) -> Bool {
  @open.count(mayday => mayday.channel == channel) < max_per_channel
}

// The nets that have an open mayday, and which of them are each caller's own.
pub type Raised {
  pub readonly nets: Set<Net> = Set(),
  pub readonly own: Map<CallSign, Set<Net>> = Map(),
}
  claim every _, owned in @own {
    every net in owned { @nets.has(net) }
  }

pub fn Raised.new() -> Raised { Raised {} }

fn Raised.add(edit self, caller: CallSign, net: Net) {
  @nets.add(net)
  @own.get_or_insert(caller, Set()).add(net)
}

// The groups of channels that maydays lift above the rest of a listener's list, highest first.
pub type Tier = own | raised

// A tier includes the nets of any above it.
pub fn Raised.nets_in(self, tier: Tier, listener: CallSign) -> read Set<Net>? {
  match tier {
    :own => @own.get(listener)
    :raised => @nets
  }
}

// Whether net `a` is in a higher tier than `b`, or is in one while `b` is in none.
pub fn Raised.lifts_over(self, listener: CallSign, a: Net, b: Net) -> Bool {
  Tier.all.any(tier => @nets_in(tier, listener) is some(nets) and nets.has(a) and not nets.has(b))
}

pub fn Maydays.raised(self, joins: Joins) -> Raised {
  claim matches_maydays(result, self, joins)

  var raised = Raised.new()
  for mayday in @open { raised.add(mayday.caller, joins.net_of(mayday.channel)) }
  raised
}

// The call's latest frame answers the earlier maydays on its channels whose callers are sent it.
pub fn Maydays.record_answers(
  edit self,
  call: Call,
  outcomes: Map<CallSign, Outcome>,
  joins: Joins,
  sent: RealTime,
) {
  claim records_answers(old self, self, call, outcomes, joins, sent)

  if call.kind is :emergency { return }
  for edit mayday in @open {
    if joins.are_joined(mayday.channel, call.channel)
        and mayday.answered is none
        and call.id > mayday.id
        and outcomes.get(mayday.caller) is some(:heard(_)) {
      mayday.answered = Answer { by: call.speaker, wait: sent.monotonic - mayday.opened.monotonic }
    }
  }
}

pub fn Maydays.with_id(self, id: Int) -> Mayday? { @open.first_where(mayday => mayday.id == id) }

pub fn Maydays.close(edit self, id: Int) {
  claim closes_just_that(old self, self, id)

  @open.retain(mayday => mayday.id != id)
}

// `next` is the id of the first mayday after these, if there is one.
pub data MaydayPage { maydays: List<Mayday>, next: Int? }

pub fn Maydays.page(self, from: Int) -> MaydayPage {
  spec asked = @open.filter(mayday => mayday.id >= from)
  claim result.maydays == asked[..min(5, asked.size)]
  claim result.next == asked.get(5)?.id

  start = @open.partition_point(mayday => mayday.id < from)
  rest = @open[start..]
  prove @open[..start].filter(mayday => mayday.id >= from) == []
  MaydayPage { maydays: rest.first_items(maydays_per_page), next: rest.get(maydays_per_page)?.id }
}
