// The channels, and which of them an instructor has joined.
const last_channel = 255

pub type Channel = Int where 1 <= it <= last_channel

// A net is a set of joined channels, or one channel by itself. Every channel is in exactly one, so
// joins have no loops for a frame to go round.
pub type Net = Int

// `nets` is indexed by channel, so its first item isn't used.
pub type Joins { nets: List<Net>, last_net: Net }
  claim @nets.size == last_channel + 1
  claim every net in @nets { net <= @last_net }

pub fn Joins.new() -> Joins {
  claim every a: Channel, b: Channel { result.are_joined(a, b) == (a == b) }

  Joins { nets: List.filled_by(last_channel + 1, channel => channel), last_net: last_channel }
}

pub fn Joins.net_of(self, channel: Channel) -> Net { @nets[channel] }

pub fn Joins.are_joined(self, a: Channel, b: Channel) -> Bool { @net_of(a) == @net_of(b) }

// Lists the channels in this one's net, including itself.
pub fn Joins.joined_with(self, channel: Channel) -> List<Channel> {
  var channels = List<Channel>()
  for other in 1..=last_channel {
    if @are_joined(channel, other) { channels.push(other) }
  }

  channels
}

// Moves all of b's net into a's.
pub fn Joins.join(edit self, a: Channel, b: Channel) {
  claim every channel: Channel {
    @net_of(channel)
      == (old self).net_of(if (old self).are_joined(channel, b) { a } else { channel })
  }

  kept = @net_of(a)
  merged = @net_of(b)
  @nets = @nets.map(net => if net == merged { kept } else { net })
}

// Gives the channel a net to itself. The channels that it leaves stay joined to each other.
pub fn Joins.split(edit self, channel: Channel) {
  claim every other: Channel {
    other == channel
      or (@net_of(other) == (old self).net_of(other) and not @are_joined(channel, other))
  }

  @last_net += 1
  @nets[channel] = @last_net
}

test "joins chain together, and a split takes out just one channel" {
  var joins = Joins.new()
  joins.join(1, 2)
  joins.join(255, 4)
  joins.join(2, 4)
  joins.join(255, 1)
  expect joins.joined_with(2) == [1, 2, 4, 255] and joins.joined_with(3) == [3]
  joins.split(1)
  expect joins.joined_with(2) == [2, 4, 255] and joins.joined_with(1) == [1]
}
