// The simulated network, which decides the fate of each message between two hosts.
import random { Rng }
import ./ids { HostId }

pub type Percent = F64 where 0.0 <= it <= 100.0

pub data Delay { least: Duration, most: Duration } where 0s <= least <= most

// It includes its start but not its end, and with no end it lasts forever.
pub data Period { start: Duration = 0s, end: Duration? = none }

pub type Fault = loss(Percent) | repeat(Percent) | delay(Delay)

// Faults for the messages that are sent during a period, on every link or in one direction of one.
pub data Condition {
  link: (HostId, HostId)? = none,
  period: Period = Period {},
  faults: List<Fault>,
}

pub data Traffic { sent: Size = 0, lost: Size = 0, repeated: Size = 0 }

data Quality {
  loss: Percent = 0.0,
  repeat: Percent = 0.0,
  delay: Delay = Delay { least: 1ms, most: 1ms },
}

pub type Network { conditions: List<Condition>, rng: Rng, pub readonly traffic: Traffic }

pub fn Network.new(take conditions: List<Condition>, seed: u64) -> Network {
  Network { conditions, rng: random.new(seed), traffic: Traffic {} }
}

fn Period.has(self, time: Duration) -> Bool {
  @start <= time and not (@end is some(end) and end <= time)
}

// A later condition overrides just the faults that it names.
fn Network.quality(self, link: (HostId, HostId), now: Duration) -> Quality {
  var quality = Quality {}
  for condition in @conditions {
    if condition.link is some(other) and other != link { continue }
    if not condition.period.has(now) { continue }
    for fault in condition.faults {
      match fault {
        :loss(percent) => quality.loss = percent
        :repeat(percent) => quality.repeat = percent
        :delay(delay) => quality.delay = delay
      }
    }
  }

  quality
}

// Returns how long each copy of a message takes to arrive, so the list is empty if it's lost. A
// host's message to itself doesn't cross the network.
pub fn Network.carry(edit self, from: HostId, to: HostId, now: Duration) -> List<Duration> {
  if from == to { return [0s] }

  quality = @quality((from, to), now)
  @traffic.sent += 1
  if @rng.chance(quality.loss / 100.0) {
    @traffic.lost += 1
    return []
  }

  var delays: List<Duration> = [@draw(quality.delay)]
  if @rng.chance(quality.repeat / 100.0) {
    @traffic.repeated += 1
    delays.push(@draw(quality.delay))
  }

  delays
}

fn Network.draw(edit self, delay: Delay) -> Duration {
  Duration.from_ms(@rng.between(delay.least.ms(), delay.most.ms()))
}
