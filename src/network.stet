// The simulated network, which decides the fate of each message between two hosts.
import random { Rng }
import ./ids { HostId }

pub type Percent = F64 where 0.0 <= it <= 100.0

pub data Delay { least: Duration, most: Duration } where 0s <= least <= most

// It includes its start but not its end, and with no end it lasts forever.
pub data Period { start: Duration = 0s, end: Duration? = none }

pub type Fault = loss(Percent) | repeat(Percent) | delay(Delay)

// Faults for the messages that are sent during a period, on every link or in one direction of one.
pub data Condition {
  link: (HostId, HostId)? = none,
  period: Period = Period {},
  faults: List<Fault>,
}

pub data Traffic { sent: Size = 0, lost: Size = 0, repeated: Size = 0 }

data Quality {
  loss: Percent = 0.0,
  repeat: Percent = 0.0,
  delay: Delay = Delay { least: 1ms, most: 1ms },
}

pub type FaultKind = loss | repeat | delay

pub table kind_of(fault: Fault) -> FaultKind {
  :loss(_)   => :loss
  :repeat(_) => :repeat
  :delay(_)  => :delay
}

// One fault of a condition. It overrides those of its kind that have a lower rank.
data Rule { rank: Size, link: (HostId, HostId)?, period: Period, fault: Fault }

fn outranks(a: Rule, b: Rule) -> Bool { a.rank > b.rank }

// The rules that have begun, on one link or on all, in a heap for each kind of fault.
type Rules { heaps: List<Heap<Rule>> = FaultKind.all.map(_ => Heap<Rule>()) }

fn Rules.add(edit self, rule: Rule) { @heaps[Int(kind_of(rule.fault))].push(rule, outranks) }

// A rule that has ended stays in its heap until it comes to the top.
fn Rules.in_force(edit self, kind: FaultKind, now: Duration) -> Rule? {
  edit heap = @heaps[Int(kind)]
  while heap.peek() is some(rule) and rule.period.end is some(end) and end <= now {
    heap.pop(outranks)
  }

  try heap.peek()
}

// A script may have a line for every link, or for every second, so a message mustn't read them all.
pub type Network {
  upcoming: List<Rule>,  // The next to begin is last.
  on_all_links: Rules = Rules {},
  by_link: Map<(HostId, HostId), Rules> = Map(),
  now: Duration = 0s,
  rng: Rng,
  pub readonly traffic: Traffic = Traffic {},
}

pub fn Network.new(conditions: [Condition], seed: u64) -> Network {
  var upcoming = List<Rule>()
  for condition in conditions {
    for fault in condition.faults {
      upcoming.push(Rule {
        rank: upcoming.size,
        link: condition.link,
        period: condition.period,
        fault,
      })
    }
  }

  upcoming.sort_by(rule => -rule.period.start)
  Network { upcoming, rng: random.new(seed) }
}

fn Network.advance_to(edit self, now: Duration) {
  require now >= @now

  @now = now
  while @upcoming.last() is some(rule) and rule.period.start <= now {
    if rule.link is some(link) {
      @by_link.get_or_insert_by(link, () => Rules {}).add(rule)
    } else {
      @on_all_links.add(rule)
    }

    _ = @upcoming.pop()
  }
}

fn Network.fault(edit self, kind: FaultKind, link: (HostId, HostId)) -> Fault? {
  general = @on_all_links.in_force(kind, @now)
  if edit @by_link.get(link) is some(rules) and rules.in_force(kind, @now) is some(own) {
    if not (general is some(other) and outranks(other, own)) { return own.fault }
  }

  general?.fault
}

// A later condition overrides just the faults that it names.
fn Network.quality(edit self, link: (HostId, HostId), now: Duration) -> Quality {
  @advance_to(now)
  var quality = Quality {}
  if @fault(:loss, link) is some(:loss(percent)) { quality.loss = percent }
  if @fault(:repeat, link) is some(:repeat(percent)) { quality.repeat = percent }
  if @fault(:delay, link) is some(:delay(delay)) { quality.delay = delay }
  quality
}

// Returns how long each copy of a message takes to arrive, so the list is empty if it's lost. A
// host's message to itself doesn't cross the network. `now` may never go back.
pub fn Network.carry(edit self, from: HostId, to: HostId, now: Duration) -> List<Duration> {
  if from == to { return [0s] }

  quality = @quality((from, to), now)
  @traffic.sent += 1
  if @rng.chance(quality.loss / 100.0) {
    @traffic.lost += 1
    return []
  }

  var delays: List<Duration> = [@draw(quality.delay)]
  if @rng.chance(quality.repeat / 100.0) {
    @traffic.repeated += 1
    delays.push(@draw(quality.delay))
  }

  delays
}

fn Network.draw(edit self, delay: Delay) -> Duration {
  Duration.from_ms(@rng.between(delay.least.ms(), delay.most.ms()))
}
