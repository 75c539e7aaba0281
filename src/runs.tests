// Helpers for the tests that run scripts in the simulator. Those are in simulation.tests,
// deadlocks.tests, reruns.tests, protection.tests and turns.tests.
import random { Rng }
import ./script
import ./simulation { Happening, Outcome, run }

pub fn outcome_of(text: Str, seed: u64 = 1) -> Outcome {
  run(script.parse(text), seed, 1h, (_, _) => {})
}

pub fn happenings_in(text: Str) -> List<(Duration, Happening)> {
  var happenings = List<(Duration, Happening)>()
  _ = run(script.parse(text), 1, 1h, (at, happening) => happenings.push((at, happening)))
  happenings
}

pub fn aborted_in(outcome: Outcome) -> List<Int> {
  var numbers = List<Int>()
  for number, fate in outcome.fates {
    if fate is :aborted(_) { numbers.push(number) }
  }

  numbers
}

// The jobs whose probes were passed on after this time, by number and in order of time.
pub fn probe_origins_after(time: Duration, happenings: [(Duration, Happening)]) -> List<Size> {
  happenings.filter_map(((at, happening)) => {
    if at > time and happening is :job(_, :relayed_probe(origin)) { origin.number } else { none }
  })
}

pub type RingSize = Int where 2 <= it <= 8

// Jobs that lock a few resources in any order, with crashes and partitions that all come to an end.
pub fn random_script(edit rng: Rng) -> Text {
  var text = "host h0: r0, r3\nhost h1: r1, r4\nhost h2: r2\nretry {rng.between(20, 300)}ms\n"
  text += "network: loss {rng.below(60)}%, repeat {rng.below(60)}%, delay 0ms..{rng.below(300)}ms\n"
  for number in 0..rng.between(2, 8) {
    var resources: List<Int> = [0, 1, 2, 3, 4], steps = List<Text>()
    rng.shuffle(edit resources)
    for resource in resources[..rng.between(1, 5)] {
      steps.push("lock r{resource}, work {rng.below(200)}ms")
      if rng.chance(0.2) { steps.push("unlock r{resource}") }
    }

    text += "job j{number} on h{rng.below(3)} at {rng.below(4) * 50}ms: {steps.join(", ")}\n"
  }

  for _ in 0..rng.below(6) {
    host = rng.below(3)
    period = "at {rng.below(30) * 100}ms for {rng.below(20) * 100}ms"
    text += if rng.chance(0.5) {
      "crash h{host} {period}\n"
    } else {
      "link h{host} to h{(host + rng.between(1, 2)) % 3} {period}: loss 100%\n"
    }
  }

  text
}

// Returns the names of some of the script's jobs, and the script with lines that protect them.
pub fn protect_at_random(edit rng: Rng, text: Str) -> (List<Text>, Text) {
  var names = List<Text>()
  for job in script.parse(text).jobs {
    if rng.chance(0.5) { names.push(job.name) }
  }

  rng.shuffle(edit names)
  (names, text + names.map(name => "protect {name}\n").join(""))
}
