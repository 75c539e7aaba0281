// Protection in the simulator: it changes a cycle's victim, and nothing else.
import random
import ./report
import ./runs { aborted_in, happenings_in, outcome_of, protect_at_random, random_script }
import ./script

// The trace without the probes.
fn trace_before(end: Duration, text: Str) -> Text {
  workload = script.parse(text)
  var lines = ""
  for (at, happening) in happenings_in(text) {
    if at >= end { break }
    if happening is :job(_, :relayed_probe(_) | :suspected_cycle | :ignored_stale_probe) {
      continue
    }

    lines += report.trace_line(workload, at, happening)
  }

  lines
}

test "in any script, each victim is the one that the protect lines call for, and every job ends" {
  set_time_limit(120s)
  rerun_line = each("", "rerun: after 50ms\n")
  var rng = random.new(1), passed_over = 0, all_protected = 0
  for _ in 0..1000 {
    (names, text) = protect_at_random(edit rng, random_script(edit rng) + rerun_line)
    workload = script.parse(text)
    outcome = outcome_of(text, u64(rng.below(1000)))
    expect outcome.fates.all(fate => fate.has_ended())
    expect rerun_line == "" or aborted_in(outcome) == []

    for abort in outcome.aborts {
      members = abort.cycle.map(edge => edge.waiter.number)
      unprotected = members.filter(number => not names.has(workload.jobs[number].name))
      expect abort.victim.number == (unprotected.max() else members.max())
      if abort.victim.number != members.max() { passed_over += 1 }
      if unprotected.is_empty() { all_protected += 1 }
    }
  }

  expect passed_over > 100 and all_protected > 100
}

test "until a job is aborted, protection changes no start and no lock's turn" {
  set_time_limit(120s)
  var rng = random.new(1)
  for _ in 0..1000 {
    // Protection changes how far probes go, so random faults would fall on other messages.
    text = random_script(edit rng) + "network: loss 0%, repeat 0%, delay 5ms\n"
    (_, with_protection) = protect_at_random(edit rng, text)

    // Another victim may find the cycle sooner or later, by its own host's retries.
    aborts = outcome_of(text).aborts + outcome_of(with_protection).aborts
    end = aborts.map(abort => abort.at).min() else 1h
    expect trace_before(end, with_protection) == trace_before(end, text)
  }
}

test "protection doesn't move a job ahead of one whose work began again at the same time" {
  outcome = outcome_of("""
    host a: x, y, z
    job old on a: lock x, lock y, unlock x, unlock y, work 5s
    job first on a: work 1s, lock z, work 1s
    job young on a: lock y, lock x, unlock x, unlock y, work 1s, lock z, work 1s
    crash a at 500ms for 500ms
    rerun: after 0ms
    {each("", "protect young")}
    """)
  expect outcome.fates[1..] == [:finished(3s), :finished(4s)]
}
