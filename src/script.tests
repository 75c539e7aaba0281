import ./network { Network }

test "a script with every kind of statement" {
  workload = parse("""
    # Two hosts.
    host east: printer, disk
    host west  # It has no resources.

    job late on west at 1.5s: lock disk, work 20ms, unlock disk, lock disk
    job early on east
    retry 50ms
    network: loss 2.5%, delay 1ms..9ms
    link west to east at 1s for 2s: repeat 100%, delay 1m
    crash east for 1s
    crash west at 5s
    """)

  disk = ResourceId { number: 1, host: 0 }
  steps: List<Step> = [:lock(disk), :work(20ms), :unlock(disk), :lock(disk)]
  expect workload == Workload {
    hosts: ["east", "west"],
    resources: ["printer", "disk"],
    jobs: [
      PlannedJob { name: "early", host: 0, start: 0s, steps: [] },
      PlannedJob { name: "late", host: 1, start: 1500ms, steps },
    ],
    conditions: [
      Condition { faults: [:loss(2.5), :delay(Delay { least: 1ms, most: 9ms })] },
      Condition {
        link: (1, 0),
        period: Period { start: 1s, end: 3s },
        faults: [:repeat(100.0), :delay(Delay { least: 1m, most: 1m })],
      },
    ],
    crashes: [
      Crash { host: 0, period: Period { end: 1s } },
      Crash { host: 1, period: Period { start: 5s } },
    ],
    retry_period: 50ms,
  }
}

test "jobs that start together keep the order of their lines" {
  workload = parse("host h\r\njob z on h at 1s\r\njob a on h at 1s\r\njob m on h\r\n")
  expect workload.jobs.map(job => job.name).join(" ") == "m z a"
}

data Start { ms: u8, is_east: Bool }

test "a job is older if it starts sooner, or together and on an earlier line" (
  starts: List<Start>,
) {
  var text = "host west\nhost east\n"
  for line, start in starts {
    text += "job {line} on {if start.is_east { "east" } else { "west" }} at {start.ms % 4}ms\n"
  }

  var oldest_first = List<Text>()
  for ms in 0..4 {
    for line, start in starts {
      if start.ms % 4 == ms { oldest_first.push("{line}") }
    }
  }

  expect parse(text).jobs.map(job => job.name) == oldest_first
}

test "the last retry line wins" {
  expect parse("retry 1ms\nretry 9s\nretry 5s").retry_period == 5s
}

test "a rerun line covers its job, and one without a name covers the others wherever it stands" {
  var lines: List<Text> = ["host h", "job b on h at 1s", "job a on h", "rerun b: after 0ms"]
  expect parse(lines.join("\n")).jobs.map(job => job.rerun?.pause) == [none, 0s]

  lines.insert(each(0..=4), "rerun: after 2s")
  expect parse(lines.join("\n")).jobs.map(job => job.rerun?.pause) == [2s, 0s]
}

test "a rerun's items may come in any order" {
  var items: List<Str> = ["after 1s", "limit 3"]
  items.swap(0, each(0..2))
  items.insert(each(0..=2), "double up to 1m")
  expect parse_rerun(items) == Rerun { pause: 1s, longest_pause: 1m, limit: 3 }
}

test "a rerun line is refused if it's the second of its kind, or comes before its job" {
  expect parse("rerun: after 1s\nrerun: after 1s") fails ScriptError {
    line_number: 2,
    problem: "there's already a rerun line without a name",
  }

  expect parse("host h\nrerun j: after 1s\njob j on h") fails ScriptError { line_number: 2, .. }
}

test "a protect line marks its own job, and changes nothing else" {
  text = "host h\njob c on h at 1s\njob a on h\njob b on h\n"
  (name, age) = each(("a", 0), ("b", 1), ("c", 2))
  var expected = parse(text)
  expected.jobs[age].is_protected = true
  expect parse("{text}protect {name}") == expected
}

test "a byte-order mark and tabs are allowed" {
  expect parse("\u{feff}host\ta:\tr") == parse("host a: r")
}

const statements: List<Text> = [
  "host east: disk, tape",
  "host west",
  "job j on west at 1s: lock disk, work 20ms, unlock disk, lock tape",
  "network for 3s: loss 10%, delay 1ms..9ms",
  "link west to east at 1s: repeat 5%",
  "crash east at 2s for 1s",
  "retry 50ms",
  "rerun j: after 1s, double up to 1m, limit 3",
  "protect j",
]

// The script of all those statements, with `line` in place of one of them.
fn script_with(index: Size, line: Str) -> Text {
  var lines = copy statements
  lines[index] = line
  lines.join("\n")
}

fn reading_of(script: Str) -> Workload? {
  parse(script) catch _ { none }
}

test "wherever a # is put, the rest of its line is ignored just if it begins a comment" {
  index = each(0..statements.size)
  line = statements[index].replace(" ", each(" ", "\t"))
  for at in 0..=line.size {
    (before, after) = (line[..at], line[at..])
    marked = reading_of(script_with(index, "{before}#{after}"))
    cut_short = reading_of(script_with(index, before))
    if at == 0 or line[at - 1] is ' ' | '\t' {
      expect marked == cut_short
    } else {
      expect marked is none or marked != cut_short
    }
  }
}

test "a name keeps each # that's in it" {
  name = each("a#", "a#1", "a##b#", "é#", "a\u{a0}#")
  workload = parse("host {name}: {name} # one\njob {name} on {name}: lock {name}, work 1s\t#two #")
  steps: List<Step> = [:lock(ResourceId { number: 0, host: 0 }), :work(1s)]
  expect workload == Workload {
    hosts: [name],
    resources: [name],
    jobs: [PlannedJob { name, host: 0, start: 0s, steps }],
  }
}

test "a carriage return anywhere inside a line is refused, with that line's number" {
  index = each(0..statements.size)
  line = each(statements[index], "{statements[index]} # a comment", "# a comment")
  ending = each("\n", "\r\n")
  for at in 0..line.size {
    text = script_with(index, "{line[..at]}\r{line[at..]}").replace("\n", ending)
    _ = parse(text) catch e {
      expect e.line_number == index + 1
      continue
    }

    panic("the script was accepted")
  }
}

// What the line does to some messages and to a job's reruns, or none if it's refused.
fn effect_of(head: Str, items: [Str]) -> (List<List<Duration>>, Rerun?)? {
  workload = try reading_of("host a\nhost b\njob j on a\n{head}: {items.join(", ")}")
  var network = Network(workload.conditions, 1)
  (List.filled_by(100, _ => network.carry(0, 1, 0s)), workload.jobs[0].rerun)
}

test "whatever settings a line lists, it's refused or each one's value makes a difference" {
  faults: List<(Str, Str)> = [
    ("loss 10%", "loss 60%"),
    ("repeat 10%", "repeat 60%"),
    ("delay 2ms", "delay 3ms..9ms"),
  ]

  reruns: List<(Str, Str)> = [
    ("after 1s", "after 2s"),
    ("double up to 1m", "double up to 2m"),
    ("limit 1", "limit 2"),
  ]

  head = each("network", "link a to b for 1s", "rerun", "rerun j")
  settings = if head.starts_with("rerun") { reruns } else { faults }
  expect effect_of(head, settings.map(setting => setting.0)) is not none

  var chosen = List<(Str, Str)>()
  for _ in 0..each(1..=4) { chosen.push(settings[each(0..3)]) }
  items = chosen.map(setting => setting.0)
  effect = effect_of(head, items) else return
  for at, (_, other_value) in chosen {
    var changed = copy items
    changed[at] = other_value
    expect effect_of(head, changed) is some(other) and other != effect
  }
}

test "a delay has just the two times that were written, with two dots between them" (a: u8, b: u8) {
  (least, most) = (min(a, b), max(a, b))
  separator = each("..", ".", "...", "....", "-", "…")
  range = "{least}ms{separator}{most}s"
  if separator == ".." {
    expect parse_delay(range)
      == Delay { least: Duration.from_ms(least), most: Duration.from_seconds(most) }
  } else {
    expect parse_delay(range) fails Problem { .. }
  }
}

fn problem_in(line: Str) -> Text {
  _ = parse("host a: r\nhost b\njob j on a\n{line}") catch e {
    return if e.line_number == 4 { e.problem } else { "the wrong line" }
  }

  "no problem"
}

test problem_in {
  "hots c"                                  => "expected host, job, network, link, crash, retry, rerun or protect"
  ": r"                                     => "expected host, job, network, link, crash, retry, rerun or protect"
  "job k: lock r"                           => "expected 'job NAME on HOST [at TIME]: STEP, ...'"
  "host"                                    => "expected 'host NAME: RESOURCE, ...'"
  "link a b: loss 1%"                       => "expected 'link HOST to HOST [at TIME] [for TIME]: FAULT, ...'"
  "retry"                                   => "expected 'retry TIME'"
  "crash a: now"                            => "expected 'crash HOST [at TIME] [for TIME]'"
  "host a"                                  => "there's already a host named 'a'"
  "host c: r"                               => "there's already a resource named 'r'"
  "job j on b"                              => "there's already a job named 'j'"
  "host c: s t"                             => "a resource's name has to be one word, not 's t'"
  "host c: s,"                              => "a resource's name has to be one word, not ''"
  "host \u{1b}c"                            => "the line has a control character"
  "job k on c"                              => "no earlier line declares the host 'c'"
  "job k on a: lock s"                      => "no earlier line declares the resource 's'"
  "job k on a: lock r, lock r"              => "the job already holds 'r'"
  "job k on a: lock r, unlock r, unlock r"  => "the job doesn't hold 'r'"
  "job k on a: nap"                         => "expected 'lock RESOURCE', 'unlock RESOURCE' or 'work TIME', not 'nap'"
  "job k on a at -1s"                       => "expected a time in whole milliseconds, such as 20ms or 1.5s, not '-1s'"
  "retry 5us"                               => "expected a time in whole milliseconds, such as 20ms or 1.5s, not '5us'"
  "job k on a: work 500ns"                  => "expected a time in whole milliseconds, such as 20ms or 1.5s, not '500ns'"
  "crash a at 1.0005ms"                     => "expected a time in whole milliseconds, such as 20ms or 1.5s, not '1.0005ms'"
  "retry 1.0000000001s"                     => "expected a time in whole milliseconds, such as 20ms or 1.5s, not '1.0000000001s'"
  "retry 0s"                                => "retry has to be at least 1ms"
  "network"                                 => "expected a colon and at least one fault"
  "network: fire"                           => "expected 'loss N%', 'repeat N%' or 'delay TIME[..TIME]', not 'fire'"
  "network: loss 101%"                      => "expected a rate from 0% to 100%, not '101%'"
  "network: loss nan%"                      => "expected a rate from 0% to 100%, not 'nan%'"
  "network: delay 2s..1s"                   => "the delay '2s..1s' has to give its shorter time first"
  "network: delay 10ms...5s"                => "expected two dots in the delay '10ms...5s'"
  "network: delay 1s, delay 1s, loss 1%, loss 1%" => "the line has 'loss' twice"
  "network: loss 1%, loss 1%, repeat 101%"  => "expected a rate from 0% to 100%, not '101%'"
  "link a to a: loss 1%"                    => "a link joins two different hosts"
  "crash a until 1s"                        => "expected '[at TIME] [for TIME]', not 'until 1s'"
  "rerun j k: after 1s"                     => "expected 'rerun [JOB]: ITEM, ...'"
  "rerun k: after 1s"                       => "no earlier line declares the job 'k'"
  "rerun"                                   => "a rerun line needs a colon and 'after TIME'"
  "rerun j:"                                => "a rerun line needs a colon and 'after TIME'"
  "rerun: after 1s, after 1s"               => "the line has 'after' twice"
  "rerun: after"                            => "expected 'after TIME', 'double up to TIME' or 'limit N', not 'after'"
  "rerun: after 1s,"                        => "expected 'after TIME', 'double up to TIME' or 'limit N', not ''"
  "rerun: double up to 1s"                  => "a rerun line needs a colon and 'after TIME'"
  "rerun: double up to 1s, double up to 1s" => "the line has 'double up to' twice"
  "rerun: double up to 999ms, after 1s"     => "'double up to' can't be shorter than 'after'"
  "rerun: double up to 1s, after 1s"        => "no problem"
  "rerun: limit 0, after 1s, limit 0"       => "the line has 'limit' twice"
  "rerun: limit 0, limit 0, nap"            => "the line has 'limit' twice"
  "rerun: after 1s, limit -1"               => "expected a whole number, not '-1'"
  "rerun: after 1s, limit 1.5"              => "expected a whole number, not '1.5'"
  "rerun: after -1s"                        => "expected a time in whole milliseconds, such as 20ms or 1.5s, not '-1s'"
  "protect"                                 => "expected 'protect JOB'"
  "protect # j"                             => "expected 'protect JOB'"
  "protect j j"                             => "expected 'protect JOB'"
  "protect j:"                              => "expected 'protect JOB'"
  "protect j: always"                       => "expected 'protect JOB'"
  "protect j,"                              => "no earlier line declares the job 'j,'"
  "protect a"                               => "no earlier line declares the job 'a'"
  "protect j # why: payroll"                => "no problem"
}
