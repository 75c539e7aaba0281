// Reads an operator's script. Each line is a statement, and some go on to a colon and a list.
// README.md has the statements.
import ./ids { HostId, ResourceId }
import ./jobs { Step }
import ./network { Condition, Delay, Fault, FaultKind, Percent, Period, kind_of }
import ./reruns { Rerun }
import ./times
import ./workloads { Crash, PlannedJob, Workload }

pub data ScriptError { line_number: Size, problem: Text }

type Problem { text: Text }

type Parser {
  workload: Workload = Workload {},
  hosts: Map<Text, HostId> = Map(),
  resources: Map<Text, ResourceId> = Map(),
  jobs: Map<Text, Size> = Map(),  // Each one's place in the workload, until that's sorted.
  default_rerun: Rerun? = none,
}

pub fn parse(script: Str) -> Workload uses nothing {
  // Hosts take a job's place in this list as its age.
  claim if succeeds {
    every i in 1..result.jobs.size { result.jobs[i - 1].start <= result.jobs[i].start }
  }

  var parser = Parser {}
  for index, line in script.trim_prefix("\u{feff}").lines() {
    parser.read_line(line) catch problem {
      fail ScriptError { line_number: index + 1, problem: problem.text }
    }
  }

  for edit job in parser.workload.jobs {
    if job.rerun is none { job.rerun = parser.default_rerun }
  }

  // The sort is stable, so of two jobs that start together, the one on the later line is younger.
  parser.workload.jobs.sort_by(job => job.start)
  parser.workload
}

fn without_comment(line: Str) -> Str {
  for at, byte in line.bytes {
    if byte == '#' and (at == 0 or line[at - 1] is ' ' | '\t') { return line[..at] }
  }

  line
}

fn Parser.read_line(edit self, line: Str) {
  // In a comment, it would hide what looks like the next line.
  if line.find('\r') is some(at) and at < line.size - 1 {
    fail Problem { text: "the line has more text after a carriage return" }
  }

  statement = without_comment(line)
  if statement.chars.any(c => c != '\t' and c.is_unsafe_to_print()) {
    fail Problem { text: "the line has a control character" }
  }

  (head, tail) = statement.cut(':')
  items = list_items(tail else "")
  words = head.words().list()
  match words {
    [] if tail is none => {}
    ["host", name] => @add_host(name, items)
    ["job", name, "on", host] => @add_job(name, host, 0s, items)
    ["job", name, "on", host, "at", start] => @add_job(name, host, parse_time(start), items)
    ["network", ..] => @add_condition(none, words[1..], items)
    ["link", from, "to", to, ..] => @add_condition(@link(from, to), words[4..], items)
    ["crash", host, ..] if tail is none => {
      @workload.crashes.push(Crash { host: @host(host), period: parse_period(words[2..]) })
    }
    ["retry", period] if tail is none => {
      @workload.retry_period = parse_time(period)
      if @workload.retry_period == 0s { fail Problem { text: "retry has to be at least 1ms" } }
    }
    ["rerun"] => @add_rerun(none, items)
    ["rerun", job] => @add_rerun(job, items)
    ["protect", job] if tail is none => @protect(job)
    else => fail Problem { text: "expected {expected_form(words.first() else "")}" }
  }
}

table expected_form(keyword: Str) -> Str {
  "host"    => "'host NAME: RESOURCE, ...'"
  "job"     => "'job NAME on HOST [at TIME]: STEP, ...'"
  "link"    => "'link HOST to HOST [at TIME] [for TIME]: FAULT, ...'"
  "crash"   => "'crash HOST [at TIME] [for TIME]'"
  "retry"   => "'retry TIME'"
  "rerun"   => "'rerun [JOB]: ITEM, ...'"
  "protect" => "'protect JOB'"
  else      => "host, job, network, link, crash, retry, rerun or protect"
}

fn list_items(list: Str) -> List<Str> {
  if list.is_blank() { [] } else { list.split(',').map(item => item.trim()) }
}

fn check_new_name(kind: Str, name: Str, is_taken: Bool) {
  if name.words().count() != 1 or name.has(':') or name.has(',') {
    fail Problem { text: "a {kind}'s name has to be one word, not '{name}'" }
  }

  if is_taken {
    fail Problem { text: "there's already a {kind} named '{name}'" }
  }
}

fn Parser.add_host(edit self, name: Str, resources: [Str]) {
  check_new_name("host", name, @hosts.has(name))
  host = @workload.hosts.size
  @hosts[name] = host
  @workload.hosts.push(name)
  for resource in resources {
    check_new_name("resource", resource, @resources.has(resource))
    @resources[resource] = ResourceId { number: @workload.resources.size, host }
    @workload.resources.push(resource)
  }
}

fn Parser.host(self, name: Str) -> HostId {
  @hosts.get(name) else fail Problem { text: "no earlier line declares the host '{name}'" }
}

fn Parser.resource(self, name: Str) -> ResourceId {
  @resources.get(name) else fail Problem { text: "no earlier line declares the resource '{name}'" }
}

fn Parser.job(self, name: Str) -> Size {
  @jobs.get(name) else fail Problem { text: "no earlier line declares the job '{name}'" }
}

fn Parser.add_job(edit self, name: Str, host: Str, start: Duration, items: [Str]) {
  check_new_name("job", name, @jobs.has(name))
  @jobs[name] = @workload.jobs.size
  @workload.jobs.push(PlannedJob { name, host: @host(host), start, steps: @parse_steps(items) })
}

fn Parser.parse_steps(self, items: [Str]) -> List<Step> {
  var steps = List<Step>(), held = Set<Text>()
  for item in items {
    match item.words().list() {
      ["lock", name] => {
        steps.push(:lock(@resource(name)))
        if not held.add(name) { fail Problem { text: "the job already holds '{name}'" } }
      }
      ["unlock", name] => {
        steps.push(:unlock(@resource(name)))
        if not held.swap_remove(name) { fail Problem { text: "the job doesn't hold '{name}'" } }
      }
      ["work", length] => steps.push(:work(parse_time(length)))
      else => fail Problem {
        text: "expected 'lock RESOURCE', 'unlock RESOURCE' or 'work TIME', not '{item}'",
      }
    }
  }

  steps
}

fn Parser.protect(edit self, name: Str) {
  edit job = @workload.jobs[@job(name)]
  if job.is_protected {
    fail Problem { text: "there's already a protect line for '{name}'" }
  }

  job.is_protected = true
}

fn Parser.add_rerun(edit self, job_name: Str?, items: [Str]) {
  @workload.has_rerun_line = true
  if job_name is some(name) {
    edit job = @workload.jobs[@job(name)]
    if job.rerun is not none {
      fail Problem { text: "there's already a rerun line for '{name}'" }
    }

    job.rerun = parse_rerun(items)
  } else {
    if @default_rerun is not none {
      fail Problem { text: "there's already a rerun line without a name" }
    }

    @default_rerun = parse_rerun(items)
  }
}

fn parse_rerun(items: [Str]) -> Rerun {
  var after: Duration? = none, longest: Duration? = none, limit: Size? = none
  for item in items {
    match item.words().list() {
      ["after", length] => set_once(edit after, parse_time(length), "after")
      ["double", "up", "to", length] => set_once(edit longest, parse_time(length), "double up to")
      ["limit", count] => set_once(edit limit, parse_limit(count), "limit")
      else => fail Problem {
        text: "expected 'after TIME', 'double up to TIME' or 'limit N', not '{item}'",
      }
    }
  }

  pause = after else fail Problem { text: "a rerun line needs a colon and 'after TIME'" }
  longest_pause = longest else pause
  if longest_pause < pause {
    fail Problem { text: "'double up to' can't be shorter than 'after'" }
  }

  Rerun { pause, longest_pause, limit }
}

// No job can be run as often as the largest Size, so any larger limit means the same as that.
fn parse_limit(word: Str) -> Size {
  word.parse_size_clamped() else fail Problem { text: "expected a whole number, not '{word}'" }
}

fn set_once<T>(edit setting: T?, take value: T, name: Str) {
  if setting is not none { fail Problem { text: "the line has '{name}' twice" } }
  setting = value
}

fn Parser.link(self, from: Str, to: Str) -> (HostId, HostId) {
  if from == to { fail Problem { text: "a link joins two different hosts" } }
  (@host(from), @host(to))
}

fn Parser.add_condition(edit self, link: (HostId, HostId)?, when: [Str], items: [Str]) {
  period = parse_period(when)
  if items.is_empty() {
    fail Problem { text: "expected a colon and at least one fault" }
  }

  @workload.conditions.push(Condition { link, period, faults: parse_faults(items) })
}

// Returns them in the order of their kinds, which is also the order in which repeats are refused.
fn parse_faults(items: [Str]) -> List<Fault> {
  var faults = items.map(item => parse_fault(item))
  faults.sort_by(fault => Int(kind_of(fault)))
  var by_kind: List<Fault?> = FaultKind.all.map(_ => none)
  for fault in faults {
    kind = kind_of(fault)
    set_once(edit by_kind[Int(kind)], fault, kind.name)
  }

  faults
}

fn parse_fault(item: Str) -> Fault {
  match item.words().list() {
    ["loss", rate] => :loss(parse_percent(rate))
    ["repeat", rate] => :repeat(parse_percent(rate))
    ["delay", range] => :delay(parse_delay(range))
    else => fail Problem {
      text: "expected 'loss N%', 'repeat N%' or 'delay TIME[..TIME]', not '{item}'",
    }
  }
}

fn parse_percent(word: Str) -> Percent {
  if word.strip_suffix("%")?.to_float() is some(number) and Percent.of(number) is some(percent) {
    return percent
  }

  fail Problem { text: "expected a rate from 0% to 100%, not '{word}'" }
}

fn parse_delay(range: Str) -> Delay {
  // A third dot would pass for a decimal point.
  if range.contains("...") {
    fail Problem { text: "expected two dots in the delay '{range}'" }
  }

  (first, second) = range.cut_text("..")
  least = parse_time(first)
  most = parse_time(second else first)
  if most < least {
    fail Problem { text: "the delay '{range}' has to give its shorter time first" }
  }

  Delay { least, most }
}

fn parse_period(words: [Str]) -> Period {
  match words {
    [] => Period {}
    ["at", start] => Period { start: parse_time(start) }
    ["for", length] => Period { end: parse_time(length) }
    ["at", start, "for", length] => {
      Period { start: parse_time(start), end: parse_time(start) + parse_time(length) }
    }
    else => fail Problem { text: "expected '[at TIME] [for TIME]', not '{words.join(" ")}'" }
  }
}

fn parse_time(word: Str) -> Duration {
  times.parse_exactly(word) else fail Problem {
    text: "expected a time in whole milliseconds, such as 20ms or 1.5s, not '{word}'",
  }
}
