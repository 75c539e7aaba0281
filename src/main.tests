// These tests run the real main on a simulated machine. This file has its options, its input and
// its exit codes, and the files in command/ have what it prints for each kind of script.
import server/scenarios { CommandResult, run_command, start_command, write_file }

with scenarios

const examples = embed "../examples/"
const readme: [u8] = embed "../README.md"

// Two jobs that deadlock on one host, and the same two with a host each.
pub const pair = """
  host a: x, y
  job old on a: lock x, work 10ms, lock y, work 30ms
  job young on a: lock y, work 10ms, lock x, work 5ms
  """

pub const remote_pair = pair.replace("x, y", "x\nhost b: y").replace("young on a", "young on b")

// Runs the scene on a new machine that has the tool and the examples.
fn with_tool(scene: fn()) {
  scenarios.run(main, autostart: false, () => {
    for (name, bytes) in examples { write_file(name, bytes) }
    scene()
  })
}

pub fn run_tool(arguments: Str, input: Str = "") -> CommandResult {
  var result = CommandResult {}
  with_tool(() => { result = run_command(arguments, input: input) })
  result
}

// The problem that the tool names as it refuses the script, with exit code 2 and no other output.
fn refusal(lines: [Str]) -> Text {
  result = run_tool("-", lines.join("\n"))
  expect result.exit_code == 2 and result.stdout == ""
  result.stderr.strip_prefix("deadlock: ")?.strip_suffix("\n") else panic("not the usual form")
}

// Options and input

test "README.md shows its example's script and report just as they are" {
  (_, script) = examples.first_where(((name, _)) => name == "cycle.txt") else panic("it's missing")
  for text in [script.utf8_lossy(), run_tool("cycle.txt").stdout] {
    indented = text.lines().map(line => if line.is_empty() { "" } else { "    {line}" })
    expect readme.contains("\n\n{indented.join("\n")}\n\n")
  }
}

test "a script is read from a file, and its last retry line wins" {
  with_tool(() => {
    input = """
      host a: r
      host b
      job j on b: lock r
      crash a for 1s
      retry 50ms
      retry 700ms
      """
    stdout = """
      JOB  HOST  START  OUTCOME
      j    b     0s     finished at 1.402s

      Jobs: 1 finished, 0 aborted, 0 unfinished
      Messages: 5 sent, 0 lost, 0 repeated

      """
    write_file("slow.txt", input)
    expect run_command("slow.txt") == CommandResult { stdout }
  })
}

test "a seed gives the same run each time, and another seed another" {
  first = run_tool("cycle.txt --seed 7")
  expect first.exit_code == 0 and first.stdout.starts_with("audit was aborted")
  expect run_tool("cycle.txt --seed 7") == first
  expect run_tool("cycle.txt --seed 8") != first
}

test "the trace shows each lap and crash, and then the same report" {
  trace = """
          0s  a: old starts
          0s  a: old asks for x
          0s  b: young starts
          0s  b: young asks for y
          0s  a: old locks x
          0s  b: young locks y
        10ms  a: old asks for y
        10ms  b: young asks for x
        50ms  a: crashes
        70ms  a: restarts
       101ms  a: old passes on a probe from young
       102ms  b: young gets its probe back with the cycle confirmed, and is aborted
       103ms  a: old locks y
       133ms  a: old finishes
    """
  input = "{remote_pair}\ncrash a at 50ms for 20ms"
  expect run_tool("- --trace", input).stdout == "{trace}\n\n{run_tool("-", input).stdout}"
}

test "lines may end in CR LF" {
  stdout = """
    JOB  HOST  START  OUTCOME
    j    a     0s     finished at 0s

    Jobs: 1 finished, 0 aborted, 0 unfinished
    Messages: 0 sent, 0 lost, 0 repeated

    """
  expect run_tool("-", "# one\r\nhost a: x # two\r\njob j on a: lock x\r\n")
    == CommandResult { stdout }
}

test "names may contain #, and their deadlock is found" {
  input = """
    #two rows
    host db: row#1, row#2 #both here
    job pay#1 on db: lock row#1, work 10ms, lock row#2\t# after a tab
    job pay#2 on db: lock row#2, work 10ms, lock row#1
    """
  stdout = """
    pay#2 was aborted at 100ms, as the youngest job on this cycle:
      pay#2 waits for row#1, held by pay#1
      pay#1 waits for row#2, held by pay#2

    JOB    HOST  START  OUTCOME
    pay#1  db    0s     finished at 100ms
    pay#2  db    0s     aborted at 100ms

    Jobs: 1 finished, 1 aborted, 0 unfinished
    Messages: 0 sent, 0 lost, 0 repeated

    """
  expect run_tool("-", input) == CommandResult { stdout }
}

// Refusals and exit codes

test refusal {
  // Lines and comments
  ["# a comment\rhost a: x\rjob j on a: lock x\r"]            =>
    "line 1: the line has more text after a carriage return"
  ["host db: row", "job j on db: lock row# a comment"]        =>
    "line 2: expected 'lock RESOURCE', 'unlock RESOURCE' or 'work TIME', not 'lock row# a comment'"

  // Hosts and jobs
  ["host a", "host a"]                                        => "line 2: there's already a host named 'a'"
  ["host a: x", "job j on a: lock x, unlock x, lock x", "job k on a: lock x, work 1s, lock x"] =>
    "line 3: the job already holds 'x'"
  ["\u{feff}host a", "job j on a: work 1.5s", "job k on a: work 1.5ms"] =>
    "line 3: expected a time in whole milliseconds, such as 20ms or 1.5s, not '1.5ms'"

  // Faults
  ["host a", "host b: x", "job j on a: lock x", "network: loss 100%, delay 5ms, loss 0%"] =>
    "line 4: the line has 'loss' twice"
  ["host a", "host b: x", "link a to b at 1s for 2s: delay 5ms, delay 5ms", "job j on a: lock x"] =>
    "line 3: the line has 'delay' twice"
  ["network: repeat 5%, loss 1%, repeat 10%", "host a: x", "job j on a: lock x"] =>
    "line 1: the line has 'repeat' twice"

  // Reruns
  [pair, "rerun young: after 1s", "rerun: after 1s", "rerun young: after 2s"] =>
    "line 6: there's already a rerun line for 'young'"
  [pair, "rerun: after 2s, double up to 1s"]                  =>
    "line 4: 'double up to' can't be shorter than 'after'"

  // Protection
  ["host a: x", "protect late", "job late on a: lock x"]      =>
    "line 2: no earlier line declares the job 'late'"
  [pair, "protect young", "rerun: after 1s", "protect young"] =>
    "line 6: there's already a protect line for 'young'"
  [pair, "protect young always"]                              => "line 4: expected 'protect JOB'"
}

test "a missing file, one that isn't text and a bad option are refused with exit code 2" {
  with_tool(() => {
    expect run_command("x")
      == CommandResult { exit_code: 2, stderr: "deadlock: \"x\": no such file or folder\n" }

    write_file("binary", [u8(0xff)])
    expect run_command("binary")
      == CommandResult { exit_code: 2, stderr: "deadlock: the script isn't UTF-8\n" }
    expect run_command("cycle.txt --until 0s").exit_code == 2
  })
}

// No script can make the hosts break a rule, so that code is only tried here.
test "the exit codes are those in the README" {
  exits: List<Exit> = [:all_ended, :unfinished, :bad_input, :output_lost, :rule_broken]
  expect exits.map(exit => exit.code) == [0, 1, 2, 3, 4]
}

test "a reader that goes away ends the tool with 141" {
  with_tool(() => {
    process = start_command("cycle.txt")
    process.close_output()
    expect process.wait_for_exit(1m) == 141
  })
}
