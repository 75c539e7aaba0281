// What the tool prints about cycles, and about the probes that find them.
import server/scenarios { CommandResult }
import ../main { remote_pair, run_tool }

with scenarios

test "the report says who was aborted, and on what cycle" {
  stdout = """
    young was aborted at 102ms, as the youngest job on this cycle:
      young waits for x, held by old
      old waits for y, held by young

    JOB    HOST  START  OUTCOME
    old    a     0s     finished at 133ms
    young  b     0s     aborted at 102ms

    Jobs: 1 finished, 1 aborted, 0 unfinished
    Messages: 11 sent, 0 lost, 0 repeated

    """
  expect run_tool("-", remote_pair) == CommandResult { stdout }
}

test "a job that holds no lock repeats its request, and sends no probe" {
  input = """
    host a: x
    host b: y
    job first on a: lock x, work 950ms
    job second on b: lock y, unlock y, lock x
    """
  stdout = """
    JOB     HOST  START  OUTCOME
    first   a     0s     finished at 950ms
    second  b     0s     finished at 951ms

    Jobs: 2 finished, 0 aborted, 0 unfinished
    Messages: 12 sent, 0 lost, 0 repeated

    """
  expect run_tool("-", input) == CommandResult { stdout }
}

test "an aborted job's probe isn't passed on a minute later" {
  input = """
    host a: w, x, y, z
    job keeper on a: lock w, work 90.05s
    job old on a: lock x, work 10ms, lock z, work 60.05s, lock w
    job mid on a: lock y, work 10ms, lock x
    job young on a: lock z, work 10ms, lock y
    """
  stdout = """
          0s  a: keeper starts
          0s  a: keeper asks for w
          0s  a: old starts
          0s  a: old asks for x
          0s  a: mid starts
          0s  a: mid asks for y
          0s  a: young starts
          0s  a: young asks for z
          0s  a: keeper locks w
          0s  a: old locks x
          0s  a: mid locks y
          0s  a: young locks z
        10ms  a: old asks for z
        10ms  a: mid asks for x
        10ms  a: young asks for y
       100ms  a: old passes on a probe from mid
       100ms  a: mid passes on a probe from young
       100ms  a: old passes on a probe from young
       100ms  a: young gets its probe back with the cycle confirmed, and is aborted
       100ms  a: old locks z
      60.15s  a: old asks for w
       60.2s  a: old passes on a probe from mid
      90.05s  a: keeper finishes
      90.05s  a: old locks w
      90.05s  a: old finishes
      90.05s  a: mid locks x
      90.05s  a: mid finishes

    young was aborted at 100ms, as the youngest job on this cycle:
      young waits for y, held by mid
      mid waits for x, held by old
      old waits for z, held by young

    JOB     HOST  START  OUTCOME
    keeper  a     0s     finished at 90.05s
    old     a     0s     finished at 90.05s
    mid     a     0s     finished at 90.05s
    young   a     0s     aborted at 100ms

    Jobs: 3 finished, 1 aborted, 0 unfinished
    Messages: 0 sent, 0 lost, 0 repeated

    """
  expect run_tool("- --trace", input) == CommandResult { stdout }
}

test "the examples show a stale probe and a false cycle, and neither costs a job" {
  stale = run_tool("stale.txt --trace").stdout
  expect stale.contains("151ms  west: report asks for stock\n   501ms  west: report ignores its")
  expect stale.contains("Jobs: 3 finished, 0 aborted")

  phantom = run_tool("phantom.txt --trace").stdout
  expect phantom.contains("export gets its probe back, but it met a newer wait")
  expect phantom.contains("restock was aborted") and phantom.contains("2 finished, 1 aborted")
}

test "a second lap round a false cycle costs no job either" {
  result = run_tool("second_lap.txt --trace")
  expect result.exit_code == 0
  expect result.stdout.count("export gets its probe back, but it met a newer wait") == 2
  expect result.stdout.contains("\nrestock was aborted")
  expect result.stdout.contains("\nrestock2 was aborted")
  expect result.stdout.contains("Jobs: 3 finished, 2 aborted")
}
