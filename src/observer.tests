import ./cluster { job, protected, resource }

const final_abort = Event.aborted(is_final: true)

// Job n holds resource n, and waits for the resource at place n in the list, if there is one.
fn watching(wanted: [Size?], protected_jobs: [Size] = []) -> Observer {
  var observer = Observer()
  for number, wish in wanted {
    id = if protected_jobs.has(number) { protected(number) } else { job(number) }
    observer.see(id, :locked(resource(number)))
    if wish is some(other) { observer.see(id, :waiting(resource(other))) }
  }

  observer
}

test "a fair abort is recorded with its cycle" {
  var observer = watching([1, 0, 0])
  observer.see(job(1), final_abort)
  expect observer.broken_cycles[job(1)] == [
    Edge { waiter: job(1), resource: resource(0), holder: job(0) },
    Edge { waiter: job(0), resource: resource(1), holder: job(1) },
  ]
}

test "aborting a job that's running, queued, or queued behind a cycle is caught" {
  var observer = watching([1, 0, 0, none, 3])
  number = each(2, 3, 4)
  expect observer.see(job(number), final_abort) fails Violation {
    job: job(number),
    rule: :abort_on_cycle,
  }
}

test "aborting an older job on a cycle is caught" {
  var observer = watching([1, 0])
  expect observer.see(job(0), final_abort) fails Violation { rule: :abort_youngest, .. }
}

test "a younger job is noticed wherever it is on the cycle" {
  wanted: List<Size?> = each([1, 2, 3, 0], [3, 0, 1, 2], [1, 3, 0, 2], [2, 3, 1, 0])
  var observer = watching(wanted)
  expect observer.see(job(2), final_abort) fails Violation { rule: :abort_youngest, .. }
}

test "aborting a protected job is caught if any job on its cycle is unprotected" {
  var observer = watching([1, 2, 0], protected_jobs: [each(0, 1), 2])
  expect observer.see(protected(2), final_abort) fails Violation { rule: :spare_protected, .. }
}

test "when a protected job is passed over, only the youngest of the rest may be aborted" {
  var observer = watching([1, 2, 0], protected_jobs: [2])
  expect observer.see(job(0), final_abort) fails Violation { rule: :abort_youngest, .. }
  expect observer.see(job(1), final_abort) succeeds
}

test "on a cycle of protected jobs, only the youngest may be aborted" {
  var observer = watching([1, 0, 0], protected_jobs: [0, 1])
  expect observer.see(protected(0), final_abort) fails Violation { rule: :abort_youngest, .. }
  expect observer.see(protected(1), final_abort) succeeds
}

test "a second abort for one cycle is caught" {
  var observer = watching([1, 2, 0])
  observer.see(job(2), final_abort)
  expect observer.see(job(1), final_abort) fails Violation { rule: :abort_on_cycle, .. }
}

test "a resource can be locked again only once its holder has let go" {
  var observer = watching([none, 0])
  expect observer.see(job(1), :locked(resource(0))) fails Violation { rule: :one_holder, .. }
  observer.see(job(0), each(Event.unlocked(resource(0)), :finished))
  expect observer.see(job(1), :locked(resource(0))) succeeds
}
