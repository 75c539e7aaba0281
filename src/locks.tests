import ./ids { ResourceId }

fn request(job: Size, step: Size = 0) -> Request {
  Request { job: JobId { number: job, host: 0 }, resource: ResourceId { number: 0, host: 0 }, step }
}

test "the lock is handed on in order of arrival" {
  var lock = Lock()
  expect lock.acquire(request(2))
  expect not lock.acquire(request(3))
  expect not lock.acquire(request(1))
  expect lock.release(request(2)) == request(3)
  expect lock.release(request(3)) == request(1)
  expect lock.release(request(1)) is none
  expect lock.holder() is none
}

test "a repeated request is answered again, and queued once" {
  var lock = Lock()
  for _ in 0..2 {
    expect lock.acquire(request(1))
    expect not lock.acquire(request(2))
  }

  expect lock.queue == [request(1), request(2)]
}

test "a request that arrives after its own release is ignored" {
  var lock = Lock()
  expect lock.release(request(1)) is none
  expect not lock.acquire(request(1))
  expect lock.holder() is none
}

test "a late release doesn't undo the same job's next request" {
  var lock = Lock()
  expect lock.acquire(request(1, step: 0))
  expect not lock.acquire(request(1, step: 2))
  expect lock.release(request(1, step: 0)) == request(1, step: 2)
  expect lock.release(request(1, step: 0)) is none
  expect lock.holder() == request(1, step: 2)
}

test "a job can leave the queue without disturbing the holder" {
  var lock = Lock()
  for job in 1..=3 { _ = lock.acquire(request(job)) }
  expect lock.release(request(2)) is none
  expect lock.queue == [request(1), request(3)]
}
