// The lock on one resource, kept by the host where the resource lives. Requests and releases may
// arrive late, twice or out of order, so both are safe to repeat.
import ./ids { JobId, Request }

pub type Lock {
  // The first request holds the lock, and the rest wait in the order in which they arrived.
  pub readonly queue: List<Request> = [],
  // The latest step that each job has been heard from. Without this, a late copy of a request
  // could take the lock for a job that has moved on and will never release it.
  latest_steps: Map<JobId, Size> = Map(),
}

pub fn Lock.new() -> Lock { Lock {} }

pub fn Lock.holder(self) -> Request? { try @queue.first() }

pub fn Lock.is_new(self, request: Request) -> Bool {
  latest = @latest_steps.get(request.job) else return true
  request.step > latest
}

// Queues the request if it's new, and returns whether it holds the lock.
pub fn Lock.acquire(edit self, request: Request) -> Bool {
  claim @queue == if (old self).is_new(request) { old @queue + [request] } else { old @queue }
  claim result == (@holder() == request)

  // Nobody takes the lock from its holder.
  claim if (old self).holder() is some(holder) { @holder() == holder }

  // A request that has been heard of is never new again.
  claim not @is_new(request)
  claim every other: Request {
    if not (old self).is_new(other) { not @is_new(other) }
  }

  if @is_new(request) {
    @latest_steps[request.job] = request.step
    @queue.push(request)
  }

  @holder() == request
}

// Ends the request, whether it holds the lock, is queued or hasn't arrived yet. Returns the request
// that holds the lock because of this, if any.
pub fn Lock.release(edit self, request: Request) -> Request? {
  claim @queue == (old @queue).filter(queued => queued != request)
  claim result == if (old self).holder() == request { @holder() } else { none }

  // Only the holder's own release takes the lock from it.
  claim if (old self).holder() is some(holder) and holder != request { @holder() == holder }

  claim not @is_new(request)
  claim every other: Request {
    if not (old self).is_new(other) { not @is_new(other) }
  }

  was_holder = @holder() == request
  if @is_new(request) { @latest_steps[request.job] = request.step }
  @queue.retain(queued => queued != request)
  if was_holder { @holder() } else { none }
}
