// What a host has heard about the waits whose probes it relays.
//
// A probe can't just expire, since under heavy loss a live one takes minutes to go round a long
// cycle. Nor is word of a wait's end passed along the chain, which may have come apart by then. So
// a host asks the host where the probe was launched, and keeps it until it hears that it's stale.
import ./ids { Request }

// For how many retries, at most, a host trusts the answer that a wait is still going on.
const retries_per_round = 10

pub type News {
  // These are kept for good, or a late copy of a probe would be taken up again.
  pub readonly ended: Set<Request> = Set(),
  pub readonly ongoing: Set<Request> = Set(),  // Those that were heard of in this round.
  pub readonly retries_left: Size = retries_per_round,
}
  claim 1 <= @retries_left <= 10

pub fn News.new() -> News { News {} }

pub fn News.hear(edit self, wait: Request, has_ended: Bool) {
  if has_ended { @ended.add(wait) } else { @ongoing.add(wait) }
}

pub fn News.count_retry(edit self) {
  claim @ongoing.is_empty() or @retries_left < old @retries_left

  if @retries_left > 1 {
    @retries_left -= 1
  } else {
    @ongoing.clear()
    @retries_left = retries_per_round
  }
}
