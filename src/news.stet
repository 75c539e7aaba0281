// What a host has heard about the waits whose probes it relays.
//
// A probe can't just expire, since under heavy loss a live one takes minutes to go round a long
// cycle. So a host keeps a probe until it hears that its wait has ended. An abort sends a recall
// after the victim's probes, which works even if the victim's host then crashes. But a recall may
// be lost or miss a probe that was delayed, so hosts also ask the host where each probe was
// launched.
import ./ids { Request }

// For how many retries, at most, a host trusts the answer that a wait is still going on.
const retries_per_round = 10

pub type News {
  // These are kept for good, or a late copy of a probe would be taken up again.
  pub readonly ended: Set<Request> = Set(),
  pub readonly ongoing: Set<Request> = Set(),  // Those that were heard of in this round.
  pub readonly retries_left: Size = retries_per_round,
}
  claim 1 <= @retries_left <= 10

pub fn News.new() -> News { News {} }

pub fn News.hear(edit self, wait: Request, has_ended: Bool) {
  if has_ended { @ended.add(wait) } else { @ongoing.add(wait) }
}

pub fn News.count_retry(edit self) {
  claim @ongoing.is_empty() or @retries_left < old @retries_left

  if @retries_left > 1 {
    @retries_left -= 1
  } else {
    @ongoing.clear()
    @retries_left = retries_per_round
  }
}
