// Records each refused update, with its node and the reason.
import logging
import rate_limit { Bucket, BucketLimit }
import ./protocol { Problem, Request }

// Anyone can send an update with a bad signature, so only this many of those are logged.
const unsigned_limit = BucketLimit { n: 10, per: 1s, burst: 10 }

pub type Allowance { bucket: Bucket }

pub shared port UnsignedLines = Allowance { try_take }

pub fn Allowance.new() -> Allowance {
  Allowance { bucket: Bucket.full(unsigned_limit, Clock.monotonic()) }
}

fn Allowance.try_take(edit self, now: MonotonicTime) -> Bool {
  @bucket.try_take(unsigned_limit, now) is :allowed
}

pub fn record(request: Request, problem: Problem) {
  if problem is :bad_signature and not UnsignedLines.try_take(Clock.monotonic()) { return }
  node = protocol.named_node(request) else ""
  logging.warn(
    "refused an update",
    [("node", "{node}"), ("kind", "{request.kind}"), ("reason", "{problem.reason()}")]
      + details(problem),
  )
}

fn details(problem: Problem) -> List<(LogLine, LogLine)> {
  match problem {
    :refused(:out_of_order(current)) => [("stored_version", "{current}")]
    :refused(:over_budget(rate, budget)) => [("rate", "{rate}"), ("budget", "{budget}")]
    :refused(:bad_delta(fault)) => [("position", "{fault.position()}")]
    :malformed
      | :unavailable
      | :bad_signature
      | :refused(:registry_full | :unknown_node | :out_of_memory) => []
  }
}
