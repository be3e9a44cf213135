// Bounds the memory that the requests in progress take.
//
// The runtime stops a request's own task when memory runs out, but can't stop the engine, which
// keeps each command and each page until the disk has caught up. If those fill the memory, no
// request can run again. So a request has to wait for its share before it starts.
import runtime
import tasks

// While this many requests wait for the disk, or they have no more memory, others wait in the
// socket's buffer or are lost.
pub const max_requests = 1024

pub type Ledger {
  limit: Int,
  held: Int = 0,
  shares: Set<Int> = Set(),
  last_id: Int = 0,
  freed: tasks.Notify,
}

pub shared port Backlog = Ledger { try_take, give_back, on_freed }

pub unique type Share { id: Int, bytes: Size } cleanup Backlog.give_back(id, bytes)

pub fn Ledger.new(limit: Int) -> Ledger { Ledger { limit, freed: tasks.Notify.new() } }

// The registry may fill 70% of the process's memory, and the runtime begins to stop requests at 75%
// or so. This fits in between.
pub fn memory_limit() -> Int { (runtime.read(:memory_limit) else Int.max_value()) / 20 }

// A request that's larger than the limit runs alone.
fn Ledger.try_take(edit self, bytes: Size) -> Share? {
  if @shares.size >= max_requests { return none }
  if not @shares.is_empty() and bytes > @limit - @held { return none }
  @last_id += 1
  _ = @shares.add(@last_id)
  @held += bytes
  Share { id: @last_id, bytes }
}

// A cleanup that's interrupted runs again, so this may be called twice for one share.
fn Ledger.give_back(edit self, id: Int, bytes: Size) {
  if @shares.swap_remove(id) { @held -= bytes }
  @freed.wake_all()
}

fn Ledger.on_freed(self) -> tasks.Notify { @freed }

// Returns `:done` if it's canceled or out of time.
pub fn wait_for_share(bytes: Size) -> tasks.Next<Share> {
  Backlog.on_freed().wait_for_item(() => Backlog.try_take(bytes))
}
