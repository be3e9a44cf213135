type Load { now: Int = 0, peak: Int = 0 }

fn Load.change(edit self, bytes: Int) {
  @now += bytes
  @peak = max(@peak, @now)
}

shared port Running = Load { change }

with Backlog = Ledger.new(10), Running = Load {}

fn run_together(sizes: [Size]) {
  _ = tasks.map(sizes, bytes => {
    :ok(share) = wait_for_share(bytes) else panic("nothing cancels it")
    Running.change(bytes)
    _ = tasks.sleep(1s)
    Running.change(-bytes)
    _ = take share
  })
}

type Bytes = Size where it <= 12

test "every request gets its turn, and only one that runs alone passes the limit" (
  sizes: List<Bytes>,
) {
  run_together(sizes.map(size => Size(size)))
  expect Running.peak <= max(10, sizes.max() else 0)
  expect Backlog.held == 0 and Backlog.shares.is_empty()
}

test "requests that fit run together" {
  run_together([3, 3, 4])
  expect Running.peak == 10
}

test "a share that's given back twice is only counted once" {
  first = Backlog.try_take(4) else panic("that fits")
  second = Backlog.try_take(6) else panic("that fits")
  Backlog.give_back(first.id, first.bytes)
  _ = take first
  expect Backlog.try_take(5) is none
  _ = take second
}
