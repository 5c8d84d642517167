// Shares the server's time among the addresses that are asking. Each has one request answered at a
// time. In a large directory, one that keeps within its rate could otherwise still take all of it.
import cores
import server/slots

// By now the phone has given up on a request, or asked again.
const max_wait = 10s

// No datagram is read while this many requests are held. Only half of them may be waiting behind
// another from their own address, so a flood leaves room for other phones.
pub const max_requests = 4096
const backlog = slots.Limit { name: "backlog", max_per_key: max_requests / 2 }

// The slots library counts by key. Each address is a key, and these two are for what they all
// share.
const one_backlog_for_all = ""
const all_cores = "cores"

// Runs `work` once it's the address's turn and a core is free. It's dropped if that takes longer
// than `max_wait`, or if it would have to join a backlog that's full.
pub fn run(address: Str, work: fn()) {
  deadline = Clock.monotonic() + max_wait

  // An address that isn't busy goes straight ahead, even if the backlog is full.
  if take_turn(address, 0s, deadline, work) is :taken { return }

  // Otherwise the request waits behind that address's others, and counts toward the backlog.
  _ = slots.try_run(
    backlog,
    one_backlog_for_all,
    () => take_turn(address, max_wait, deadline, work),
  )
}

type Turn = taken | still_busy

// Waits up to `patience` for the address to be free, and then until `deadline` for a core. That
// wait is here and not in `cores.compute`, where it would hold up a reload and end in a page of an
// old directory.
fn take_turn(address: Str, patience: Duration, deadline: MonotonicTime, work: fn()) -> Turn {
  turn = slots.run_when_free(address, () => 1, patience, () => {
    _ = slots.run_when_free(all_cores, () => cores.count(), deadline - Clock.monotonic(), work)
  })

  if turn is none { :still_busy } else { :taken }
}
