// How a worker learns of a cancel or a deadline.

import tasks

// Claims can name the calls of this, but not those of `tasks`.
pub fn fail_if_canceled() fails tasks.CancelReason {
  if tasks.cancel_reason() is some(reason) { fail reason }
}

// Lets in any cancel that came due while this thread was computing. The task that sends it may be
// on this thread, and then needs a turn first.
pub fn receive_cancel() {
  for _ in 0..2 { _ = tasks.sleep(0s) }
}
