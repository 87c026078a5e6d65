// What either simulator tells the kernel when a call returns. The kernel knows which call that was
// and what the time is, and makes an Outcome of it all.

import ./calls { Reply }

// The fields are as in Outcome. Each simulator leaves the other's counts at zero.
internal data Ending {
  core: u32,
  reply: Reply,
  began: Int,
  retries: Int = 0,
  messages: Int = 0,
  caller_messages: Int = 0,
  transfers: Int = 0,
}
