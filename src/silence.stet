// How long a member has gone without sending a line, and what's due to them for that.

pub const silence_limit = 10m
const notice = 1m

pub data Silence { since: MonotonicTime, warned_at: MonotonicTime? = none }

pub type Step = warn | put_out

// The last minute counts from the warning, so a server that runs late doesn't cut it short.
pub fn Silence.due(self, now: MonotonicTime) -> Step? {
  claim (result == :warn) == (@warned_at is none and now - @since >= 9m)
  claim (result == :put_out) == (@warned_at is some(warned_at) and now - warned_at >= 1m)

  match @warned_at {
    none if now - @since >= silence_limit - notice => :warn
    some(warned_at) if now - warned_at >= notice => :put_out
    else => none
  }
}
