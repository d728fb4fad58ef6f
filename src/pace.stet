// How fast lines may be sent, and when a connection that floods the garden is cut off.
import server/rate
import ./names { Name }
import ./protocol
import ./refusal { Refusal }

// ## Refusing a line

// These are far above what anyone types, and keep one script from crowding out the other gardeners.
const lines_a_second = 10
const lines_in_a_burst = 200

pub const lines_per_gardener = rate.Rate {
  name: "lines",
  n: lines_a_second,
  burst: lines_in_a_burst,
}

const lines_per_address = rate.Rate { name: "lines from one address", n: 100, burst: 2000 }
const speeches = rate.Rate { name: "speeches", n: 20, per: 1m, burst: 20 }

// `request` is none for a mistyped line.
pub fn check_line(gardener: Name, source: u64, request: protocol.Request?) {
  if not rate.spend(lines_per_gardener, gardener, 1) { fail Refusal.too_fast }
  if not rate.spend(lines_per_address, "{source}", 1) { fail Refusal.address_too_fast }

  // A gift or a change of permission sends a notice, so it could flood someone just as speech can.
  is_speech = request is some(:command(:say(_) | :allow(_, _) | :revoke(_, _) | :give(_, _)))
  if is_speech and not rate.spend(speeches, gardener, 1) { fail Refusal.too_fast }
}

// ## Cutting off a connection

pub const max_lines_to_sign_in = 20
const max_refused_in_a_row = 100

pub const goodbye = "Sorry, that's too many lines. Goodbye."

// What one connection has sent since its welcome.
pub type Tally {
  welcomed_at: MonotonicTime,
  lines: Int = 0,
  refused_in_a_row: Int = 0,  // This counts only refusals for pace.
}

pub fn Tally.new(welcomed_at: MonotonicTime) -> Tally { Tally { welcomed_at } }

// `refusal` is none for a line that was carried out.
pub fn Tally.add_line(edit self, refusal: Refusal?) {
  is_for_pace = refusal is some(:too_fast | :address_too_fast)
  @lines += 1
  @refused_in_a_row = if is_for_pace { @refused_in_a_row + 1 } else { 0 }
}

// Says whether the line that was just added gets the goodbye in place of its refusal. Others can
// use up an address's pace, so only the gardener's own can end the connection.
pub fn Tally.is_flood(self, refusal: Refusal, now: MonotonicTime) -> Bool {
  refusal is :too_fast and @refused_in_a_row >= max_refused_in_a_row and @is_ahead_of_pace(now)
}

// Lines pile up while the server is slow, and are then read all at once. So refusals alone don't
// show a flood. It takes more lines than the pace would have let anyone send in that time.
fn Tally.is_ahead_of_pace(self, now: MonotonicTime) -> Bool {
  @lines > lines_in_a_burst + (now - @welcomed_at) * lines_a_second / 1s
}
