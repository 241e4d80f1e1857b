// Compares a record with the last one used, to say what may have happened between them.
import ./record { Record }

pub const rollover_ms = 65_536
pub const max_silence_ms = 2000  // The controller promises a record at least this often.

// Why a record doesn't simply follow the one before it.
pub type Break =
  | short_gap(Missing)  // Too few records are missing to hide a rollover.
  | long_gap(Missing)   // The time that passed could be whole rollovers more than it seems.
  | overdue             // The controller was silent for longer than it promises.
  | restarted
  | block_count_changed

// Sequence numbers, with both ends included.
pub data Missing { first: u32, last: u32 }

// Stale records are left out before this, so a sequence number is only ever taken to move forward.
pub fn break_between(earlier: Record, later: Record) -> Break? {
  if later.boot != earlier.boot { return :restarted }
  if later.block_count != earlier.block_count { return :block_count_changed }

  missing_count = Int(later.sequence -% earlier.sequence -% 1)
  elapsed = elapsed_ms(earlier, later)
  longest_possible = (missing_count + 1) * max_silence_ms
  if elapsed > longest_possible { return :overdue }
  if missing_count == 0 { return none }

  missing = Missing { first: earlier.sequence +% 1, last: later.sequence -% 1 }
  if elapsed + rollover_ms <= longest_possible { :long_gap(missing) } else { :short_gap(missing) }
}

// Returns the least time that the counters allow between the records. A restart begins again at 0.
pub fn elapsed_ms(earlier: Record, later: Record) -> Int {
  if later.boot == earlier.boot { Int(later.counter -% earlier.counter) } else { later.counter }
}

// Whether the time that really passed may differ from `elapsed_ms`.
pub fn Break.loses_time(self) -> Bool {
  match self {
    :short_gap(_) => false
    :long_gap(_) | :overdue | :restarted | :block_count_changed => true
  }
}

// Takes any two records that a working controller wrote in one boot, `steps` records and
// `really_ms` apart. The numbers here are FORMAT.md's, and not this module's constants.
pub proof fn gaps_are_judged_rightly(earlier: Record, later: Record, steps: Int, really_ms: Int) {
  require later.boot == earlier.boot, later.block_count == earlier.block_count
  require 1 <= steps < 1 << 31, later.sequence == (earlier.sequence + steps) % (1 << 32)
  require 0 <= really_ms <= steps * 2000, later.counter == (earlier.counter + really_ms) % 65_536

  // Every gap is noticed, and none is made up.
  claim (break_between(earlier, later) is none) == (steps == 1)

  // The time is called lost just when the gap could have been a rollover longer or shorter.
  spec is_lost = break_between(earlier, later) is some(found) and found.loses_time()
  claim is_lost == (really_ms >= 65_536 or really_ms + 65_536 <= steps * 2000)

  // Otherwise it's exact, and even a lost time is only short by whole rollovers.
  claim if not is_lost { elapsed_ms(earlier, later) == really_ms }
  claim elapsed_ms(earlier, later) == really_ms % 65_536
}

// The later record was written `running_ms` after the controller started again.
pub proof fn a_restart_loses_time(earlier: Record, later: Record, running_ms: Int) {
  require later.boot != earlier.boot
  require running_ms >= 0, later.counter == running_ms % 65_536

  claim break_between(earlier, later) == :restarted and Break.restarted.loses_time()

  // Time goes on by the new counter, so it's never more than really passed.
  claim elapsed_ms(earlier, later) == running_ms % 65_536
}

// Takes any two records at all, whatever the controller that wrote them was doing.
pub proof fn odd_records_lose_time(earlier: Record, later: Record) {
  spec steps = (Int(later.sequence) - earlier.sequence).floor_mod(1 << 32)
  spec least_ms = (Int(later.counter) - earlier.counter).floor_mod(65_536)
  spec is_odd = later.boot != earlier.boot
    or later.block_count != earlier.block_count
    or steps == 0
    or steps >= 1 << 31
    or least_ms > steps * 2000

  claim if is_odd {
    break_between(earlier, later) is some(found) and found.loses_time()
  }

  claim (break_between(earlier, later) is none) == (not is_odd and steps == 1)

  // A gap names just the records between the two.
  claim if break_between(earlier, later) is some(:short_gap(missing) | :long_gap(missing)) {
    missing.first == (earlier.sequence + 1) % (1 << 32)
      and missing.last == (earlier.sequence + steps - 1).floor_mod(1 << 32)
  }
}
