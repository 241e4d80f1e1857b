// The text of a time, and the words for each row's cause.
import ../continuity { Break, Missing }
import ../request { Request }
import ../timeline { Cause, Fault, Time }

// As in 1:02:03.456. The hours have no limit.
pub fn time_text(time: Time) -> Text {
  mark = if time.is_uncertain { "~" } else { "" }
  seconds = time.ms / 1000
  whole = "{seconds / 3600}:{(seconds / 60 % 60).zero_pad(2)}:{(seconds % 60).zero_pad(2)}"
  "{mark}{whole}.{(time.ms % 1000).zero_pad(3)}"
}

// A time that an option could give, which has no mark.
pub fn ms_text(ms: Int) -> Text { time_text(Time { ms, is_uncertain: false }) }

pub fn cause_text(cause: Cause, request: Request) -> Text {
  match cause {
    :snapshot => "snapshot"
    :change(block, state) => "block {block} {state.name}"
    :no_snapshot_yet => "no snapshot yet"
    :last_record => "last intact record"
    :fault(:broken(found)) if found.loses_time() => "{break_text(found)}, so {doubt(request)}"
    :fault(fault) => fault_text(fault)
  }
}

// Lost time spoils the times on its far side from where they're counted.
fn doubt(request: Request) -> Str {
  match request.ends_at {
    none => "later times are uncertain"
    some(_) => "all times are uncertain, especially earlier ones"
  }
}

fn fault_text(fault: Fault) -> Text {
  match fault {
    :unreadable(offset, size) => "{size.with_noun("unreadable byte")} at offset {offset}"
    :stale(offset, count) =>
      "{count.with_noun("late or repeated record")} at offset {offset}, left out"
    :cut_off(offset) => "the file is cut off in the record at offset {offset}"
    :contradicted(sequence) => "record {sequence} shows that a change went unrecorded"
    :broken(found) => break_text(found)
  }
}

fn break_text(found: Break) -> Text {
  match found {
    :short_gap(missing) => missing_text(missing)
    :long_gap(missing) => "{missing_text(missing)} and could hide a rollover"
    :overdue => "the next record is overdue"
    :restarted => "the controller restarted"
    :block_count_changed => "the number of blocks changed"
  }
}

fn missing_text(missing: Missing) -> Text {
  if missing.first == missing.last { return "record {missing.first} is missing" }
  "records {missing.first} to {missing.last} are missing"
}
