// What the options ask to have printed.
import ./focus { Focus }

pub type View = timeline | stretches

pub data Request {
  focus: Focus = Focus {},
  view: View = :timeline,
  ends_at: Size? = none,  // The clock time of the last intact record, if the clock is set
}
