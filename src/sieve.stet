// Leaves out the stale records, which are late or repeated, and lists the damage between the rest.
import ./proofs/bounds { max_list_size }
import ./proofs/sieve_model
import ./record { Record, record_size }
import ./scan { Found }
import ./timeline { Fault }

// Sequence numbers roll over, so a step of half their range or more counts as a step back.
const max_sequence_step = (1 << 31) - 1

pub type Sieve {
  last_used: Map<u16, u32>,  // The sequence number of the last record used, for each boot
  damage: List<Fault>,       // Since the last record used, in the file's order
}

// Whether this is the sieve once it has seen the first `count` records.
pub spec fn Sieve.is_at(self, records: [Found], count: Int) -> Bool {
  1 <= count <= records.size <= max_list_size
    and @damage == sieve_model.damage_to(records, count)
    and every boot: u16 {
      @last_used.get(boot) == match sieve_model.last_used(records, count, boot) {
        some(at) => some(records[at].record.sequence)
        none => none
      }
    }
}

// A trace's first record is always used.
pub fn Sieve.begin(first: Record, records: ProofOnly<List<Found>>) -> Sieve {
  proved require records.size <= max_list_size, records.first()?.record == first
  claim result.is_at(records, 1)

  Sieve { last_used: Map.of_pairs([(first.boot, first.sequence)]), damage: [] }
}

// Takes the intact record after the one that ends at the offset `end`. Returns none if it's stale,
// and otherwise the damage between it and the last record used.
pub fn Sieve.pass(
  edit self,
  end: Size,
  next: Found,
  records: ProofOnly<List<Found>>,
  at: ProofOnly<Int>,
) -> List<Fault>? {
  proved require @is_at(records, at),
    end == sieve_model.end_offset(records, at),
    records.get(at) == next
  claim @is_at(records, at + 1)
  claim (result is none) == sieve_model.is_stale(records, at)
  claim if result is some(damage) {
    damage == sieve_model.damage_to(records, at) + sieve_model.unreadable_before(records, at)
  }

  if next.offset > end { @damage.push(:unreadable(end, next.offset - end)) }
  if @last_used.get(next.record.boot) is some(last) and not is_ahead(next.record.sequence, last) {
    @leave_out(next.offset)
    return none
  }

  @last_used[next.record.boot] = next.record.sequence
  replace(edit @damage, [])
}

// Returns the damage after the last record used. The last that's intact ends at the offset `end`,
// and the file at `size`.
pub fn Sieve.finish(
  take self,
  end: Size,
  size: Size,
  records: ProofOnly<List<Found>>,
) -> List<Fault> {
  proved require @is_at(records, records.size), end == sieve_model.end_offset(records, records.size)
  claim result == sieve_model.last_damage(records, size)

  var damage = take @damage
  leftover = size - end
  if leftover >= record_size {
    damage.push(:unreadable(end, leftover))
  } else if leftover > 0 {
    damage.push(:cut_off(end))
  }

  damage
}

fn is_ahead(sequence: u32, last: u32) -> Bool { 1 <= sequence -% last <= max_sequence_step }

fn Sieve.leave_out(edit self, offset: Size) {
  proved require if @damage.last() is some(:stale(_, count)) { count < max_list_size }

  if @damage.last() is some(:stale(start, count)) {
    @damage[@damage.size - 1] = :stale(start, count + 1)
  } else {
    @damage.push(:stale(offset, 1))
  }
}
