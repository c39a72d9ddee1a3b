// Rounds punches as the employer's clock does.
import ./calendar { Minute, Span }

pub type Step = Int where 1 <= it <= 60 and 60 % it == 0, "must divide an hour evenly"
pub type Direction = nearest | up | down

pub data Rounding { minutes: Step, clock_in: Direction = :nearest, clock_out: Direction = :nearest }

// Leaves every punch where it is.
pub const exact = Rounding { minutes: 1 }

// Rounding goes by the clock on the wall, which in some zones isn't whole hours from UTC.
pub data Punch { at: Minute, past_hour: Int } where 0 <= past_hour < 60

pub data Shift { clock_in: Punch, clock_out: Punch, position_index: Size }

// A punch that's exactly halfway goes to the later time, whether it's in or out.
fn Punch.rounded(self, step: Step, direction: Direction) -> Minute {
  claim (@past_hour + result - @at) % step == 0
  claim match direction {
    :up => 0 <= result - @at < step
    :down => 0 <= @at - result < step
    :nearest => -step < 2 * (result - @at) <= step
  }

  past = @past_hour % step
  goes_up = match direction {
    :up => past > 0
    :down => false
    :nearest => 2 * past >= step
  }

  @at - past + if goes_up { step } else { 0 }
}

pub spec fn are_in_order(shifts: [Shift]) -> Bool {
  (every shift in shifts { shift.clock_in.at <= shift.clock_out.at })
    and every at in 1..shifts.size { shifts[at - 1].clock_out.at <= shifts[at].clock_in.at }
}

spec fn is_near(span: Span, shift: Shift, step: Int) -> Bool {
  -step < span.start - shift.clock_in.at < step and -step < span.end - shift.clock_out.at < step
}

// Returns the time that's paid for each of one person's shifts. Rounding can push two shifts into
// each other, and the earlier one then keeps the time that they share. It can also shrink a short
// shift to nothing.
pub fn Rounding.spans(self, shifts: [Shift]) -> List<Span> {
  claim result.size == shifts.size

  // **Each minute once.** No span runs backward, or into the one after it.
  claim every span in result { span.start <= span.end }
  claim every at in 1..result.size { result[at - 1].end <= result[at].start }

  // No punch moves by a whole step, so a step of one minute moves none.
  claim if are_in_order(shifts) {
    every at in 0..shifts.size { is_near(result[at], shifts[at], @minutes) }
  }

  var spans = List<Span>()
  for shift in shifts {
    var start = shift.clock_in.rounded(@minutes, @clock_in)
    if spans.last() is some(previous) { start = max(start, previous.end) }
    spans.push(Span { start, end: max(start, shift.clock_out.rounded(@minutes, @clock_out)) })
  }

  spans
}
