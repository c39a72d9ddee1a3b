// Finds rows that were accepted, but may not say what was meant. It only reads the records, so
// pointing out a row changes nobody's pay.
import ./audit { Week }
import ./calendar { Calendar, Day }
import ./payslip { Bonus }
import ./records { Person }

pub type Doubt = unused_rate | repeats(line: Size) | raises_no_overtime

// `line` is in the rates file or the bonuses file.
pub data DoubtfulRow { line: Size, doubt: Doubt }

// `listed` has every week that the report lists for anyone. A rates file often names people who
// didn't work, so only a rate that begins in one of those is in doubt.
pub fn in_rates(person: Person, listed: Set<Day>, workdays: Calendar) -> List<DoubtfulRow> {
  person.unused_rates()
    .filter(rate => rate.since is some(day) and listed.has(workdays.week_of(day)))
    .map(rate => DoubtfulRow { line: rate.line, doubt: :unused_rate })
}

// `weeks` are this person's open ones. A bonus in any other week isn't in doubt.
pub fn in_bonuses(person: Person, weeks: [Week], workdays: Calendar) -> List<DoubtfulRow> {
  listed = Set.of(weeks.map(week => week.start))
  unworked = Set.of(weeks.filter_map(week => if has_no_work(week) { week.start } else { none }))
  var rows = List<DoubtfulRow>(), first_lines = Map<(Day, Bonus), Size>()
  for dated in person.bonuses {
    start = workdays.week_of(dated.day)
    if not listed.has(start) { continue }

    first = first_lines.get_or_insert((dated.day, dated.bonus), dated.line)
    if first != dated.line {
      rows.push(DoubtfulRow { line: dated.line, doubt: :repeats(first) })
    } else if dated.bonus.kind == :earned and unworked.has(start) {
      rows.push(DoubtfulRow { line: dated.line, doubt: :raises_no_overtime })
    }
  }

  rows
}

// A held week may turn out to have some.
fn has_no_work(week: Week) -> Bool { week.outcome is :priced(pay) and pay.actual.minutes() == 0 }
