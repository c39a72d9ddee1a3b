// Finds rows that were accepted, but may not say what was meant. It only reads the records, so
// pointing out a row changes nobody's pay.
import ./calendar { Calendar, Day }
import ./records { Person }

pub type Doubt = unused_rate

// `line` is in the rates file.
pub data DoubtfulRow { line: Size, doubt: Doubt }

// `listed` has every week that the report lists for anyone. A rates file often names people who
// didn't work, so only a rate that begins in one of those is in doubt.
pub fn in_rates(person: Person, listed: Set<Day>, workdays: Calendar) -> List<DoubtfulRow> {
  person.rates
    .filter(rate => {
      rate.since is some(day)
        and listed.has(workdays.week_of(day))
        and not person.has_punch_for(rate.job)
    })
    .map(rate => DoubtfulRow { line: rate.line, doubt: :unused_rate })
}
