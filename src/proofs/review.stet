// Relates the sorted pairs to the rows that they came from.
part of review

// There's one pair for each of the first `rows` entries whose punches are in order.
spec fn are_pairs_of(pairs: [Pair], entries: [Entry], rows: Int) -> Bool {
  rows <= entries.size
    and (every pair in pairs { pair.row < rows and span_of(entries[pair.row]) == pair.span })
    and (every row in 0..rows {
      span_of(entries[row]) is none or pairs.any(pair => pair.row == row)
    })
    and every i in 0..pairs.size {
      every j in 0..pairs.size { i == j or pairs[i].row != pairs[j].row }
    }
}

proof fn overlap_by_row(pairs: [Pair], spans: [Span], entries: [Entry], at: Int, found: Size?) {
  require are_pairs_of(pairs, entries, entries.size), spans == pairs.map(pair => pair.span)
  require 0 <= at < pairs.size, is_overlap_of(spans, at, found)

  claim (found is not none) == overlaps_another(entries, pairs[at].row)
}

spec fn sound_minutes(person: Person, row: Int, day: Int, wanted: Position?, rules: Policy) -> Int {
  opaque

  if is_faulty(person, row, rules) { 0 } else { row_minutes(person, row, day, wanted, rules) }
}

proof fn faulty_rows_are_elsewhere(
  person: Person,
  week: Day,
  day: Int,
  wanted: Position?,
  rules: Policy,
) {
  require rules.calendar.starts_week(week),
    week <= day < week + 7,
    not has_fault_in(person, week, rules)

  claim range_list(0, person.entries.size)
      .sum(row => sound_minutes(person, row, day, wanted, rules))
    == minutes_worked(person, day, wanted, rules)

  prove every row in 0..person.entries.size {
    sound_minutes(person, row, day, wanted, rules) == row_minutes(person, row, day, wanted, rules)
  }
}
