import ./audit
import ./samples { Rules, ann }

test "whether a bonus's week has work goes by actual minutes, and not rounded ones" {
  // The first shift rounds to nothing, and only rounding takes the second into the next week.
  rules = Rules { day_start: "06:10" }.policy()
  person = ann(
    ["cook,04 08:01,04 08:07", "cook,17 05:00,17 06:09"],
    "Ann,2027-01-04,5,earned\nAnn,2027-01-17,5,earned",
  )

  expect in_bonuses(person, audit.audit(person, rules), rules.calendar)
    == [DoubtfulRow { line: 3, doubt: :raises_no_overtime }]
}
