import random
import server/scenarios { CommandResult }
import ./samples { Files, Rules }
import ./timesheets { pick }

const gaps: [Str; 7] = [" ", "\t", "\n", "\u{a0}", "\u{2009}", "\u{202f}", "\u{3000}"]
const unseen: [Str; 6] = ["\u{ad}", "\u{200b}", "\u{200d}", "\u{200e}", "\u{2060}", "\u{feff}"]

// Returns the ways to write a small letter or an apostrophe.
fn spellings(char: Char) -> List<Text> {
  capital = unicode.upper("{char}")
  match char {
    'i' => ["i", "I", "İ", "ı", "I\u{307}", "i\u{307}"]
    'í' => ["í", "Í", "İ\u{301}", "ı\u{301}"]
    'ị' => ["ị", "Ị", "İ\u{323}", "ı\u{323}"]
    '\'' => ["'", "‘", "’"]
    else => ["{char}", capital, unicode.nfd(capital)]
  }
}

// Returns a CSV cell that a person would read as the same words.
fn respell(edit rng: random.Rng, words: Str) -> Text {
  var cell = ""
  for char in " {words} ".chars {
    if char == ' ' {
      for _ in 0..=rng.below(2) { cell.add(gaps[rng.below(gaps.size)]) }
    } else {
      cell.add(pick(edit rng, spellings(char)))
    }

    if rng.below(8) == 0 { cell.add(unseen[rng.below(unseen.size)]) }
  }

  "\"{cell}\""
}

// These are in order, and no two are the same person.
const people_in_order =
  "ilia,ilja,jo ann lee,jo anne lee,joann lee,lia,lía,lịa,o'neil,oneil,ziba,zoe,zoë,żiba"

test "names and jobs match and sort just as they read, in every file" (seed: u64) {
  jobs: [Str; 4] = ["line cook", "line cook 2", "chef's aide", "chefs aide"]
  var rng = random.new(seed), rates = "", punches = "", bonuses = "", payroll = ""
  for number, name in people_in_order.split(',').list() {
    for at, job in jobs {
      rates.add("{respell(edit rng, name)},{respell(edit rng, job)},{20 + at},\n")
      punches.add("{respell(edit rng, name)},{respell(edit rng, job)},2027-01-04 08:00,\n")
    }

    bonuses.add("{respell(edit rng, name)},2027-01-04,5,earned\n")
    payroll.add("{respell(edit rng, name)},2027-01-09,{number}\n")
  }

  people = Files { rates, punches, bonuses, payroll }.people()
  expect people.size == people_in_order.split(',').count()
  for number, person in people {
    expect person.rates.size == jobs.size and person.bonuses.size == 1
    expect person.entries.map(entry => person.rate_on(entry.job, 0)) == [0, 1, 2, 3]
    expect person.payments.map(payment => payment.gross.units) == [100 * number]
  }
}

test "every letter in Unicode matches its own capital and small forms" {
  for code in 0..0x20000 {  // No later character has a case.
    char = Char.of(u32(code)) else continue
    if not unicode.is_letter(char) or unicode.category(char) == :other_letter { continue }
    for other in [unicode.upper("{char}"), unicode.lower("{char}")] {
      expect match_key(other) == match_key("{char}")
    }
  }
}

test "a name with nothing to see is empty" {
  expect Files { rates: "\"{each(gaps)}{each(unseen)}\",cook,20," }.complaint()
    == "line 2: employee is empty"
}

test "a name with a no-break space is the same person, with one day's limit" with scenarios {
  rows = "Ann Lee,cook,2027-01-04 08:00,2027-01-04 16:00\n"
    + "Ann\u{a0}Lee,host,2027-01-04 17:00,2027-01-04 21:00"
  files = Files {
    rules: Rules { overtime: `"daily_hours": 8` },
    rates: "Ann Lee,cook,20,\nAnn\u{a0}Lee,host,20,",
    punches: rows,
  }

  expect files.run().stdout.starts_with("""
    1 person: 1 week priced, 0 held for review.
    Gross pay is 280.00 from rounded punches, and 280.00 from actual ones.

    """)
}

test "a name in Turkish capitals or with another apostrophe has one day's limit" with scenarios {
  (name, respelled) =
    each(("Ayşe Yılmaz", "AYŞE YILMAZ"), ("İpek", "IPEK"), ("Pat O'Neil", "Pat O’Neil"))
  rows = "{name},cook,2027-01-04 08:00,2027-01-04 14:00\n"
    + "{respelled},host,2027-01-04 14:00,2027-01-04 20:00"
  files = Files {
    rules: Rules { overtime: `"daily_hours": 8` },
    rates: "{name},cook,20,\n{respelled},host,20,",
    punches: rows,
  }

  result = files.run()
  expect result.exit_code == 0
  expect result.stdout.starts_with("""
    1 person: 1 week priced, 0 held for review.
    Gross pay is 280.00 from rounded punches, and 280.00 from actual ones.
    No rounding losses persist across pay periods.

    {name}, week of 2027-01-03

    """)
}

test "raises and payroll rows find such a name and job, and other accents still count"
    with scenarios {
  rows = ["ipek demir,chef’s aide", "Zoe,cook", "Zoë,cook"].map(
    who => "{who},2027-01-04 08:00,2027-01-04 16:00"
  )
  files = Files {
    rates: """
      İpek Demir,chef's aide,20,
      İPEK DEMİR,CHEF‘S AİDE,25,2027-01-01
      Zoe,cook,20,
      Zoë,cook,20,
      """,
    punches: rows.join("\n"),
    payroll: """
      IPEK DEMIR,2027-01-09,200.00
      ZOE,2027-01-09,160.00
      ZOË,2027-01-09,160.00
      """,
  }

  result = files.run()
  expect result.exit_code == 0
  expect result.stdout.starts_with("""
    PAYROLL, 2027-01-03 to 2027-01-09
      Agreed: 3 of 3. Short 0.00, over 0.00.

    3 people: 3 weeks priced, 0 held for review.
    Gross pay is 520.00 from rounded punches, and 520.00 from actual ones.
    No rounding losses persist across pay periods.

    İpek Demir, week of 2027-01-03

    """)
}

test "a raise counts though its row has an extra space in the job" with scenarios {
  files = Files {
    rates: "Ann,line cook,20,\nAnn,line  cook,25,2027-01-01",
    punches: "Ann,line cook,2027-01-04 08:00,2027-01-04 09:00",
  }

  expect files.run().stdout.contains("Gross pay is 25.00 from rounded punches")
}

test "two rates for one date are refused, however the name and job are spelled" with scenarios {
  files = Files {
    rates: "İpek,chef's aide,20,2027-01-01\nIPEK,CHEF’S  AIDE,21,2027-01-01",
    punches: "İpek,chef's aide,2027-01-04 08:00,2027-01-04 16:00",
  }

  expect files.run() == CommandResult {
    exit_code: 2,
    stderr: "overtime-audit: rates: line 3: this person already has a rate for this job and date\n",
  }
}
