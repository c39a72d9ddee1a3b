import time { Date }
import server/scenarios { CommandResult }
import ./audit
import ./samples { Files, Rules, utc }

test "rows are gathered by person, whatever their case and spaces" {
  [ann, bo] = Files {
    rates: "Bo,cook,20,\nAnn,cook,21.5,\n",
    punches: " ANN , Cook ,2027-01-04 08:00, \n,,,\nann,cook,,2027-01-05 17:00\n",
    bonuses: "bo,2027-01-04,50,earned\n",
  }.people() else panic("there are two people")

  expect ann.name == "Ann"
    and ann.entries == [
      Entry { line: 2, job: "Cook", punches: :only_in(Reading { at: utc("2027-01-04T14:00") }) },
      Entry { line: 4, job: "cook", punches: :only_out(Reading { at: utc("2027-01-05T23:00") }) },
    ]
  expect bo.bonuses[0].bonus == Bonus { kind: :earned, amount: 50 }
}

test "the latest rate that has begun is in force, whatever the order of the rows" {
  ann = Files {
    rates: "Ann,cook,22,2027-02-01\nAnn,cook,20,\nAnn,cook,21,2027-01-01\nAnn,host,9,2027-02-01",
  }.people()[0]

  february = Date { year: 2027, month: 2, day: 1 }.day_number()
  expect ann.rate_on("cook", february - 32) == 1
  expect ann.rate_on("cook", february - 1) == 2
  expect ann.rate_on("COOK", february) == 0
  expect ann.rate_on("host", february - 1) is none
}

test "the job and from columns may be left out, and no others" {
  expect Files { punches_header: "employee,in" }.people() fails InvalidRow { line: 1, .. }
  var staff = Staff.new()
  expect staff.read_rates("") fails InvalidRow { line: 1, .. }
  expect Files { rates_header: "Employee, Rate", rates: "Ann,20" }.people()[0].rates
    == [JobRate { line: 2, job: "", job_key: "", rate: 20, since: none }]
}

test "a row that can't be understood is refused, with its line" {
  expect Files { rates: "Ann,cook,20,\nann,Cook,21," }.complaint()
    .starts_with("line 3: this person already has")
  expect Files { rates: " ,cook,20," }.complaint() == "line 2: employee is empty"
  expect Files { punches: "Ann,cook,," }.complaint() == "line 2: in and out are both empty"
  expect Files { punches: "Ann,cook,0027-01-04 08:00," }.complaint().contains("1973 to 9998")
  expect Files { bonuses: "Anne,2027-01-04,5,earned" }.complaint().contains("Anne has no rates")
}

test "a rate has to be in range" {
  rate = each("0", "-5", "1000001")
  expect Files { rates: "Ann,cook,{rate}," }.complaint().contains("above 0")
}

test "a bonus is whole cents, and isn't negative" {
  amount = each("5.005", "-5")
  expect Files { bonuses: "Ann,2027-01-04,{amount},earned" }.complaint().contains("amount")
}

test "payroll's rows are gathered by person, and a stranger is spelled as in their first" {
  people = Files {
    payroll_header: "Employee, Period_End ,gross",
    payroll: "ANN,2027-01-09,100000000\nal,2027-01-16, -25.5 \n,,\nAL,2027-01-09,-100000000.00\n",
  }.people()

  rows = people.flat_map(person => {
    person.payments.map(payment => "{person.name} {payment.period.first} {payment.gross}")
  })

  expect rows
    == ["al 2027-01-10 -25.50", "al 2027-01-03 -100000000.00", "Ann 2027-01-03 100000000.00"]
}

test "a gross is whole cents, and in range" {
  message = Files {
    payroll: "Ann,2027-01-09,{each("5.005", "100000000.01", "-100000000.01", "")}",
  }.complaint()

  expect message.contains("gross") and message.contains("line 2")
}

test "a period_end has to be a pay period's last day" {
  date = each("2027-01-08", "2027-01-10", "2027-02-30", "9999-12-31", "")
  message = Files { payroll: "Ann,2027-01-09,5\nAnn,{date},5" }.complaint()
  expect message.contains("period_end") and message.contains("line 3")
}

test "a payroll file needs a row, and a row needs a name" {
  expect Files { payroll: each("", ",,\n") }.complaint()
    == "line 1: there are no rows below the header"
  expect Files { payroll: " ,2027-01-09,5" }.complaint() == "line 2: employee is empty"
}

// Changes one byte of a valid file, or cuts the file off there.
test "damaged punches are audited or refused" (offset: u16, new_byte: u8?) {
  var input = concat([
    "employee,job,in,out\n\"Ann\",cook,2027-03-13 22:00,2027-03-14T06:00:30-05:00\n",
    "Ann,cook,2027-03-14 8:00,2027-03-14 09:00\n",
  ])

  index = Int(offset) % input.size
  if new_byte is some(byte) { input[index] = byte } else { input.truncate(index) }

  var staff = Staff.new()
  staff.read_rates("employee,job,rate\nAnn,cook,20")
  staff.read_punches(input.utf8_lossy(), Rules {}.policy().calendar) catch _ { return }
  for person in staff.into_people() {
    expect audit.audit(person, Rules {}.policy()).is_empty() == person.entries.is_empty()
  }
}

test "bad input is refused with its file and line" with scenarios {
  expect Files { punches: "Ann,cook,soon," }.run() == CommandResult {
    exit_code: 2,
    stderr: "overtime-audit: punches: line 2: \"soon\" isn't a time such as 2027-01-04 08:53\n",
  }
}

test "a bad rate or bonus is refused with its own file" with scenarios {
  var files = Files {
    punches: "Ann,cook,2027-01-04 08:00,2027-01-04 09:00",
    bonuses: "Anne,2027-01-04,20,earned",
  }

  expect files.run() == CommandResult {
    exit_code: 2,
    stderr: "overtime-audit: bonuses: line 2: Anne has no rates and no punches\n",
  }

  files.rates = "Ann,cook,20,\nAnn,cook,21,"
  expect files.run() == CommandResult {
    exit_code: 2,
    stderr: "overtime-audit: rates: line 3: this person already has a rate for this job and date\n",
  }
}
