// These tests are of the command line, and of runs that can't finish. Each rule's tests are beside
// its module, and printed.tests compares the whole report with a model.
import server/scenarios { CommandResult, run_command, start_command }
import ./pricing { Priced, Pricing }
import ./samples { Files }

test "a missing file, a file of another kind or a missing option is refused" with scenarios {
  Files {}.on_machine(() => {
    expect run_command("--rules x --rates rates --punches punches")
      == CommandResult { exit_code: 2, stderr: "overtime-audit: x: no such file or folder\n" }
    expect run_command("--rules rates --rates rates --punches punches").exit_code == 2
    expect run_command("").exit_code == 2
  })
}

test "a second file of the same kind is refused, so that neither is left out" with scenarios {
  files = Files { punches: "Ann,cook,2027-01-04 08:00,", bonuses: "" }
  kind = each("rules", "rates", "punches", "bonuses")
  result = files.run("--{kind} {kind}")
  expect result.exit_code == 2 and result.stdout == ""
  expect result.stderr.contains("--{kind} was given twice")
}

test "no report is printed if Python's answer is wrong" with scenarios {
  files = Files { punches: "Ann,cook,2027-01-04 08:00,2027-01-04 09:00" }
  Pricing.price_week.answer_next(Priced { blended_rate: 20, prices: [], gross: 20 })
  expect files.run() == CommandResult {
    exit_code: 3,
    stderr: "overtime-audit: Ann: Python didn't give one price for each pay line\n",
  }
}

test "a report that can't be delivered isn't a success" with scenarios {
  files = Files {}
  files.on_machine(() => {
    process = start_command(files.arguments())
    process.close_output()
    expect process.wait_for_exit(1m) == 3
  })
}
