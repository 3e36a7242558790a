// Runs the real main on a simulated machine. The tests here are of what the commands have in
// common, such as the clock. Those of each command are in commands/, and use these helpers.
import shlex
import server/scenarios { CommandResult, read_file, run_command }
import ./samples { one_stack, two_species }

// Runs a scene on a machine that has this book in the file "yard".
pub fn with_book(book: [u8], scene: fn()) {
  scenarios.run(main, autostart: false, files: [("yard", book)], scene)
}

// Expects `add` to put the entry on this line, and to say no more of it than `remarks`.
pub fn expect_added(entry: Str, line: Int, remarks: Str = "") {
  expect run_command("yard add {entry}")
    == CommandResult { stdout: "Added line {line}: {entry}\n{remarks}" }
}

// Expects `add` to refuse these arguments for this reason, and to leave the book as it was.
pub fn expect_refused(arguments: Str, reason: Str) {
  before = read_file("yard")
  expect run_command("yard add {arguments}")
    == CommandResult { exit_code: 1, stderr: "firewood: not added: {reason}\n" }
  expect read_file("yard") == before
}

// Expects a report to stop at a mistake on this line of the book.
pub fn expect_mistake(report: Str, line: Int, reason: Str) {
  expect run_command("yard {report}")
    == CommandResult { exit_code: 1, stderr: "firewood: yard, line {line}: {reason}\n" }
}

// Thorough runs damage this book, so it has every form of entry and of amount.
const season = """
  # 2026
  2026-03-01 factor Mänd 50cm stacked 0,70
  2026-03-01 factor mänd 50cm loose 0.4
  2026-03-01 drying mänd 50cm 6 months
  2026-03-02 buy L1 mänd 20 solid  # from Mart
  2026-03-15 split L1 10 solid into B1 50cm 6x2x0.5+5x3x0,5 stacked because sawdust
  2026-06-01 split L1 solid into B2 50cm 15 loose
  2026-06-01 drying B2 1 month
  2026-09-20 measure B1 13x2x0.5 stacked
  2026-09-21 factor B1 bag40 0.025
  2026-09-21 move B1 2 stacked into bag40
  2026-09-22 lose L1 all solid because rot
  2026-09-25 order Mari mänd 50cm 40 bag40 dry
  2026-09-26 order Kool mänd 50cm 25 loose dry for 2026-11-01
  2026-09-27 order Jaan mänd 50cm 10 stacked any
  2026-09-28 deliver Mari from B1 bag40
  2026-09-28 deliver Kool 2.5 loose from B2 loose
  2026-09-29 cancel Jaan
  2026-10-02 join B2 into B1
  """

test "a season with every form of entry" with scenarios {
  with_book(season, () => {
    expect run_command("yard stock --in loose --on 2026-10-01").stdout
      .ends_with("all        32.750  32.750\n")
    expect run_command("yard losses --on 2026-10-01").stdout.ends_with("""
      In the yard         13.100
      Delivered            2.000
      Explained losses     4.550
      Unexplained losses   0.350
      Bought              20.000

      """)
    expect run_command("yard orders --on 2026-10-01").stdout
      .ends_with("22.500 loose  2026-11-01  2026-11-01  B1 20.250, B2 2.250\n")
    expect run_command("yard orders --on 2026-10-02").stdout
      .ends_with("22.500 loose  2026-11-01  2026-11-01  B1 22.500\n")
  })
}

test "a mistake in the book, a missing book and a wrong option print no report" with scenarios {
  with_book(two_species + "2026-06-01 split L1 9 solid into B3 50cm loose", () => {
    expect_mistake("stock --on 2026-06-01", 12, "L1 has only 8.000 solid")
    expect run_command("nothing stock")
      == CommandResult { exit_code: 2, stderr: "firewood: \"nothing\": no such file or folder\n" }
    expect run_command("yard stock --in heaps") is CommandResult { exit_code: 2, stdout: "", .. }
  })
}

test "a line that can't be read stops a report for an earlier day too" with scenarios {
  reason = "expected an amount such as 12.5 or 6x2x0.5, of at most a billion and with up to 3 "
    + "decimals, but found 'five'. Write: buy LOGS SPECIES AMOUNT solid"
  with_book(one_stack + "2026-12-01 buy L2 birch five solid\n", () => {
    expect_mistake("stock --on 2026-10-01", 7, reason)
  })
}

test "any other mistake stops no report for an earlier day" with scenarios {
  entries = """
    2026-09-01 order Mari birch 50cm 5 loose dry
    2026-08-01 factor birch 30cm stacked 0.75
    2026-08-01 drying birch 30cm 4 months
    2026-08-01 split L1 3 solid into B2 30cm stacked
    2026-12-01 cancel Nobody
    """
  with_book(one_stack + entries, () => {
    expect run_command("yard stock --in bag40 --on 2026-10-01") == CommandResult {
      exit_code: 3,
      stdout: """
        Stock on 2026-10-01, in bags of 40 litres

        Batch  Wood        Split       Months  Dry on      Kept as            Amount
        B1     birch 50cm  2026-03-31  6 of 6  2026-09-30  13.500 stacked        378
        B2     birch 30cm  2026-08-01  2 of 4  2026-12-01  4.000 stacked   no factor

        Wood        Dry      Total
        birch 50cm  378        378
        birch 30cm    0  no factor
        all         378  no factor

        Logs  Species  Solid m³
        L1    birch       7.000

        """,
      stderr: "firewood: B2 has no bag40 factor by this date. Enter: 2026-08-01 factor birch 30cm bag40 FACTOR\n",
    }
  })
}

test "the first entry starts a book, and one with no date is for today" with scenarios {
  with_book("", () => {
    expect run_command("new add buy L1 mänd 2,5 solid") == CommandResult {
      stdout: "Added line 1: {today()} buy L1 mänd 2,5 solid\nStarted a new book: new\n",
    }

    expect read_file("new") == "{today()} buy L1 mänd 2,5 solid\n"
  })
}

test "an entry that's dated after today is pointed out" with scenarios {
  with_book("2926-03-01 buy L1 birch 20 solid", () => {
    result = run_command("yard stock")
    expect result.exit_code == 0 and result.stdout.ends_with("There's no split wood.\n")
    expect result.stderr
      == "firewood: entries dated after today were left out, beginning with line 1\n"
  })
}

test "the plan points out a later entry, and stops at a mistake in the book" with scenarios {
  with_book("2926-03-01 cancel Mari", () => {
    expect run_command("yard plan") == CommandResult {
      stdout: "Splitting plan on {today()}\n\nThere are no open orders.\n",
      stderr: "firewood: entries dated after today were left out, beginning with line 1\n",
    }

    expect_mistake("plan --on 2926-03-01", 1, "there's no order Mari by this date")
  })
}

test "a bad TZ stops an entry only if it has no date" with scenarios {
  with_book(one_stack, () => {
    expect run_command("TZ=Bad/Zone yard add 2026-10-03 buy L9 birch 1 solid")
      == CommandResult { stdout: "Added line 7: 2026-10-03 buy L9 birch 1 solid\n" }
    undated = run_command("TZ=Bad/Zone yard add buy L10 birch 1 solid")
    expect undated.exit_code == 2 and undated.stderr.starts_with("firewood: TZ is Bad/Zone")
    expect read_file("yard") == one_stack + "2026-10-03 buy L9 birch 1 solid\n"
  })
}

test "a command that names its day does the same whatever TZ is" with scenarios {
  setting = each("TZ=Bad/Zone", "TZ=:", "TZ=25", "TZ=AAA-14", "TZ=BBB+12")
  entries = season.lines()[1..] + ["2026-09-30 cancel Nobody"]
  commands = entries.map(entry => "add {shlex.join([entry])}")
    + ["stock", "losses", "orders", "plan"].map(name => "{name} --on 2026-10-01")
  with_book("", () => {
    for command in commands {
      (usual, other) = (run_command("usual {command}"), run_command("{setting} other {command}"))
      expect other == CommandResult { ..usual, stdout: usual.stdout.replace(": usual", ": other") }
      expect read_file("other") == read_file("usual")
    }
  })
}
