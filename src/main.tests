// These tests run the real main on a simulated machine.
import server/scenarios {
  CommandResult, check_all_or_nothing, check_concurrent, read_file, read_file_bytes, run_command,
  write_file,
}
import shlex
import unicode
import ./samples { one_stack, two_species }

// Runs a scene on a machine that has this book in the file "yard".
pub fn with_book(text: Str, scene: fn()) {
  scenarios.run(main, autostart: false, files: [("yard", text.bytes)], scene)
}

// Expects `add` to put the entry on this line, and to say no more of it than `remarks`.
pub fn expect_added(entry: Str, line: Int, remarks: Str = "") {
  expect run_command("yard add {entry}")
    == CommandResult { stdout: "Added line {line}: {entry}\n{remarks}" }
}

// Expects `add` to refuse these arguments for this reason, and to leave the book as it was.
pub fn expect_refused(arguments: Str, reason: Str) {
  before = read_file("yard")
  expect run_command("yard add {arguments}")
    == CommandResult { exit_code: 1, stderr: "firewood: not added: {reason}\n" }
  expect read_file("yard") == before
}

// Expects a report to stop at a mistake on this line of the book.
pub fn expect_mistake(report: Str, line: Int, reason: Str) {
  expect run_command("yard {report}")
    == CommandResult { exit_code: 1, stderr: "firewood: yard, line {line}: {reason}\n" }
}

test "an entry that's dated after today is pointed out" with scenarios {
  with_book("2926-03-01 buy L1 birch 20 solid", () => {
    result = run_command("yard stock")
    expect result.exit_code == 0 and result.stdout.ends_with("There's no split wood.\n")
    expect result.stderr
      == "firewood: entries dated after today were left out, beginning with line 1\n"
  })
}

test "the plan points out a later entry, and stops at a mistake in the book" with scenarios {
  with_book("2926-03-01 cancel Mari", () => {
    expect run_command("yard plan") == CommandResult {
      stdout: "Splitting plan on {today()}\n\nThere are no open orders.\n",
      stderr: "firewood: entries dated after today were left out, beginning with line 1\n",
    }

    expect_mistake("plan --on 2926-03-01", 1, "there's no order Mari by this date")
  })
}

test "a mistake in the book, a missing book and a wrong option print no report" with scenarios {
  with_book(two_species + "2026-06-01 split L1 9 solid into B3 50cm loose", () => {
    expect_mistake("stock --on 2026-06-01", 12, "L1 has only 8.000 solid")
    expect run_command("nothing stock")
      == CommandResult { exit_code: 2, stderr: "firewood: \"nothing\": no such file or folder\n" }
    expect run_command("yard stock --in heaps") is CommandResult { exit_code: 2, stdout: "", .. }
  })
}

test "the first entry starts a book, and one with no date is for today" with scenarios {
  with_book("", () => {
    expect run_command("new add buy L1 mänd 2,5 solid") == CommandResult {
      stdout: "Added line 1: {today()} buy L1 mänd 2,5 solid\nStarted a new book: new\n",
    }

    expect read_file("new") == "{today()} buy L1 mänd 2,5 solid\n"
  })
}

test "an entry is added on a line of its own, and says what it lost or found" with scenarios {
  with_book(two_species + "# summer", () => {
    expect run_command("yard add 2026-04-01 measure B1 9 stacked").stdout
      == "Added line 13: 2026-04-01 measure B1 9 stacked\nLost 0.700 solid m³: unexplained\n"
    expect read_file("yard") == two_species + "# summer\n2026-04-01 measure B1 9 stacked\n"
    expect run_command("yard add '2026-07-01 measure B1 9.1 stacked'").stdout
      .ends_with("That's 0.070 solid m³ above the book, and isn't added to it\n")
  })
}

table Refused | entry: Str                                   | message: Str {
  too_much    | "2026-06-01 lose B1 11 stacked because fire" | "B1 has only 10.000 stacked"
  far_ahead   | "9000-06-01 lose B1 11 stacked because fire" | "B1 has only 10.000 stacked"
  backdated   | "2026-04-01 lose L1 9 solid because rot"     | "line 10 wouldn't hold: L1 has only 4.000 solid"
  two_lines   | "'2026-06-01 buy L3 ash 1 solid\n#'"         | "an entry has to be one line of plain text"
}

test "a refused entry leaves the book as it was" with scenarios {
  refusal = each(Refused.all)
  with_book(two_species, () => {
    expect run_command("yard add {refusal.entry}")
      == CommandResult { exit_code: 1, stderr: "firewood: not added: {refusal.message}\n" }
    expect read_file("yard") == two_species
  })
}

test "the sides of a pile aren't added as solid volume" with scenarios {
  with_book(two_batches, () => {
    expect run_command("yard add 2026-10-02 buy L2 birch 6x2x3 solid") == CommandResult {
      exit_code: 1,
      stderr: "firewood: not added: sides don't give solid volume, since a pile has air in it. "
        + "Write: buy LOGS SPECIES AMOUNT solid\n",
    }

    expect read_file("yard") == two_batches
  })
}

test "sides that a book gives as solid volume are a mistake on that line" with scenarios {
  with_book(two_batches + "2026-09-20 measure L1 2x1x2 solid\n", () => {
    result = run_command("yard stock --on 2026-10-01")
    expect result.exit_code == 1 and result.stdout == ""
    expect result.stderr.starts_with("firewood: yard, line 6: sides don't give solid volume")
  })
}

test "an entry whose first # touches a word isn't added" with scenarios {
  (entry, shown) =
    each(("cancel 'Mari#2'", "Mari#2"), ("lose B1 1 stacked because load '#4' fell", "#4"))
  with_book(five_orders, () => {
    expect run_command("yard add 2026-10-02 {entry}") == CommandResult {
      exit_code: 1,
      stderr: "firewood: not added: found a # in '{shown}', "
        + "but a comment begins with a # that stands alone\n",
    }

    expect read_file("yard") == five_orders
  })
}

test "a # that stands alone begins a comment, and in the book any # does" with scenarios {
  with_book(five_orders + "2026-10-01 cancel Mari#2\n", () => {
    expect run_command("yard add '2026-10-02 cancel Kool # paid, invoice #12'")
      == CommandResult { stdout: "Added line 14: 2026-10-02 cancel Kool # paid, invoice #12\n" }
    orders = run_command("yard orders --on 2026-10-02").stdout
    expect orders.contains("Jaan") and not orders.contains("Mari") and not orders.contains("Kool")
  })
}

test "a -- is part of an entry, unless it comes first" with scenarios {
  entry = "2026-10-02 lose B1 1 stacked because rot -- bottom row"
  with_book(two_batches, () => {
    expect run_command("yard add {each("", "-- ")}{entry}").exit_code == 0
    expect read_file("yard") == "{two_batches}{entry}\n"
  })
}

// What the words of a reason are put together from.
table Typed | text: Str {
  word      | "mäda"
  number    | "4"
  hash      | "#"
  dashes    | " -- "
  space     | " "
  no_break  | "\u{a0}"
}

test "add acts on all that's typed before a lone #, or refuses it" (
  pieces: List<Typed>,
  is_quoted: Bool,
) with scenarios {
  reason = "rot" + pieces.map(piece => piece.text).join("")
  entry = "2026-10-02 lose B1 1 stacked because {reason}".words().list()
  words = unicode.words(reason)
  meant = words[..words.find("#") else words.size]
  with_book(two_batches, () => {
    arguments = if is_quoted { shlex.join([entry.join(" ")]) } else { shlex.join(entry) }
    result = run_command("yard add {arguments}")
    if meant.any(word => word.has('#')) {
      expect result.exit_code == 1 and read_file("yard") == two_batches
    } else {
      expect result.exit_code == 0 and read_file("yard") == "{two_batches}{entry.join(" ")}\n"
      loss = run_command("yard losses --on 2026-10-02").stdout.lines()[3]
      expect unicode.words(loss.cut_text("0.700").1 else "") == meant
    }
  })
}

test "a book that isn't UTF-8 is left as it was" with scenarios {
  latin1 = concat(["2026-03-01 buy L1 m", [0xe4], "nd 5 solid\n"])
  scenarios.run(main, autostart: false, files: [("yard", latin1[..])], () => {
    expect run_command("yard add 2026-03-02 buy L2 birch 5 solid").exit_code == 2
    expect read_file_bytes("yard") == latin1
  })
}

test "add by itself lists the forms of the entries" with scenarios {
  with_book("", () => {
    expect run_command("new add").stdout.contains("[DATE] buy LOGS SPECIES AMOUNT solid\n")
    expect run_command("new add").stdout.contains("[DATE] join BATCH into BATCH\n")
    expect read_file("new") is none
  })
}

// There are only enough logs for one of the two that take them.
table Concurrent | arguments: Str {
  split          | "yard add 2026-06-01 split L1 5 solid into B3 50cm loose"
  lose           | "yard add 2026-06-01 lose L1 5 solid because theft"
  buy            | "yard add 2026-06-02 buy L3 birch 5 solid"
  report         | "yard losses --on 2026-07-01"
}

test "two commands at once act as if one ran after the other" with scenarios {
  set_time_limit(120s)
  (first, second) = (each(Concurrent.all), each(Concurrent.all))
  with_book(two_species, () => check_concurrent(first.arguments, second.arguments))
}

test "whatever fails, an entry is in the book whole or not at all" with scenarios {
  with_book(two_species, () => check_all_or_nothing("yard add 2026-06-01 buy L3 birch 5 solid"))
}

// B1 is dry from 15 September and B2 from 1 December, and neither has a bag factor.
const two_batches = """
  2026-03-01 factor birch 50cm stacked 0.70
  2026-03-01 drying birch 50cm 6 months
  2026-03-02 buy L1 birch 20 solid
  2026-03-15 split L1 7 solid into B1 50cm stacked
  2026-06-01 split L1 7 solid into B2 50cm stacked

  """

const five_orders = two_batches + """
  2026-06-02 factor birch 30cm stacked 0.75
  2026-06-02 split L1 6 solid into B3 30cm stacked
  2026-09-24 order Ants birch 50cm 2 stacked any
  2026-09-25 order Mari birch 50cm 200 bag40 dry
  2026-09-26 order Kool birch 50cm 10 stacked dry for 2026-10-10
  2026-09-27 order Jaan birch 50cm 9 stacked any
  2026-09-28 order Liis birch 30cm 3 stacked any

  """

// Thorough runs damage this book, so it has every form of entry and of amount.
const season = """
  # 2026
  2026-03-01 factor Mänd 50cm stacked 0,70
  2026-03-01 factor mänd 50cm loose 0.4
  2026-03-01 drying mänd 50cm 6 months
  2026-03-02 buy L1 mänd 20 solid  # from Mart
  2026-03-15 split L1 10 solid into B1 50cm 6x2x0.5+5x3x0,5 stacked because sawdust
  2026-06-01 split L1 solid into B2 50cm 15 loose
  2026-06-01 drying B2 1 month
  2026-09-20 measure B1 13x2x0.5 stacked
  2026-09-21 factor B1 bag40 0.025
  2026-09-21 move B1 2 stacked into bag40
  2026-09-22 lose L1 all solid because rot
  2026-09-25 order Mari mänd 50cm 40 bag40 dry
  2026-09-26 order Kool mänd 50cm 25 loose dry for 2026-11-01
  2026-09-27 order Jaan mänd 50cm 10 stacked any
  2026-09-28 deliver Mari from B1 bag40
  2026-09-28 deliver Kool 2.5 loose from B2 loose
  2026-09-29 cancel Jaan
  2026-10-02 join B2 into B1
  """

test "a season with every form of entry" with scenarios {
  with_book(season, () => {
    expect run_command("yard stock --in loose --on 2026-10-01").stdout
      .ends_with("all        32.750  32.750\n")
    expect run_command("yard losses --on 2026-10-01").stdout.ends_with("""
      In the yard         13.100
      Delivered            2.000
      Explained losses     4.550
      Unexplained losses   0.350
      Bought              20.000

      """)
    expect run_command("yard orders --on 2026-10-01").stdout
      .ends_with("22.500 loose  2026-11-01  2026-11-01  B1 20.250, B2 2.250\n")
    expect run_command("yard orders --on 2026-10-02").stdout
      .ends_with("22.500 loose  2026-11-01  2026-11-01  B1 22.500\n")
  })
}

test "a bad TZ stops an entry only if it has no date" with scenarios {
  with_book(two_batches, () => {
    expect run_command("TZ=Bad/Zone yard add 2026-10-03 buy L9 birch 1 solid")
      == CommandResult { stdout: "Added line 6: 2026-10-03 buy L9 birch 1 solid\n" }
    undated = run_command("TZ=Bad/Zone yard add buy L10 birch 1 solid")
    expect undated.exit_code == 2 and undated.stderr.starts_with("firewood: TZ is Bad/Zone")
    expect read_file("yard") == two_batches + "2026-10-03 buy L9 birch 1 solid\n"
  })
}

test "a command that names its day does the same whatever TZ is" with scenarios {
  setting = each("TZ=Bad/Zone", "TZ=:", "TZ=25", "TZ=AAA-14", "TZ=BBB+12")
  entries = season.lines()[1..] + ["2026-09-30 cancel Nobody"]
  commands = entries.map(entry => "add {shlex.join([entry])}")
    + ["stock", "losses", "orders", "plan"].map(name => "{name} --on 2026-10-01")
  with_book("", () => {
    for command in commands {
      (usual, other) = (run_command("usual {command}"), run_command("{setting} other {command}"))
      expect other == CommandResult { ..usual, stdout: usual.stdout.replace(": usual", ": other") }
      expect read_file("other") == read_file("usual")
    }
  })
}

test "add says so when a mistyped name starts a new book" with scenarios {
  entry = "2026-09-25 order Jaan birch 50cm 5 loose dry"
  with_book(one_stack, () => {
    expect run_command("yrad.txt add {entry}")
      == CommandResult { stdout: "Added line 1: {entry}\nStarted a new book: yrad.txt\n" }
    expect read_file("yrad.txt") == "{entry}\n" and read_file("yard") == one_stack
  })
}

// Only "yard" is there at first, and it's empty.
table BookName | typed: Str {
  empty        | "yard"
  mistyped     | "yrad"
  dotted       | "./yrad"
  spaced       | "my yard's õu.txt"
}

test "add says that it started a book just when it created the file" (adds: [(BookName, Bool); 4])
    with scenarios {
  set_time_limit(120s)
  with_book("", () => {
    for at, (name, is_sound) in adds {
      file = name.typed.trim_prefix("./")
      was_missing = read_file(file) is none
      entry = if is_sound { "buy L{at} birch 1 solid" } else { "cancel Nobody" }
      result = run_command(shlex.join([name.typed, "add", "2026-03-01 {entry}"]))
      is_created = was_missing and read_file(file) is not none
      expect is_created == (was_missing and is_sound)
      expect (result.stdout.cut('\n').1 else "")
        == if is_created { "Started a new book: {name.typed}\n" } else { "" }
    }
  })
}

test "two adds that would each start the book act as if one ran after the other" with scenarios {
  with_book("", () => {
    check_concurrent(
      "new add 2026-03-01 buy L1 ash 1 solid",
      "new add 2026-03-01 buy L2 ash 1 solid",
    )
  })
}

test "a reason that's only a no-break space is refused, as plain spaces are" with scenarios {
  entry = "2026-04-01 " + each(
    "measure B1 12.5 stacked",
    "lose B1 1 stacked",
    "move B1 all stacked into 13 stacked",
    "split L1 1 solid into B2 50cm 1 stacked",
  )
  pasted = "{entry} because \u{a0}# ask Jaan"
  with_book(one_stack, () => {
    result = run_command("yard add '{pasted}'")
    expect result.exit_code == 1 and result.stderr.contains("expected a reason")
    expect result == run_command("yard add '{entry} because  # ask Jaan'")
    expect read_file("yard") == one_stack

    write_file("yard", one_stack + pasted)
    report = run_command("yard losses --on 2026-04-01")
    expect report.exit_code == 1 and report.stdout == ""
    expect report.stderr.starts_with("firewood: yard, line 7: expected a reason")
  })
}
