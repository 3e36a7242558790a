// What `add` says and saves, through the real main.
import server/scenarios {
  CommandResult, check_all_or_nothing, check_concurrent, read_file, read_file_bytes, run_command,
}
import shlex
import ../main { expect_added, expect_refused, with_book }
import ../samples { one_stack, two_species }

test "add by itself lists the forms of the entries" with scenarios {
  with_book("", () => {
    expect run_command("new add").stdout.contains("[DATE] buy LOGS SPECIES AMOUNT solid\n")
    expect run_command("new add").stdout.contains("[DATE] join BATCH into BATCH\n")
    expect read_file("new") is none
  })
}

test "an entry is added on a line of its own, and says what it lost or found" with scenarios {
  with_book(two_species + "# summer", () => {
    expect_added("2026-04-01 measure B1 9 stacked", 13, "Lost 0.700 solid m³: unexplained\n")
    expect read_file("yard") == two_species + "# summer\n2026-04-01 measure B1 9 stacked\n"
    expect run_command("yard add '2026-07-01 measure B1 9.1 stacked'").stdout
      .ends_with("That's 0.070 solid m³ above the book, and isn't added to it\n")
  })
}

table Refused | entry: Str                                   | message: Str {
  too_much    | "2026-06-01 lose B1 11 stacked because fire" | "B1 has only 10.000 stacked"
  far_ahead   | "9000-06-01 lose B1 11 stacked because fire" | "B1 has only 10.000 stacked"
  backdated   | "2026-04-01 lose L1 9 solid because rot"     | "line 10 wouldn't hold: L1 has only 4.000 solid"
  two_lines   | "'2026-06-01 buy L3 ash 1 solid\n#'"         | "an entry has to be one line of plain text"
}

test "a refused entry leaves the book as it was" with scenarios {
  refusal = each(Refused.all)
  with_book(two_species, () => expect_refused(refusal.entry, refusal.message))
}

test "each entry is checked against the whole book, and counts in its balance" with scenarios {
  with_book(one_stack + "2026-09-01 order Mari birch 50cm 5 loose dry\n", () => {
    expect_refused(
      "2026-09-29 deliver Mari 2 loose from B1 stacked",
      "the order is for dry wood, but B1 isn't dry until 2026-09-30",
    )
    expect_added("2026-09-30 deliver Mari 2 loose from B1 stacked", 8)
    expect_refused(
      "2026-09-15 lose B1 13 stacked because fire",
      "line 8 wouldn't hold: B1 has only 0.500 stacked",
    )
    expect_added(
      "2026-10-01 measure B1 12.5 stacked",
      9,
      "That's 0.100 solid m³ above the book, and isn't added to it\n",
    )
    expect run_command("yard losses --on 2026-10-01") == CommandResult {
      stdout: """
        Losses up to 2026-10-01, in solid m³

        Date        From      How         Lost  Reason
        2026-03-31  L1 solid  splitting  0.550  sawdust

        In the yard         18.650
        Delivered            0.800
        Explained losses     0.550
        Unexplained losses   0.000
        Bought              20.000

        Measured above the book, and not added to the stock:

        Date        From        How         Over  Reason
        2026-10-01  B1 stacked  measuring  0.100

        """,
    }
  })
}

test "a book that isn't UTF-8 is left as it was" with scenarios {
  latin1 = concat(["2026-03-01 buy L1 m", [0xe4], "nd 5 solid\n"])
  with_book(latin1, () => {
    expect run_command("yard add 2026-03-02 buy L2 birch 5 solid").exit_code == 2
    expect read_file_bytes("yard") == latin1
  })
}

test "add says so when a mistyped name starts a new book" with scenarios {
  entry = "2026-09-25 order Jaan birch 50cm 5 loose dry"
  with_book(one_stack, () => {
    expect run_command("yrad.txt add {entry}")
      == CommandResult { stdout: "Added line 1: {entry}\nStarted a new book: yrad.txt\n" }
    expect read_file("yrad.txt") == "{entry}\n" and read_file("yard") == one_stack
  })
}

// Only "yard" is there at first, and it's empty.
table BookName | typed: Str {
  empty        | "yard"
  mistyped     | "yrad"
  dotted       | "./yrad"
  spaced       | "my yard's õu.txt"
}

test "add says that it started a book just when it created the file" (adds: [(BookName, Bool); 4])
    with scenarios {
  set_time_limit(120s)
  with_book("", () => {
    for at, (name, is_sound) in adds {
      file = name.typed.trim_prefix("./")
      was_missing = read_file(file) is none
      entry = if is_sound { "buy L{at} birch 1 solid" } else { "cancel Nobody" }
      result = run_command(shlex.join([name.typed, "add", "2026-03-01 {entry}"]))
      is_created = was_missing and read_file(file) is not none
      expect is_created == (was_missing and is_sound)
      expect (result.stdout.cut('\n').1 else "")
        == if is_created { "Started a new book: {name.typed}\n" } else { "" }
    }
  })
}

// There are only enough logs for one of the two that take them.
table Concurrent | arguments: Str {
  split          | "yard add 2026-06-01 split L1 5 solid into B3 50cm loose"
  lose           | "yard add 2026-06-01 lose L1 5 solid because theft"
  buy            | "yard add 2026-06-02 buy L3 birch 5 solid"
  report         | "yard losses --on 2026-07-01"
}

test "two commands at once act as if one ran after the other" with scenarios {
  set_time_limit(120s)
  (first, second) = (each(Concurrent.all), each(Concurrent.all))
  with_book(two_species, () => check_concurrent(first.arguments, second.arguments))
}

test "two adds that would each start the book act as if one ran after the other" with scenarios {
  with_book("", () => {
    check_concurrent(
      "new add 2026-03-01 buy L1 ash 1 solid",
      "new add 2026-03-01 buy L2 ash 1 solid",
    )
  })
}

test "whatever fails, an entry is in the book whole or not at all" with scenarios {
  with_book(two_species, () => check_all_or_nothing("yard add 2026-06-01 buy L3 birch 5 solid"))
}
