// Comments, reasons and sides, as they're typed to `add` or written in the book.
import shlex
import unicode
import server/scenarios { CommandResult, read_file, run_command, write_file }
import ../entries { Verb }
import ../main { expect_mistake, expect_refused, with_book }
import ../samples { one_stack }

const three_orders = one_stack + """
  2026-09-25 order Mari birch 50cm 200 bag40 dry
  2026-09-26 order Kool birch 50cm 10 stacked dry for 2026-10-10
  2026-09-27 order Jaan birch 50cm 9 stacked any

  """

test "an entry whose first # touches a word isn't added" with scenarios {
  (entry, shown) =
    each(("cancel 'Mari#2'", "Mari#2"), ("lose B1 1 stacked because load '#4' fell", "#4"))
  reason = "found a # in '{shown}', but a comment begins with a # that stands alone"
  with_book(three_orders, () => expect_refused("2026-10-02 {entry}", reason))
}

test "a # that stands alone begins a comment, and in the book any # does" with scenarios {
  with_book(three_orders + "2026-10-01 cancel Mari#2\n", () => {
    expect run_command("yard add '2026-10-02 cancel Kool # paid, invoice #12'")
      == CommandResult { stdout: "Added line 11: 2026-10-02 cancel Kool # paid, invoice #12\n" }
    orders = run_command("yard orders --on 2026-10-02").stdout
    expect orders.contains("Jaan") and not orders.contains("Mari") and not orders.contains("Kool")
  })
}

test "a -- is part of an entry, unless it comes first" with scenarios {
  entry = "2026-10-02 lose B1 1 stacked because rot -- bottom row"
  with_book(one_stack, () => {
    expect run_command("yard add {each("", "-- ")}{entry}").exit_code == 0
    expect read_file("yard") == "{one_stack}{entry}\n"
  })
}

// What the words of a reason are put together from.
table Typed | text: Str {
  word      | "mäda"
  number    | "4"
  hash      | "#"
  dashes    | " -- "
  space     | " "
  no_break  | "\u{a0}"
}

test "add acts on all that's typed before a lone #, or refuses it" (
  pieces: List<Typed>,
  is_quoted: Bool,
) with scenarios {
  reason = "rot" + pieces.map(piece => piece.text).join("")
  entry = "2026-10-02 lose B1 1 stacked because {reason}".words().list()
  words = unicode.words(reason)
  meant = words[..words.find("#") else words.size]
  with_book(one_stack, () => {
    arguments = if is_quoted { shlex.join([entry.join(" ")]) } else { shlex.join(entry) }
    result = run_command("yard add {arguments}")
    if meant.any(word => word.has('#')) {
      expect result.exit_code == 1 and read_file("yard") == one_stack
    } else {
      expect result.exit_code == 0 and read_file("yard") == "{one_stack}{entry.join(" ")}\n"
      loss = run_command("yard losses --on 2026-10-02").stdout.lines()[4]
      expect unicode.words(loss.cut_text("0.700").1 else "") == meant
    }
  })
}

test "a reason that's only a no-break space is refused, as plain spaces are" with scenarios {
  (verb, rest) = each(
    (Verb.measure, "B1 12.5 stacked"),
    (:lose, "B1 1 stacked"),
    (:move, "B1 all stacked into 13 stacked"),
    (:split, "L1 1 solid into B2 50cm 1 stacked"),
  )
  entry = "2026-04-01 {verb.name} {rest} because {each("\u{a0}", " ")}# ask Jaan"
  reason = "expected a reason, but the line ends. Write: {verb.name} {verb.form}"
  with_book(one_stack, () => {
    expect_refused("'{entry}'", reason)
    write_file("yard", one_stack + entry)
    expect_mistake("losses --on 2026-04-01", 7, reason)
  })
}

const has_air = "sides don't give solid volume, since a pile has air in it"

test "the sides of a pile aren't added as solid volume" with scenarios {
  reason = "{has_air}. Write: buy LOGS SPECIES AMOUNT solid"
  with_book(one_stack, () => expect_refused("2026-10-02 buy L2 birch 6x2x3 solid", reason))
}

test "sides that a book gives as solid volume are a mistake on that line" with scenarios {
  reason = "{has_air}. Write: measure BATCH|LOGS AMOUNT MEASURE [because REASON]"
  with_book(one_stack + "2026-09-20 measure L1 2x1x2 solid\n", () => {
    expect_mistake("stock --on 2026-10-01", 7, reason)
  })
}
