// Adding factors and drying months, through the real main.
import server/scenarios { CommandResult, run_command, write_file }
import ../main { expect_added, expect_mistake, expect_refused, with_book }
import ../samples { one_stack, two_species }

test "a backdated entry is accepted once its missing factor is entered as advised" with scenarios {
  with_book(two_species, () => {
    move = "yard add 2026-06-01 move A1 2 stacked into 3 loose"
    advice = run_command(move).stderr.trim().cut_text("Enter: ").1 else panic("there's advice")
    expect run_command("yard add {advice.replace("FACTOR", "0.4")}").exit_code == 0
    expect run_command(move).exit_code == 0
  })
}

test "a figure for a batch with a length after it is refused" with scenarios {
  (entry, form) = each(
    ("2026-03-31 drying B1 50cm 12 months", "drying B1 12 months"),
    ("2026-04-01 factor B1 50cm stacked 0.6", "factor B1 stacked 0.6"),
  )
  reason = "B1 is a batch, and not a species, so leave out the length. Write: {form}"
  with_book(one_stack, () => {
    expect_refused(entry, reason)
    write_file("yard", one_stack + entry)
    expect_mistake("stock --on 2026-04-01", 7, reason)
  })
}

test "a batch with bags filled takes its own bag factor again, but no other" with scenarios {
  bagging = """
    2026-09-01 factor B1 bag50 0.025 #by hand
    2026-09-02 move B1 stacked into 2x3x4 bag50

    """
  with_book(one_stack + bagging, () => {
    expect run_command("yard add 2026-10-02 factor B1 bag50 0.025 '#' weighed again, pallet '#3'")
      == CommandResult {
        stdout: "Added line 9: 2026-10-02 factor B1 bag50 0.025 # weighed again, pallet #3\n",
      }

    expect_added("2026-10-02 factor B1 bag50 0,0250", 10)
    expect_refused(
      "2026-10-02 factor B1 bag50 0.0251",
      "B1 has such bags filled, and a new factor would change their count",
    )
  })
}

test "add says when a batch's own factor resizes its stack" with scenarios {
  with_book(one_stack, () => {
    expect_added(
      "2026-04-01 factor B1 stacked 0.63",
      7,
      "B1's 13.500 stacked now count as 15.000 stacked. If you measured that wood, measure it again\n",
    )
    expect run_command("yard losses --on 2026-04-01").stdout.contains("In the yard         19.450")
  })
}

test "add says no more of a factor that resizes nothing that's shown" with scenarios {
  (earlier, entry) = each(
    ("", "factor B1 stacked 0.7"),
    ("", "factor birch 50cm stacked 0.63"),
    ("", "factor B1 loose 0.5"),
    ("2026-05-01 move A1 all stacked into loose", "factor A1 loose 0.5"),
    ("2026-05-01 measure B1 0.001 stacked", "factor B1 stacked 0.63"),
  )
  with_book("{two_species}{earlier}\n", () => expect_added("2026-05-01 {entry}", 13))
}
