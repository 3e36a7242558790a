// Joining two batches, through the real main.
import server/scenarios { CommandResult, run_command, write_file }
import ../main { expect_added, expect_mistake, expect_refused, with_book }
import ../samples { birch, two_batches, two_species }

// Apart, the two batches fill only 159 bags.
const two_lots = birch + """
  2026-03-02 buy L1 birch 1.01 solid
  2026-03-02 buy L2 birch 2.99 solid
  2026-03-15 split L1 all solid into B1 50cm stacked
  2026-03-15 split L2 all solid into B2 50cm stacked
  2026-03-15 order Pood birch 50cm 160 bag40 dry

  """

// Old has a stacked factor of its own, a loss, and wood in three measures.
const odd_ends = birch + """
  2026-03-02 buy L1 birch 20 solid
  2026-03-10 split L1 2.16 solid into Old 50cm stacked
  2026-03-10 factor Old stacked 0.63
  2026-03-15 split L1 7 solid into B1 50cm stacked
  2026-09-20 move Old stacked into 1.25 loose
  2026-09-20 move Old stacked into 16 bag40
  2026-09-21 lose Old 0.25 loose because rot

  """

test "two batches fill one more bag from the day that they're joined" with scenarios {
  with_book(two_lots, () => {
    expect_added("2026-03-16 join B2 into B1", 10)
    expect run_command("yard orders --on 2026-04-01") == CommandResult {
      stdout: """
        Open orders on 2026-04-01

        Order  Wood            To deliver  Wanted  Earliest    From
        Pood   birch 50cm dry  160 bag40           2026-09-15  B1 160

        """,
    }

    expect run_command("yard orders --on 2026-03-15").stdout
      .ends_with("short by 1  B1 40, B2 119\n")
    expect_refused("2026-04-02 join B2 into B1", "B2 has no wood")
  })
}

test "joined wood is shown by its new batch's factors, and its losses stay" with scenarios {
  with_book(odd_ends + "2026-10-01 join Old into B1\n", () => {
    expect run_command("yard stock --in stacked --on 2026-10-01") == CommandResult {
      stdout: """
        Stock on 2026-10-01, in stacked m³

        Batch  Wood        Split       Months  Dry on      Kept as                                Amount
        B1     birch 50cm  2026-03-15  6 of 6  2026-09-15  11.800 stacked, 1.000 loose, 16 bag40  12.942

        Wood           Dry   Total
        birch 50cm  12.942  12.942
        all         12.942  12.942

        Logs  Species  Solid m³
        L1    birch      10.840

        """,
    }

    expect run_command("yard losses --on 2026-10-01") == CommandResult {
      stdout: """
        Losses up to 2026-10-01, in solid m³

        Date        From       How           Lost  Reason
        2026-09-21  Old loose  written off  0.100  rot

        In the yard         19.900
        Delivered            0.000
        Explained losses     0.100
        Unexplained losses   0.000
        Bought              20.000

        """,
    }
  })
}

test "a refused join says why, and leaves the book as it was" with scenarios {
  (book, entry, reason) = each(
    (
      odd_ends + "2026-09-22 factor B1 bag40 0.02\n",
      "2026-10-01 join Old into B1",
      "Old has filled bag40, for which B1 has another factor",
    ),
    (
      two_lots.replace("B2 50cm", "B2 30cm") + "2026-03-01 drying birch 30cm 6 months\n",
      "2026-03-16 join B2 into B1",
      "B2 is birch 30cm, but B1 is birch 50cm",
    ),
    (Text(two_lots), "2026-03-16 join B1 into B1", "B1 can't be joined into itself"),
    (Text(two_lots), "2026-03-14 join B2 into B1", "there's no batch B2 by this date"),
  )
  with_book(book, () => expect_refused(entry, reason))
}

test "wet wood joins a dry batch only from the day that it's dry itself" with scenarios {
  too_wet = "but in B1 it would count as dry sooner. "
    + "Join the drier batch into the wetter one, or wait until then"
  with_book(two_species, () => {
    expect_refused("2026-10-31 join B2 into B1", "B2 isn't dry until 2026-11-01, {too_wet}")
    expect_added("2026-11-01 join B2 into B1", 12)
    expect_refused(
      "2026-06-01 drying B2 7 months",
      "line 12 wouldn't hold: B2 isn't dry until 2026-12-01, {too_wet}",
    )
  })
}

// B2's wood isn't dry until 1 December, and is in a batch that was split five months before it.
const young_in_old = birch + """
  2026-01-01 buy L1 birch 21 solid
  2026-01-01 split L1 7 solid into B1 50cm stacked
  2026-01-01 drying B1 12 months
  2026-06-01 split L1 7 solid into B2 50cm stacked
  2026-06-01 join B2 into B1

  """

test "a batch's own months can't pass younger wood that it took in off as dry" with scenarios {
  entry = "2026-07-01 drying B1 6 months"
  reason = "B1 has taken in wood that was split later and isn't dry until 2026-12-01, "
    + "but these months would count it as dry sooner"
  with_book(young_in_old, () => {
    expect_refused(entry, reason)
    expect_added("2026-07-01 drying B1 11 months", 10)

    write_file("yard", young_in_old + entry)
    expect_mistake("stock --on 2026-07-01", 10, reason)
  })
}

test "wood that came through two joins is held to its dry day from before the first"
    with scenarios {
  onward = """
    2026-01-01 split L1 7 solid into B0 50cm stacked
    2026-01-01 drying B0 18 months
    2026-06-02 join B1 into B0

    """
  with_book(young_in_old + onward, () => expect_added("2026-07-01 drying B0 11 months", 13))
}

test "a batch that took in older wood can have fewer months" with scenarios {
  with_book(two_batches + "2026-06-01 join B1 into B2\n", () => {
    expect_added("2026-07-01 drying B2 1 month", 9)
  })
}
