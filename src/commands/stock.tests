// `stock`, through the real main.
import server/scenarios { CommandResult, run_command }
import ../main { with_book }
import ../samples { two_species }

test "stock is converted by each batch's factors" with scenarios {
  with_book(two_species, () => {
    expect run_command("yard stock --in stacked --on 2026-09-30") == CommandResult {
      stdout: """
        Stock on 2026-09-30, in stacked m³

        Batch  Wood        Split       Months  Dry on      Kept as         Amount
        B1     birch 50cm  2026-03-31  6 of 6  2026-09-30  10.000 stacked  10.000
        B2     birch 50cm  2026-05-01  4 of 6  2026-11-01  12.000 loose     6.857
        A1     alder 30cm  2026-05-01  4 of 4  2026-09-01  5.000 stacked    5.000

        Wood           Dry   Total
        birch 50cm  10.000  16.857
        alder 30cm   5.000   5.000
        all         15.000  21.857

        Logs  Species  Solid m³
        L1    birch       8.000

        """,
    }
  })
}

test "a missing factor leaves its batch and its totals without an amount" with scenarios {
  with_book(two_species, () => {
    result = run_command("yard stock --in bag40 --on 2026-08-01")
    expect result.exit_code == 3
    expect result.stderr
      == "firewood: A1 has no bag40 factor by this date. Enter: 2026-05-01 factor alder 30cm bag40 FACTOR\n"
    expect result.stdout.contains("5.000 stacked   no factor\n")
    expect result.stdout.contains("""
      birch 50cm    0        472
      alder 30cm    0  no factor
      all           0  no factor
      """)
  })
}

test "wood that's kept in a measure with no factor is pointed out" with scenarios {
  with_book(two_species + "2026-06-01 move A1 2 stacked into loose", () => {
    result = run_command("yard stock --on 2026-06-01")
    expect result.stdout.contains("3.000 stacked, loose   3.600\n")
    expect result.exit_code == 3
    expect result.stderr
      == "firewood: A1 has no loose factor by this date. Enter: 2026-05-01 factor alder 30cm loose FACTOR\n"
  })
}

test "a batch without drying months isn't counted as dry" with scenarios {
  with_book(two_species + "2026-05-01 split L1 1 solid into B3 25cm loose", () => {
    result = run_command("yard stock --on 2036-05-01")
    expect result.exit_code == 3
    expect result.stderr == """
      firewood: B3 has no loose factor by this date. Enter: 2026-05-01 factor birch 25cm loose FACTOR
      firewood: B3 has no drying months by this date. Enter: 2026-05-01 drying birch 25cm N months

      """
    expect result.stdout.contains("birch 25cm   0.000   1.000\n")
  })
}
