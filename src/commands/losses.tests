// `losses`, through the real main.
import server/scenarios { CommandResult, run_command }
import ../main { with_book }
import ../samples { two_species }

test "every loss has a line, however small, and the balance adds up" with scenarios {
  summer = """
    2026-06-01 lose B1 0.5 stacked because rot in the bottom row
    2026-07-01 measure B1 9.499 stacked
    2026-07-01 measure A1 5.1 stacked
    2026-08-01 move B2 2 loose into 30 bag40 because splinters
    """
  with_book(two_species + summer, () => {
    expect run_command("yard losses --on 2026-08-01") == CommandResult {
      stdout: """
        Losses up to 2026-08-01, in solid m³

        Date        From        How            Lost  Reason
        2026-05-01  L1 solid    splitting    0.2000  UNEXPLAINED
        2026-06-01  B1 stacked  written off  0.3500  rot in the bottom row
        2026-07-01  B1 stacked  measuring    0.0007  UNEXPLAINED
        2026-08-01  B2 loose    moving       0.0500  splinters

        In the yard         22.9993
        Delivered            0.0000
        Explained losses     0.4000
        Unexplained losses   0.2007
        Bought              23.6000

        Measured above the book, and not added to the stock:

        Date        From        How         Over  Reason
        2026-07-01  A1 stacked  measuring  0.072

        """,
    }

    expect run_command("yard losses --on 2026-04-30").stdout.contains("There are no losses.")
  })
}
