// `orders`, through the real main.
import server/scenarios { CommandResult, run_command }
import ../main { with_book }
import ../samples { two_batches, two_species }

test "each open order gets its earliest date from the wood that earlier ones leave" with scenarios {
  orders = """
    2026-06-01 order Kool birch 50cm 20 loose dry for 2026-10-15
    2026-06-02 order Mari birch 50cm 100 bag40 dry
    2026-06-03 order Peeter birch 50cm 5 loose dry
    2026-06-04 order Saun alder 30cm 2 stacked any
    2026-06-05 order Jaan alder 30cm 4 stacked dry
    2026-06-06 order Liis ash 50cm 1 solid any for 2026-12-01
    2026-06-07 cancel Peeter
    2026-06-07 deliver Saun 0.5 stacked from A1 stacked
    """
  with_book(two_species + orders, () => {
    expect run_command("yard orders --on 2026-07-01") == CommandResult {
      stdout: """
        Open orders on 2026-07-01

        Order  Wood            To deliver     Wanted      Earliest         From
        Kool   birch 50cm dry  20.000 loose   2026-10-15  2026-11-01 late  B2 12.000, B1 8.000
        Mari   birch 50cm dry  100 bag40                  2026-09-30       B1 100
        Saun   alder 30cm any  1.500 stacked              2026-07-01       A1 1.500
        Jaan   alder 30cm dry  4.000 stacked              short by 1.000   A1 3.000
        Liis   ash 50cm any    1.000 solid    2026-12-01  short by 1.000

        """,
    }

    expect run_command("yard orders --on 2026-05-31").stdout.contains("There are no open orders.")
  })
}

test "of the batches that are dry, the oldest is sold first" with scenarios {
  with_book(two_species + "2026-12-01 order Mari birch 50cm 8 solid dry", () => {
    expect run_command("yard orders --on 2026-12-01").stdout.ends_with("B1 7.000, B2 1.000\n")
  })
}

test "an order isn't dated from a batch that lacks a figure" with scenarios {
  orders = """
    2026-06-01 order Mari alder 30cm 1 loose any
    2026-06-01 split L1 1 solid into B3 25cm loose
    2026-06-01 split L1 1 solid into B4 25cm loose
    2026-06-01 drying B4 2 months
    2026-06-01 order Jaan birch 25cm 1 solid dry
    """
  with_book(two_species + orders, () => {
    expect run_command("yard orders --on 2026-07-01") == CommandResult {
      exit_code: 3,
      stdout: """
        Open orders on 2026-07-01

        Order  Wood            To deliver   Wanted  Earliest           From
        Mari   alder 30cm any  1.000 loose          unknown            A1 not counted
        Jaan   birch 25cm dry  1.000 solid          2026-08-01 unsure  B4 1.000, B3 not counted

        """,
      stderr: """
        firewood: A1 has no loose factor by this date. Enter: 2026-05-01 factor alder 30cm loose FACTOR
        firewood: B3 has no drying months by this date. Enter: 2026-06-01 drying birch 25cm N months

        """,
    }
  })
}

test "an order is unsure while an earlier one of its kind has a batch not counted" with scenarios {
  orders = """
    2026-06-02 factor birch 30cm stacked 0.75
    2026-06-02 split L1 6 solid into B3 30cm stacked
    2026-09-24 order Ants birch 50cm 4 stacked any
    2026-09-25 order Mari birch 50cm 400 bag50 dry
    2026-09-26 order Kool birch 50cm 20 stacked dry for 2026-10-10
    2026-09-27 order Jaan birch 50cm 18 stacked any
    2026-09-28 order Liis birch 30cm 3 stacked any

    """
  with_book(two_batches + orders, () => {
    expect run_command("yard orders --on 2026-10-01") == CommandResult {
      exit_code: 3,
      stdout: """
        Open orders on 2026-10-01

        Order  Wood            To deliver      Wanted      Earliest               From
        Ants   birch 50cm any  4.000 stacked               2026-10-01             B2 4.000
        Mari   birch 50cm dry  400 bag50                   unknown                B2 not counted, B1 not counted
        Kool   birch 50cm dry  20.000 stacked  2026-10-10  2026-10-10 unsure      B1 20.000
        Jaan   birch 50cm any  18.000 stacked              short by 2.000 unsure  B2 16.000
        Liis   birch 30cm any  3.000 stacked               2026-10-01             B3 3.000

        """,
      stderr: """
        firewood: B2 has no bag50 factor by this date. Enter: 2026-06-01 factor birch 50cm bag50 FACTOR
        firewood: B1 has no bag50 factor by this date. Enter: 2026-03-15 factor birch 50cm bag50 FACTOR

        """,
    }

    expect run_command("yard add 2026-03-15 factor birch 50cm bag50 0.025").exit_code == 0
    expect run_command("yard orders --on 2026-10-01") == CommandResult {
      stdout: """
        Open orders on 2026-10-01

        Order  Wood            To deliver      Wanted      Earliest         From
        Ants   birch 50cm any  4.000 stacked               2026-10-01       B2 4.000
        Mari   birch 50cm dry  400 bag50                   2026-10-01       B1 400
        Kool   birch 50cm dry  20.000 stacked  2026-10-10  2026-12-01 late  B2 16.000, B1 4.000
        Jaan   birch 50cm any  18.000 stacked              short by 16.286  B1 1.714
        Liis   birch 30cm any  3.000 stacked               2026-10-01       B3 3.000

        """,
    }
  })
}

test "an order that has a batch not counted is unsure itself, even if it's late" with scenarios {
  orders = """
    2026-09-01 factor B2 bag50 0.025
    2026-09-25 order Mari birch 50cm 200 bag50 dry for 2026-10-10
    2026-09-26 order Kool birch 50cm 10 stacked dry
    """
  with_book(two_batches + orders, () => {
    expect run_command("yard orders --on 2026-10-01") == CommandResult {
      exit_code: 3,
      stdout: """
        Open orders on 2026-10-01

        Order  Wood            To deliver      Wanted      Earliest                From
        Mari   birch 50cm dry  200 bag50       2026-10-10  2026-12-01 late unsure  B2 200, B1 not counted
        Kool   birch 50cm dry  10.000 stacked              2026-10-01 unsure       B1 10.000

        """,
      stderr: "firewood: B1 has no bag50 factor by this date. Enter: 2026-03-15 factor birch 50cm bag50 FACTOR\n",
    }
  })
}
