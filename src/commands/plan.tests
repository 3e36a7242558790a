// `plan`, through the real main.
import server/scenarios { CommandResult, read_file, run_command }
import ../main { expect_added, with_book }
import ../samples { birch, two_batches }

const hotel_first = two_batches + """
  2026-09-20 order Hotel birch 50cm 100 loose dry for 2027-10-01
  2026-09-21 order Mari birch 50cm 2 loose dry

  """

// It has figures for some wood that has never been split.
const three_kinds = two_batches + """
  2026-01-10 factor birch 30cm loose 0.45
  2026-01-10 drying birch 30cm 4 months
  2026-01-10 factor alder 50cm stacked 0.68
  2026-01-10 drying alder 50cm 5 months

  """

const four_orders = three_kinds + """
  2026-06-02 factor B2 bag40 0.024
  2026-09-18 order Sauna alder 50cm 12 stacked dry for 2027-08-01
  2026-09-19 order Shop birch 50cm 1300 bag40 dry for 2027-09-01
  2026-09-20 order Cafe birch 30cm 50 loose dry for 2027-07-01
  2026-09-21 order Hotel birch 50cm 20 stacked dry for 2027-11-01
  2026-09-22 order Gone birch 50cm 9 loose dry
  2026-09-23 cancel Gone
  2026-09-24 deliver Shop 100 bag40 from B1 stacked
  2026-10-02 buy L2 alder 30 solid

  """

test "the plan keeps dry wood for an order that can't wait for new wood" with scenarios {
  with_book(hotel_first, () => {
    expect run_command("yard plan --on 2026-10-01") == CommandResult {
      stdout: """
        Splitting plan on 2026-10-01

        Order  Wood            To deliver     Wanted      Ready       Split by    From
        Hotel  birch 50cm dry  100.000 loose  2027-10-01  2027-10-01  2027-04-01  B2 35.000, B1 33.000, new wood 32.000
        Mari   birch 50cm dry  2.000 loose                2026-10-01              B1 2.000

        Split by    Wood        Solid m³
        2027-04-01  birch 50cm    12.800

        Species  To split    Logs  To buy  Buy by
        birch      12.800  32.000   0.000

        """,
    }

    expect run_command("yard plan --on 2026-09-01")
      == CommandResult { stdout: "Splitting plan on 2026-09-01\n\nThere are no open orders.\n" }
    expect read_file("yard") == hotel_first
  })
}

test "the plan gives each order its Ready day, and the day to split by" with scenarios {
  orders = """
    2026-09-20 order School birch 50cm 80 loose dry for 2026-11-15
    2026-09-21 order Mari birch 50cm 20 loose dry
    2026-09-22 order Kool birch 50cm 30 loose dry for 2026-10-20
    2026-09-23 order Ants birch 50cm 5 stacked any for 2027-05-10
    2026-09-24 order Liis birch 50cm 10 loose dry for 2027-08-31
    2026-09-25 order Peep birch 50cm 3 solid dry for 2027-08-28
    2026-09-26 order Jaan birch 50cm 4 stacked any for 2026-09-30
    """
  with_book(two_batches + orders, () => {
    expect run_command("yard plan --on 2026-10-01") == CommandResult {
      stdout: """
        Splitting plan on 2026-10-01

        Order   Wood            To deliver     Wanted      Ready            Split by    From
        School  birch 50cm dry  80.000 loose   2026-11-15  2027-04-01 late  2026-10-01  B2 5.000, B1 15.000, new wood 60.000
        Mari    birch 50cm dry  20.000 loose               2026-10-01                   B1 20.000
        Kool    birch 50cm dry  30.000 loose   2026-10-20  2026-12-01 late              B2 30.000
        Ants    birch 50cm any  5.000 stacked  2027-05-10  2027-05-10       2027-05-10  new wood 5.000
        Liis    birch 50cm dry  10.000 loose   2027-08-31  2027-08-31       2027-02-28  new wood 10.000
        Peep    birch 50cm dry  3.000 solid    2027-08-28  2027-08-28       2027-02-28  new wood 3.000
        Jaan    birch 50cm any  4.000 stacked  2026-09-30  2026-10-01 late  2026-10-01  new wood 4.000

        Split by    Wood        Solid m³
        2026-10-01  birch 50cm    26.800
        2027-02-28  birch 50cm     7.000
        2027-05-10  birch 50cm     3.500

        Species  To split    Logs  To buy  Buy by
        birch      37.300  32.000   5.300  2027-02-28

        """,
    }
  })
}

test "there's nothing to split if the batches fill every order" with scenarios {
  orders = """
    2026-09-20 order Mari birch 50cm 40 loose dry for 2026-11-01
    2026-09-21 order Ants birch 50cm 5 stacked any
    2026-09-22 order Liis birch 50cm 10 loose dry for 2027-08-31
    """
  with_book(two_batches + orders, () => {
    expect run_command("yard plan --on 2026-10-01") == CommandResult {
      stdout: """
        Splitting plan on 2026-10-01

        Order  Wood            To deliver     Wanted      Ready            Split by  From
        Mari   birch 50cm dry  40.000 loose   2026-11-01  2026-12-01 late            B2 35.000, B1 5.000
        Ants   birch 50cm any  5.000 stacked              2026-10-01                 B1 5.000
        Liis   birch 50cm dry  10.000 loose   2027-08-31  2027-08-31                 B1 10.000

        There's nothing to split.

        """,
    }
  })
}

test "the plan has a row of work for each day, species and length" with scenarios {
  with_book(four_orders, () => {
    expect run_command("yard plan --on 2026-10-01") == CommandResult {
      stdout: """
        Splitting plan on 2026-10-01

        Order  Wood            To deliver      Wanted      Ready       Split by    From
        Sauna  alder 50cm dry  12.000 stacked  2027-08-01  2027-08-01  2027-03-01  new wood 12.000
        Shop   birch 50cm dry  1200 bag40      2027-09-01  2027-09-01  2027-03-01  B2 583, B1 460, new wood 157
        Cafe   birch 30cm dry  50.000 loose    2027-07-01  2027-07-01  2027-03-01  new wood 50.000
        Hotel  birch 50cm dry  20.000 stacked  2027-11-01  2027-11-01  2027-05-01  B2 0.011, new wood 19.989

        Split by    Wood        Solid m³
        2027-03-01  alder 50cm     8.200
        2027-03-01  birch 50cm     4.000
        2027-03-01  birch 30cm    22.500
        2027-05-01  birch 50cm    14.000

        Species  To split    Logs  To buy  Buy by
        alder       8.200   0.000   8.200  2027-03-01
        birch      40.500  32.000   8.500  2027-05-01

        """,
    }
  })
}

test "logs that just cover the work are enough, and less than a litre short isn't" with scenarios {
  book = """
    2026-09-01 factor ash 50cm loose 0.4001
    2026-09-01 buy L1 ash 1.001 solid
    2026-09-01 buy L2 ash 2 solid
    2026-09-02 split L1 solid into A1 50cm 0.001 loose
    2026-09-02 split L2 solid into A2 50cm 0.001 loose
    2026-09-03 order Mari ash 30cm 3 solid any
    2026-10-02 split L2 solid into A3 50cm 0.001 loose
    """
  with_book(book, () => {
    expect run_command("yard plan --on 2026-10-01").stdout
      .ends_with("ash         3.000  3.000   0.000\n")
    expect run_command("yard plan --on 2026-10-02").stdout
      .ends_with("ash         3.000  2.999   0.001  2026-10-02\n")
  })
}

test "a loss adds to the logs to split, and changes no order's wood" with scenarios {
  with_book(four_orders, () => {
    expect run_command("yard plan --on 2026-10-01 --loss 5") == CommandResult {
      stdout: """
        Splitting plan on 2026-10-01

        Order  Wood            To deliver      Wanted      Ready       Split by    From
        Sauna  alder 50cm dry  12.000 stacked  2027-08-01  2027-08-01  2027-03-01  new wood 12.000
        Shop   birch 50cm dry  1200 bag40      2027-09-01  2027-09-01  2027-03-01  B2 583, B1 460, new wood 157
        Cafe   birch 30cm dry  50.000 loose    2027-07-01  2027-07-01  2027-03-01  new wood 50.000
        Hotel  birch 50cm dry  20.000 stacked  2027-11-01  2027-11-01  2027-05-01  B2 0.011, new wood 19.989

        Split by    Wood        Solid m³
        2027-03-01  alder 50cm     8.600
        2027-03-01  birch 50cm     4.200
        2027-03-01  birch 30cm    23.700
        2027-05-01  birch 50cm    14.800

        Species  To split    Logs  To buy  Buy by
        alder       8.600   0.000   8.600  2027-03-01
        birch      42.700  32.000  10.700  2027-05-01

        """,
    }
  })
}

test "the loss is a whole number from 0 to 99" with scenarios {
  with_book(hotel_first, () => {
    expect run_command("yard plan --on 2026-10-01 --loss 99").stdout.contains("50cm  1280.000\n")
    for loss in ["100", "-1", "2.5", "2,5", "5%", "0x5", "''", ""] {
      result = run_command("yard plan --on 2026-10-01 --loss {loss}")
      expect result.exit_code == 2 and result.stdout == "" and result.stderr.contains("--loss")
    }
  })
}

test "after the plan's work, orders can be far short, but the plan's deliveries hold"
    with scenarios {
  book = birch + """
    2026-01-01 buy L1 birch 200 solid
    2026-01-01 split L1 63 solid into B1 50cm stacked
    2026-01-01 factor B1 stacked 0.63
    2026-07-01 order A birch 50cm 100 stacked dry for 2027-02-01
    2026-07-02 order B birch 50cm 175 loose dry for 2027-02-01

    """
  with_book(book, () => {
    plan = run_command("yard plan --on 2026-08-01").stdout
    expect plan.contains("B1 100.000\n") and plan.contains("2026-08-01  birch 50cm    70.000\n")
    expect_added("2026-08-01 split L1 70 solid into B2 50cm loose", 10)

    expect run_command("yard orders --on 2026-08-01").stdout
      .ends_with("short by 17.500  B1 157.500\n")
    expect run_command("yard plan --on 2026-08-01").stdout
      .contains("2026-08-01  birch 50cm     7.000\n")
    expect_added("2027-02-01 deliver A from B1 stacked", 11)
    expect_added("2027-02-01 deliver B from B2 loose", 12)
  })
}

test "a missing figure leaves every order of its kind out of the plan" with scenarios {
  orders = """
    2026-02-02 buy L2 alder 5 solid
    2026-09-18 order Cafe birch 30cm 10 loose dry for 2027-07-01
    2026-09-19 order Shop birch 30cm 100 bag40 dry
    2026-09-20 order Hotel birch 50cm 75 loose dry for 2027-10-01
    2026-09-21 order Sauna alder 50cm 5 stacked any
    """
  with_book(three_kinds + orders, () => {
    expect run_command("yard plan --on 2026-10-01") == CommandResult {
      exit_code: 3,
      stdout: """
        Splitting plan on 2026-10-01

        Order  Wood            To deliver     Wanted      Ready       Split by    From
        Cafe   birch 30cm dry  10.000 loose   2027-07-01  unknown
        Shop   birch 30cm dry  100 bag40                  unknown
        Hotel  birch 50cm dry  75.000 loose   2027-10-01  2027-10-01  2027-04-01  B2 35.000, B1 35.000, new wood 5.000
        Sauna  alder 50cm any  5.000 stacked              2026-10-01  2026-10-01  new wood 5.000

        Split by    Wood        Solid m³
        2026-10-01  alder 50cm     3.400
        2027-04-01  birch 50cm     2.000

        Species  To split    Logs   To buy  Buy by
        birch     unknown  32.000  unknown
        alder       3.400   5.000    0.000

        """,
      stderr: "firewood: birch 30cm has no bag40 factor by this date. "
        + "Enter: 2026-10-01 factor birch 30cm bag40 FACTOR\n",
    }
  })
}

test "the plan asks once for each missing figure" with scenarios {
  orders = """
    2026-09-20 order Mari ash 50cm 1 loose dry
    2026-09-21 order Kool ash 50cm 2 loose dry
    """
  with_book(orders, () => {
    expect run_command("yard plan --on 2026-10-01").stderr == """
      firewood: ash 50cm has no loose factor by this date. Enter: 2026-10-01 factor ash 50cm loose FACTOR
      firewood: ash 50cm has no drying months by this date. Enter: 2026-10-01 drying ash 50cm N months

      """
  })
}

test "there's no plan for a day on which the book takes no splitting" with scenarios {
  with_book(hotel_first, () => {
    expect run_command("yard plan --on 9899-12-31").exit_code == 0
    expect run_command("yard plan --on 9900-01-01") == CommandResult {
      exit_code: 2,
      stderr: "firewood: there's no plan, since wood has to be split before the year 9900\n",
    }
  })
}
