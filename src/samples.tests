// The books that tests share. A test adds the entries that it's about to one of these.

// The figures for 50cm birch. No other bag than bag40 has a factor.
pub const birch = """
  2026-01-01 factor birch 50cm stacked 0.70
  2026-01-01 factor birch 50cm loose 0.40
  2026-01-01 factor birch 50cm bag40 0.025
  2026-01-01 drying birch 50cm 6 months

  """

// B1 is 13.5 stacked, and is dry from 30 September. The book has 6 lines.
pub const one_stack = birch + """
  2026-03-02 buy L1 birch 20 solid
  2026-03-31 split L1 10 solid into B1 50cm 6x2x0,5+5x3x0.5 stacked because sawdust

  """

// Each batch is 14 solid, 20 stacked or 35 loose, and 32 solid are still logs. B1 is dry from
// 15 September, and B2 from 1 December. The book has 7 lines.
pub const two_batches = birch + """
  2026-02-02 buy L1 birch 60 solid
  2026-03-15 split L1 14 solid into B1 50cm stacked
  2026-06-01 split L1 14 solid into B2 50cm stacked

  """

// B1 is dry from 30 September, and B2 from 1 November. A1 has only a stacked factor. The book has
// 11 lines.
pub const two_species = birch + """
  2026-03-01 factor alder 30cm stacked 0.72
  2026-03-01 drying alder 30cm 4 months
  2026-03-01 buy L1 birch 20 solid
  2026-03-01 buy L2 alder 3.6 solid
  2026-03-31 split L1 7 solid into B1 50cm stacked
  2026-05-01 split L1 5 solid into B2 50cm 12 loose
  2026-05-01 split L2 all solid into A1 30cm stacked

  """
