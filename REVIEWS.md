# Reviews

## 2027-01-07, after `join` was added
**No bug found.** The gaps below are for the owner to decide.

### What I tried
- 12,000 random books against a model of my own: which joins are refused, the stock afterwards, and
  following the plan, with rows split in two and joined, to the last delivery. All agreed.
- By hand: joins at the edge of the dry day, repeated, backdated and with other factors; odd numbers,
  dates, species and reasons; and the gaps that README.md and NOTES.md name.
- The book's file: through a link, cut short, doubled, piped in, with a report appended, with a BOM and
  CR LF, and in other encodings. Of 60 splittings and 30 joins at once, just those that fitted were kept.
- The 27,000-line book. Each report takes under a second, and `orders` under 6 s if no batch has the
  orders' factor.

### For the owner to decide
Worst first. The examples have plenty of birch logs, and 50cm birch is 0.70 stacked, 0.40 loose and dry
in 6 months.

1. **After you've done as the plan says, the reports can ask for more.** B1 is 63 solid of dry wood,
   with `factor B1 stacked 0.63`. Order A is for 100 stacked and then B for 175 loose, both
   `dry for 2027-02-01`. On 2026-08-01 `plan` gives B1 to A, and says to split 70 for B that day. Once
   that's split, `orders` gives the new batch to A and has B "short by 17.500". `plan` asks for 7 more,
   and from the next day marks B late. Yet the first plan's two deliveries are accepted on time.
   README.md says only that `orders` can be "slightly short". With batches' own figures, random books
   also had `orders` up to 59 days later than the plan. Without them it was one bag at most.
2. **Drying months by name can pass joined wet wood off as dry** (in NOTES.md). B1 is split on
   2026-01-01 with `drying B1 12 months`. B2 is split on 06-01 and joined into it. On 07-01,
   `drying B1 6 months` is accepted with no warning, and so is a dry delivery of B2's month-old wood.
3. **A batch's name followed by a length is taken for a new species.** `drying B1 50cm 12 months` and
   `factor B1 50cm stacked 0.6` both say "Added", and leave B1 as it was, so it's delivered as dry
   after 6 months. That's an easy slip, since `split` has `into B1 50cm`.
4. **A backdated entry can make a loss without saying so.** B1 and B2 are 10 stacked each, and both were
   measured so on 05-01. `add 2026-04-01 join B2 into B1` says only "Added", but `losses` now has 7 solid
   m³ UNEXPLAINED in B1, and as much over in B2.
5. **A join can make an order late without saying so.** A dry order for 2026-09-10 is filled from B1.
   After B1 is joined into 0.1 solid that was split on 09-01, it's "2027-03-01 late". That's the direction
   that a refused join advises. The other is refused even for batches split a day apart (the open question
   in NOTES.md).
6. **Measuring again doesn't mend a mistyped measurement** (in NOTES.md). On 10 stacked,
   `measure B1 1 stacked` and then `measure B1 10 stacked` leave 6.3 solid m³ lost until you edit
   the line.
7. **`1,000` is one** (in NOTES.md). `order Pood birch 50cm 1,000 bag40 any` is accepted as one bag.
8. **A date that isn't `unsure` can move when drying months are entered** (in NOTES.md). With an `any`
   order ahead of it, a dry order went from 2026-12-01 to 2026-07-01. The report had exited with 0, and
   hadn't asked for those months.
9. **A book whose lines end in CR alone is read as empty if it begins with a comment.** `losses` shows
   nothing bought, and exits with 0. Hardly any editor writes such files today.
