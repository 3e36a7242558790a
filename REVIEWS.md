# Reviews

## 2027-01-07, after `join` was added
**No bug found.** The gaps below are for the owner to decide.

### What I tried
- 12,000 random books against a model of my own: which joins are refused, the stock afterwards, and
  following the plan, with rows split in two and joined, to the last delivery. All agreed.
- By hand: joins at the edge of the dry day, repeated, backdated and with other factors; odd numbers,
  dates, species and reasons; and the gaps that README.md and NOTES.md name.
- The book's file: through a link, cut short, doubled, piped in, with a report appended, with a BOM and
  CR LF, and in other encodings. Of 60 splittings and 30 joins at once, just those that fitted were kept.
- The 27,000-line book. Each report takes under a second, and `orders` under 6 s if no batch has the
  orders' factor.

### For the owner to decide
Worst first. The examples have plenty of birch logs, and 50cm birch is 0.70 stacked, 0.40 loose and dry
in 6 months.

1. **After you've done as the plan says, the reports can ask for more.** B1 is 63 solid of dry wood,
   with `factor B1 stacked 0.63`. Order A is for 100 stacked and then B for 175 loose, both
   `dry for 2027-02-01`. On 2026-08-01 `plan` gives B1 to A, and says to split 70 for B that day. Once
   that's split, `orders` gives the new batch to A and has B "short by 17.500". `plan` asks for 7 more,
   and from the next day marks B late. Yet the first plan's two deliveries are accepted on time.
   README.md says only that `orders` can be "slightly short". With batches' own figures, random books
   also had `orders` up to 59 days later than the plan. Without them it was one bag at most.
2. **Drying months by name can pass joined wet wood off as dry** (in NOTES.md). B1 is split on
   2026-01-01 with `drying B1 12 months`. B2 is split on 06-01 and joined into it. On 07-01,
   `drying B1 6 months` is accepted with no warning, and so is a dry delivery of B2's month-old wood.
3. **A batch's name followed by a length is taken for a new species.** `drying B1 50cm 12 months` and
   `factor B1 50cm stacked 0.6` both say "Added", and leave B1 as it was, so it's delivered as dry
   after 6 months. That's an easy slip, since `split` has `into B1 50cm`.
4. **A backdated entry can make a loss without saying so.** B1 and B2 are 10 stacked each, and both were
   measured so on 05-01. `add 2026-04-01 join B2 into B1` says only "Added", but `losses` now has 7 solid
   m³ UNEXPLAINED in B1, and as much over in B2.
5. **A join can make an order late without saying so.** A dry order for 2026-09-10 is filled from B1.
   After B1 is joined into 0.1 solid that was split on 09-01, it's "2027-03-01 late". That's the direction
   that a refused join advises. The other is refused even for batches split a day apart (the open question
   in NOTES.md).
6. **Measuring again doesn't mend a mistyped measurement** (in NOTES.md). On 10 stacked,
   `measure B1 1 stacked` and then `measure B1 10 stacked` leave 6.3 solid m³ lost until you edit
   the line.
7. **`1,000` is one** (in NOTES.md). `order Pood birch 50cm 1,000 bag40 any` is accepted as one bag.
8. **A date that isn't `unsure` can move when drying months are entered** (in NOTES.md). With an `any`
   order ahead of it, a dry order went from 2026-12-01 to 2026-07-01. The report had exited with 0, and
   hadn't asked for those months.
9. **A book whose lines end in CR alone is read as empty if it begins with a comment.** `losses` shows
   nothing bought, and exits with 0. Hardly any editor writes such files today.

## 2027-01-07, a second look, where the first didn't go
**One small bug found**, and six more gaps for the owner to decide. The examples have the same birch as
above.

### What I tried
- 6,000 random books against a model of my own: every row of `orders`, the three tables of `plan`, and
  the lines and balance of `losses`. They had up to three kinds of wood, changing factors and months,
  batches' own figures, month ends and days written out of order, but no missing figure. All agreed.
- The 3,000 of those that could have no `join`, through the program as it was before `join` (rule 16).
  All four reports were the same.
- The release build's command line and surroundings: words that look like options, repeated options,
  odd values of `--loss` and `--on`, 13 forms of TZ, odd file names, a folder or a FIFO as the book, a
  full output, and a write that fails.
- 300 `add`s that were sent SIGKILL around the time of saving. The book had each entry whole or not at
  all, and no file was left beside it.
- Other large books, of up to 55,000 lines: 1,000 lengths, 5,000 changes of a factor, a chain of 5,000
  joined batches, 50,000 losses, and a book written backwards. No command took 2 s.
- Slips of the hand, and pasted text with characters that can't be seen.

### Bugs
1. **A loss whose reason is only a no-break space counts as explained.** B1 is 10 stacked, and `<NBSP>`
   stands for U+00A0.
   - Input: `add '2026-03-01 measure B1 9 stacked because <NBSP># ask Jaan'`, and then `losses`.
   - Right answer: the entry is refused for lack of a reason, as it is with a plain space there, or else
     the loss is UNEXPLAINED. NOTES.md counts a no-break space as white space before a `#`, and says
     that a loss for which the owner gave no reason is unexplained.
   - What it did: `add` exits with 0. `losses` shows 0.700 with a blank Reason, "Explained losses 0.700"
     and "Unexplained losses 0.000". `lose B1 1 stacked because <NBSP># ask Jaan` does the same.

### For the owner to decide
Worst first.

1. **A batch's own factor changes the size of a stack that you've just measured.** Enter
   `split L1 10 solid into B1 50cm 13.5 stacked because sawdust`, and on the same day
   `factor B1 stacked 0.63`, which is refused before the split. The book keeps the solid volume, so B1 is
   now "15.000 stacked", with no warning. `orders` and `plan` promise all 15, and that delivery is
   accepted. If you measure the untouched stack at 13.5 again, 0.945 solid m³ is lost, unexplained.
2. **A mistyped book name starts a new book.** `firewood yrad.txt add order Jaan birch 50cm 5 loose dry`
   says "Added line 1" and exits with 0, and yard.txt never has the order. So does the right name in the
   wrong folder. README.md says that the first entry creates the book, but `add` doesn't say that it did.
3. **Figures for a batch that was joined away are accepted, and do nothing.** After `join B2 into B1`,
   `drying B2 12 months` says "Added". The wood that was B2's is still delivered as dry after 6 months.
4. **A mistyped species is a new species.** `order Ants brich 50cm 1 loose any` is accepted, and `orders`
   says "short by 1.000" and exits with 0, with birch in the yard. `plan` does ask for a factor. Likewise
   `buy birch 1 200 solid`, with no name for the lot, buys 200 of the species "1".
5. **Two orders can have names that look the same.** `Mari` and `Mari<NBSP>` are both accepted, and so
   are `Jüri` with a ü of one character and of two, as pasted text can have. `orders` shows two rows that
   look alike, and holds wood for both.
6. **A hard link to the book falls behind.** After an `add` under one name, the other keeps the old text,
   with no warning.
