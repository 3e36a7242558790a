# Notes

There are no open questions about the spec.

## Rules that must always hold
1. Restacking, bagging, splitting, measuring or joining never gives me more wood than I had. Joining
   loses none either, and changes no third batch.
2. All that I bought is in the yard, was delivered, or has its own line among the losses. A loss is
   explained only if its reason has more than white space.
3. An order for dry wood only gets wood that's dry by the day of delivery.
4. Joined wood never counts as dry too soon. Wet wood isn't joined into a batch that's dry sooner, and
   isn't made dry sooner by months that are counted from before it was split.
5. The same wood is never promised to two orders, and the plan counts no wood and no log twice.
6. An order's date in `orders` is the first day on which the wood that earlier orders left can fill it.
7. A date or a shortfall that isn't marked `unsure` stays as it is when I enter a factor that was
   missing.
8. If I split each row of the plan's work by its day, and lose no more than I said, every order with a
   Ready day can be delivered in full on that day, once restacked, from the wood that the plan gives it.
   That's for a row that's split as one batch, or whose batches are joined into one.
9. A batch is converted by its own factors. If a figure is missing I'm told, and no other is borrowed,
   for a batch or for the plan's new wood.
10. The sides of a pile are never taken as solid volume.
11. An entry that isn't backdated changes no earlier loss, and no figure that a batch already has,
    unless it's a figure for that batch by name.
12. `add` acts on all that I typed before a `#` that stands alone, or refuses the entry.
13. A report or a refused entry leaves my book as it was, and an interrupted entry is in it whole or
    not at all.
14. `add` tells me whenever it starts a book, or a batch's own factor resizes the wood that it keeps
    that day.

## Other rules
These are the ones that neither SPEC.md nor README.md gives.

### The book and the command line
- Entries count in date order, and those of one day as they were written. But a factor or drying time
  that a species and length lacked counts from the start of its day.
- A report leaves out entries dated after its day, and says so if that day wasn't given by `--on`. A
  mistake in one of those doesn't stop it, unless the line can't be read.
- Only a command that names no day needs the time zone, so a bad TZ stops no other.
- A `--` is a word of the entry that's given to `add`, unless it comes first. Before it, a word such as
  `-x` or `--help` is an option, and nothing is added.
- Any Unicode white space, such as a no-break space, lets a `#` stand alone in `add`. In a reason, a
  zero-width space, joiner or byte-order mark counts as white space too.
- Names of logs, batches and orders are single words, are case-sensitive and are never reused. A
  species is a single word in any case. So only `B1`, and not `b1`, is spelled as the batch B1's name.
- A comma is always a decimal comma, so `1,000` is one.
- So that the arithmetic is exact, an amount has up to 3 decimals and is at most a billion, a factor
  has up to 4, a bag holds up to 100,000 litres, drying takes up to 1,200 months, and wood is split
  before the year 9900. The sides of stacks are multiplied and then rounded down to a litre.

### Factors and drying months
- A factor can't put more solid wood in a measure than there's room for, such as 1.43 in a stacked m³.
- A batch's own bag factor can't change while it has such bags filled. The figure that it has can be
  entered again.
- `drying B1 50cm 12 months` is refused even if it's dated before the day that B1 is split. So if that
  line is in the book first, `split … into B1` is refused until it's mended. A purchase of the species
  B1 on any day, even a later one, allows the figure.
- A missing figure is asked for with the day on which its batch was split, or in `plan` with the
  report's day.
- Wood can be kept stacked or loose before its batch has that factor, if no amount is given for it.
  "Kept as" then shows the measure alone, and `stock` asks for the factor.
- Winter months count as drying months. For wood split in autumn, I can give that batch more months.

### Stock and deliveries
- If a stack measures more than the book has, the surplus is listed after the losses. It's never added
  to the stock, and takes back no earlier loss.
- Logs count neither as stock in other measures nor towards an order's date.
- Bags are whole, and each is filled from one batch. Wood that fills no bag stays where it was.
- Amounts are shown rounded down, so a batch is listed with 0.000 until its last fraction of a litre
  is measured away or written off.
- A delivery may take wood that `orders` held for another order, since the book records what happened.
  It can't be in another measure than its order.

### Joined wood
- If B2 isn't dry yet and neither batch has drying months, `join B2 into B1` is accepted if B2 was split
  no later than B1, since they'd get the same months.
- Wood that came through several joins has the dry day that it had just before its first join, or if it
  had no months then, just before the first at which it had some. So B2's wood, joined into B1 and then
  into B0, is held to B2's day, even if B1's was sooner or later.
- Joined wood counts as being in its batch until that batch is empty or is joined into another, since
  the book can't tell which wood was delivered or lost. After that it's no reason to refuse months.

### `orders` and `plan`
- Each order takes the wettest wood that will do, and of wood that's already dry, the oldest. It may
  count on any of a batch's wood, however that's kept today.
- An order is marked late if its earliest date, or its Ready day, is after the day that it's wanted.
- In `orders`, one that can't be filled holds all the wood that it could use, so a later order can't get
  a date from that wood, and the shortfalls add up to what has to be split.
- Missing drying months may move a date in `orders` that isn't marked `unsure`. An order for `any` wood
  may take all of a batch that has none, and take another batch once they're entered.
- `plan` shows a species' logs rounded down to a litre, and so what to buy is rounded up to one.
- No "Split by" is after 9899-12-31, the last day on which the book takes a splitting. On a later day,
  `plan` exits with 2 if there's an open order.
