# Notes

## Open questions
Each has the answer that the program gives today.

- **Which dry day has wood that came through several joins?** The one that it had just before its first
  join, or if it had no months then, just before the first at which it had some. So B2's wood, joined
  into B1 and then into B0, is held to B2's day, even if B1's was sooner or later.
- **Is `drying B1 50cm 12 months` refused if it's dated before the day that B1 is split?** Yes, since it
  would do nothing for B1 then either. So if that line is in the book first, `split … into B1` is
  refused until it's mended. A purchase of that species on any day, even a later one, allows the figure.

## Rules that must always hold
1. Restacking, bagging, splitting or measuring never gives me more wood than I had.
2. All that I bought is in the yard, was delivered, or has its own line among the losses.
3. An order for dry wood only gets wood that's dry by the day of delivery.
4. The same wood is never promised to two orders.
5. An order's date in `orders` is the first day on which the wood that earlier orders left can fill it.
6. A batch is converted by its own factors. If one is missing I'm told, and no other is borrowed.
7. A refused entry leaves my book as it was, and an interrupted one is in it whole or not at all.
8. An entry that isn't backdated changes no earlier loss, and no figure that a batch already has,
   unless it's a figure for that batch by name.
9. A date or a shortfall that isn't marked `unsure` stays as it is when I enter a factor that was
   missing.
10. The sides of a pile are never taken as solid volume.
11. `add` acts on all that I typed before a `#` that stands alone, or refuses the entry and leaves my
    book as it was.
12. If I split each row of the plan's work by its day, and lose no more than I said, every order with a
    Ready day can be delivered in full on that day, once restacked, from the wood that the plan gives it.
    That's for a row that's split as one batch, or whose batches are joined into one: `plan` adds no
    margin, and a row counts as one batch.
13. The plan counts no wood and no log twice, and borrows no figure.
14. `plan` never changes my book.
15. Joining neither makes nor loses any solid volume, and changes no third batch.
16. A book with no `join` gets the same reports as it did before there was such an entry, unless it
    has a batch's name as a figure's species, or a reason that's only white space. Those are mistakes.
17. Joined wood never counts as dry sooner because of months that are counted from before it was split.
18. Wet wood is never joined into a batch that's dry sooner. That join is refused.
19. `add` tells me whenever it starts a book, or a batch's own factor resizes the wood that it keeps
    that day.
20. A loss is explained only if its reason has more than white space.

## Other rules
- Entries count in date order, and those of one day as they were written. But a factor or drying time
  that a species and length lacked counts from the start of its day.
- A missing figure is asked for with the day on which its batch was split, or in `plan` with the
  report's day.
- Any Unicode white space, such as a no-break space, lets a `#` stand alone in `add`.
- A `--` is a word of the entry that's given to `add`, unless it comes first. Before it, a word such as
  `-x` or `--help` is an option, and nothing is added.
- A comma is always a decimal comma, so `1,000` is one.
- Only a command that names no day needs the time zone, so a bad TZ stops no other.
- A report leaves out entries dated after its day, and says so if that day wasn't given by `--on`.
- Winter months count as drying months. A batch is dry a number of calendar months after the day it
  was split. For wood split in autumn, the owner can give that batch more months.
- If a stack measures more than the book has, the surplus is listed after the losses. It's never added
  to the stock, and takes back no earlier loss.
- In a reason, a zero-width space, joiner or byte-order mark counts as white space too.
- A loss for which the owner gave no reason is unexplained, also at splitting.
- Logs count neither as stock in other measures nor towards an order's date.
- Each splitting makes a new batch, and a batch's wood moves to another only by `join`.
- If B2 isn't dry yet and either batch has no drying months, `join B2 into B1` is refused and asks for
  them. But it's accepted if neither has any and B2 was split no later, since they'd get the same months.
- Drying months that are entered for a batch by name count for all of its wood, joined wood too, from
  that batch's own day of splitting.
- Joined wood counts as being in its batch until that batch is empty or is joined into another, since
  the book can't tell which wood was delivered or lost. After that it's no reason to refuse months.
- Names of logs, batches and orders are single words, are case-sensitive and are never reused. A
  species is a single word in any case. So only `B1`, and not `b1`, is spelled as the batch B1's name.
- Bags are whole, and each is filled from one batch. Wood that fills no bag stays where it was.
- Amounts are shown rounded down, so a batch is listed with 0.000 until its last fraction of a litre
  is measured away or written off.
- A batch's own bag factor can't change while it has such bags filled. The figure that it has can be
  entered again.
- A factor can't put more solid wood in a measure than there's room for, such as 1.43 in a stacked m³.
- `orders` serves them as they were placed. There and in `plan`, each takes the wettest wood that will
  do, and of wood that's already dry, the oldest. It may count on any of a batch's wood, however that's
  kept today.
- In `orders`, one that can't be filled holds all the wood that it could use, so a later order can't get
  a date from that wood, and the shortfalls add up to what has to be split.
- An order is marked late if its earliest date, or its Ready day, is after the day that it's wanted.
- In `orders`, a batch that lacks a figure isn't counted for an order that needs it. If the other
  batches can't fill the order, its date is "unknown".
- Missing drying months may move a date in `orders` that isn't marked `unsure`. An order for `any` wood
  may take all of a batch that has none, and take another batch once they're entered.
- `plan` shows a species' logs rounded down to a litre, and so what to buy is rounded up to one.
- No "Split by" is after 9899-12-31, the last day on which the book takes a splitting. On a later day,
  `plan` exits with 2 if there's an open order.
- A stock total that would need a missing factor isn't printed. A batch with no drying months isn't dry.
- Wood can be kept stacked or loose before its batch has that factor, if no amount is given for it.
  "Kept as" then shows the measure alone, and `stock` asks for the factor.
- A delivery may take wood that the forecast held for another order, since the book records what
  happened. It can't be more than the order has left, or in another measure.
- So that the arithmetic is exact, an amount has up to 3 decimals and is at most a billion, a factor
  has up to 4, a bag holds up to 100,000 litres, drying takes up to 1,200 months, and wood is split
  before the year 9900. The sides of stacks are multiplied and then rounded down to a litre.
