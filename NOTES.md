# Notes

## Open questions
SPEC.md is silent on these. Each has the answer that the program gives today.

- **Do winter months count as drying months?** Yes. A batch is dry a number of calendar months after
  the day it was split. For wood split in autumn, the owner can give that batch more months.
- **What if a stack measures more than the book has?** The stock stays as it was, since a looser
  stack isn't more wood, and the surplus is listed after the losses. Nor does it take back an earlier
  loss. If a purchase or an earlier measurement was wrong, the owner corrects that line.
- **Does an order that can't be filled hold wood?** Yes. It holds all that it could use, so a later
  order can't get a date from that wood, and the shortfalls add up to what has to be split. The price
  is that one large order leaves the later ones of its kind without a date.
- **Which losses are unexplained?** Any for which the owner gave no reason, also at splitting.

## Rules that must always hold
1. Restacking, bagging, splitting or measuring never gives me more wood than I had.
2. All that I bought is in the yard, was delivered, or has its own line among the losses.
3. An order for dry wood only gets wood that's dry by the day of delivery.
4. The same wood is never promised to two orders.
5. An order's date is the first day on which the wood that earlier orders left can fill it.
6. A batch is converted by its own factors. If one is missing I'm told, and no other is borrowed.
7. A refused entry leaves my book as it was, and an interrupted one is in it whole or not at all.
