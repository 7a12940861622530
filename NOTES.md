# Notes

## What must always hold
1. The paid and the free units that go on the vans never come to more than the stock.
2. A shop pays for exactly the packs that it's supplied and keeps, and has exactly the free goods that
   those earn.
3. No shop gets more paid units than it ordered, or returns more than it was supplied.
4. No delivery takes a shop past its credit limit.
5. Uploading earlier never earns a larger share. A shop that was shorted of a product last time gets
   at least as many packs of it as any shop that wasn't, unless it gets all that it ordered (or that
   the manager fixed for it), its own credit stops it, or the manager fixed the other shop's line.
   Extra packs make no exception.
6. Every pack that's cut has a reason, and the reason is true.
7. What's committed is what the manager looked at. It's committed once, and never changes.
8. A shop's favor for a product changes only when an order of its own with that product is committed,
   or when the missed or damaged packs of the latest such order are recorded, corrected or removed.
9. Someone who has been shut out can't read or change anything, or stop a commit. For a manager that's
   for good, and the depot always has a manager who isn't shut out.
10. However often a return is repeated, corrected or removed, stock and debts have moved by just what
    it says now.
11. While the adjustments all fit at their full quantities, no upload or withdrawal takes a pack from
    another shop's fixed line.

## Other rules
These are the ones that neither SPEC.md nor README.md gives.

### Evenings
- One evening is under way at a time. Its date is only a name: it isn't compared with the clock, and
  "last time" goes by the order of the commits. A committed date can't be used again.
- The prices, offers, limits, extra packs and vans that apply are those at the commit, not the upload.
- Any change to products, routes, shops, orders, adjustments or returns, and opening or closing the
  evening, makes a new revision. If that happens between a plan's pages, the later ones show the new
  plan with the revision `stale`, which can't be committed.
- A login, an upload or a withdrawal that waited for a commit is answered as things then stand. So a
  late upload gets `committed`, where it would have got `closed` just before.
- A van that serves several routes takes them in the order of their codes. Shops at the same stop go by
  their codes too, and a shop that gets nothing isn't on its list.

### The deal
- Credit is spent a pack of each product at a time, and a line stops at the first pack that the shop
  can't pay for. If both its credit and the stock stop a pack in its turn, the reason is credit.
- An offer counts one shop's paid units of one product on one evening. Free goods earn nothing, cost
  nothing and may be loose units. To sell a pack whose free goods are lacking, the manager withdraws
  the offer.
- A shortage is the whole of a line's cut, padded or not, whether for stock, for free goods or by the
  manager. It replaces the one before, so a line that's filled, or stopped by credit, ends the favor
  and earns none.
- Among shorted shops, the one with the longest run of orders of the product that got none of it goes
  first, and then the one that was shorted by more packs.
- Extra packs go in the round's usual order: every line's first, then every line's second, and so on.
- Only if the finished plan would break rule 5 is it dealt again. On the products that broke it, a shop
  that wasn't shorted then skips each extra pack that would take it past a shorted shop that's still
  waiting. If that breaks the rule on another product, through credit or gifts, all are dealt that way.

### Adjustments
- The manager can't go past the order as it stands, even to lower an adjustment. Lowering one to within
  that order is always accepted, and so is removing one.
- If an adjusted line's order shrinks or goes, the packs that it no longer orders go to other lines. If
  stock or credit falls, the line is cut and says so.
- If adjusted lines no longer fit, lowering or removing one may move packs among the others.

### Returns
- Each line names a different product, and returns at least one pack. Free goods can't be named, and
  those that come back go into stock even if the packs were damaged.
- A return may take a shop's debt below zero, and a correction or a removal may take it past the limit.
- Missed and damaged packs add to their line's shortage, even if credit stopped the line, whose cut
  still earns nothing. If they're all that was supplied, the order got none, and continues the shop's
  earlier run. Once a later order has continued that run, it stands even if the return is changed.
- A return counts against the van that carried the delivery, under the products' names of that evening.

### Requests
- A salesperson sees the orders, deliveries and returns, past ones too, of the shops that are on their
  routes now. A cut's explanation quotes the whole depot's totals, but names no shop.
- An upload or a return with any mistake saves nothing, and the reply names the field.
- A price is all that the shop pays, so it includes any tax. A shop may pay ahead, which adds to its
  credit.
- A product's or a shop's name can't be all white space, and is otherwise kept as it's sent.
- A product's pack size can't change. Products, routes and shops are never removed, and their codes
  are case-sensitive.
- The limits are 5,000 products, 1,000 routes, 3,000 shops, 100 lines in an order, 1,000 packs on a
  line, 10,000 adjustments in an evening and 2 MB in an upload.
