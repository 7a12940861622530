# Notes

## What must always hold
1. The paid and the free units that go on the vans never come to more than the stock.
2. A shop gets exactly the free goods that its supplied quantity earns.
3. No shop gets more paid units than it ordered.
4. No delivery takes a shop past its credit limit.
5. Uploading earlier never earns a larger share. A shop that was shorted of a product last time gets
   at least as many packs of it as any shop that wasn't, unless it gets all that it ordered (or that
   the manager fixed for it), its own credit stops it, or the manager fixed the other shop's line.
   Extra packs make no exception.
6. Every pack that's cut has a reason, and the reason is true.
7. What's committed is what the manager looked at. It's committed once, and never changes.
8. A shop's favor for a product changes only when an order of its own with that product is committed,
   or when the missed or damaged packs of the latest such order are recorded, corrected or removed.
9. A manager who has been shut out can never read or change anything again, and the depot always has
   a manager who isn't shut out.
10. For any delivery, a shop pays for exactly the packs that it kept, keeps exactly the free goods that
    those earn, and never returns more than it was supplied.
11. However often a return is repeated, corrected or removed, stock and debts have moved by just what
    it says now.
12. While the adjustments all fit at their full quantities, no upload or withdrawal takes a pack from
    another shop's fixed line.
13. Someone who has been shut out can't stop a commit.

## Other rules
- One evening is under way at a time. Its date is only a name: it isn't compared with the clock, and
  "last time" goes by the order of the commits. A committed date can't be used again.
- Scarce goods are dealt equally, apart from favor and extra packs, and not in proportion to the orders.
- A shop has 0 to 9 extra packs. They end each round, after the shorted shops' second packs, and go in
  the round's usual order: every line's first, then every line's second, and so on. Each needs stock
  and credit, and earns free goods, like any other pack. An adjusted line gets none.
- Only if the finished plan would break rule 5 is it dealt again. On the products that broke it, a shop
  that wasn't shorted then skips each extra pack that would take it past a shorted shop that's still
  waiting. If that breaks the rule on another product, through credit or gifts, all are dealt that way.
- A pack whose free goods are lacking is held back. To sell it anyway, the manager withdraws the offer.
- "Last time" is the shop's latest committed order that had that product, however long ago. A line
  that's withdrawn or replaced before the commit counts for nothing.
- The shortage is the whole of that line's cut, padded or not, whether for stock, for free goods or
  by the manager. It replaces the one before, so a line that's filled, or stopped by credit, ends the
  favor and earns none.
- Among shorted shops, the one with the longest run of orders of the product that got none of it goes
  first, and then the one that was shorted by more packs. An order without the product changes neither.
- Credit is spent a pack of each product at a time, and a line stops at the first pack that the shop
  can't pay for. If both its credit and the stock stop a pack in its turn, the reason is credit.
- The prices, offers, limits, extra packs and vans that apply are those at the commit, not the upload.
- An offer counts one shop's paid units of one product on one evening. Free goods earn nothing, cost
  nothing and may be loose units. A price is all that the shop pays, so it includes any tax.
- A shop is charged at the commit. It may pay ahead, which adds to its credit.
- An upload with any mistake saves nothing, and the reply names the field.
- The manager can't go past a credit limit, or past the order as it stands, even to lower an
  adjustment. So one whose line has gone can only be removed.
- An adjusted line is dealt before all others, and the rest is shared again. A new or raised quantity
  is refused unless it can be met in full without taking a pack from another adjusted line, both as
  the orders stand and with every adjustment at its full quantity, even if its line has shrunk or gone.
  Packs that are no longer ordered still go to unadjusted lines.
- Removing an adjustment is always accepted, and so is lowering it to within the order as it stands.
  If stock or credit falls later, the line is cut and says so.
- If adjusted lines no longer fit, lowering or removing one may move packs among the others.
- An adjustment lasts until it's removed or the evening ends, even if the order is uploaded again. It
  never gives more than the new order.
- An adjustment's note explains only the packs within the order as it stood when it was last sent. Any
  that are ordered beyond that are a second cut by the manager, which says that the order was raised.
  A note that an earlier version saved explains all of the cut down to its quantity.
- Any change to products, routes, shops, orders, adjustments or returns, and opening or closing the
  evening, makes a new revision, so the manager has to look at the plan again before committing.
- If that happens while the manager is reading a plan's pages, the later ones show the new plan with
  the revision `stale`, which can't be committed. The manager starts again from the first page.
- Only a manager sees a plan before it's committed. A salesperson sees the orders, deliveries and
  returns, past ones too, of the shops that are on their routes now.
- Explanations quote the whole depot's totals, which are the reason for the cut. They name no shop.
- A return is settled at the prices and offers of its evening's commit. Every returned pack is taken
  off the shop's debt, even to below zero. Refused and missed packs go back into stock, and damaged
  ones don't. Free goods that the kept packs don't earn go back into stock, whatever the reason.
- A return with any mistake saves nothing, and the reply names the field. Each line names a different
  product, and returns from one pack up to all that were supplied. Free goods can't be named.
- A correction moves stock and debt only by its difference from the return that it replaces. It, a
  first return or a removal is refused if that would take a stock or a balance out of its range, but
  may leave a shop owing more than its limit. Sending the same return again changes nothing.
- Missed and damaged packs add to their line's shortage, even if credit stopped the line, whose cut
  still earns nothing. If they're all that was supplied, the order got none, and continues the shop's
  earlier run. Refused packs change no favor.
- Once the shop's next order of the product is committed, a return changes no favor for it. If that
  order continued a run, the run stands even if the return is then corrected or removed.
- On an evening that was committed before returns could be recorded, such a run begins again at one.
  A return doesn't bring back a shortage that an earlier version forgot, and adds only its own packs.
- A return counts against the van that carried the delivery, under the products' names of that evening.
- Managers are added, and then shut out, only as the server starts. No request shuts out or restores
  one. Shutting one out leaves the evening under way, its adjustments and the history as they are.
- A login, an upload or a withdrawal that arrives during a commit waits for it, and is answered as
  things then stand. So a late upload gets `committed`, where it would have got `closed` just before.
- If `SHUT_OUT_MANAGER` isn't a manager's name, or no manager would be left, the server says which,
  shuts nobody out and exits with a failure. A manager whom that start added stays.
- A van that serves several routes takes them in the order of their codes. A shop that gets nothing
  isn't on its list.
- A product's or a shop's name can't be all white space, and is otherwise kept as it's sent. A blank
  one that an earlier version saved still works, but an edit has to replace it.
- A product's pack size can't change. Products, routes and shops are never removed, and their codes
  are case-sensitive.
- The limits are 5,000 products, 1,000 routes, 3,000 shops, 100 lines in an order, 1,000 packs on a
  line, 10,000 adjustments in an evening and 2 MB in an upload. README.md warns of the very largest
  evenings that those allow.
