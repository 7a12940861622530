# Notes

## Open questions for the owner
- **Should scarce goods be shared equally, or in proportion to the orders?** They're dealt equally,
  a pack at a time, until each order is met. So a small shop is filled before a large one, and
  padding an order wins nothing on the night.
- **Should a padded order earn more favor?** It does, since all of it counts as the shortage. With
  18 packs a night, a shop that keeps ordering 1,000 gets 10 or 11 from the second night on, and one
  that orders 10 gets 7 or 8. The shortage could be capped instead, or favor be only a first turn.
- **What if a pack is in stock, but the free goods that it would earn aren't?** The pack is held
  back, so that nobody pays for twelve without the free one. So a gift that runs out can stop all
  sales of a plentiful product. To sell it anyway, withdraw the offer.
- **What counts as "shorted last time"?** A cut for stock or by the manager, of the same product, in
  the shop's latest committed order. A line that was stopped by credit earns no favor.
- **May the manager go past a credit limit or an order?** No. The manager can raise the limit, or
  reopen the evening and change the order.
- **May a salesperson learn what the other routes ordered in all?** A committed cut's explanation
  quotes the depot's totals, so if only one other shop ordered the product, it gives that order
  away. The totals could be shown to managers alone, which leaves the shop a vaguer reason.
- **Who shuts out a manager who has left?** Nobody can disable a manager or reset their password, so
  they keep full access. That would take a role above manager, or a setting at startup.
- **Can one evening really come to hundreds of millions of packs?** The limits allow it, but its
  commit or adjustment can take over 10 seconds, and is then refused with 503 if any other write is
  waiting, even a login. Nothing is saved, and it can be tried again. A lower limit would avoid that.

## What must always hold
1. The paid and the free units that go on the vans never come to more than the stock.
2. A shop gets exactly the free goods that its supplied quantity earns.
3. No shop gets more paid units than it ordered.
4. No delivery takes a shop past its credit limit.
5. Uploading earlier never earns a larger share. A shop that was shorted of a product last time gets
   at least as many packs of it as any shop that wasn't, unless it gets all that it ordered (or that
   the manager fixed for it), its own credit stops it, or the manager fixed the other shop's line.
6. Every pack that's cut has a reason, and the reason is true.
7. What's committed is what the manager looked at. It's committed once, and never changes.

## Other rules
- One evening is under way at a time. Its date is only a name: it isn't compared with the clock, and
  "last time" goes by the order of the commits. A committed date can't be used again.
- Among shorted shops, the one with the longest run of orders that got none of the product goes
  first, and then the one that was shorted by more packs. Being held back for free goods counts.
- Credit is spent a pack of each product at a time, and a line stops at the first pack that the shop
  can't pay for. If both its credit and the stock stop a pack in its turn, the reason is credit.
- The prices, offers, limits and vans that apply are those at the commit, and not at the upload.
- An offer counts one shop's paid units of one product on one evening. Free goods earn nothing, cost
  nothing and may be loose units. A price is all that the shop pays, so it includes any tax.
- A shop is charged at the commit. It may pay ahead, which adds to its credit.
- An upload with any mistake saves nothing, and the reply names the field.
- An adjusted line is dealt before all others, and the rest is shared again. A new or raised quantity
  is refused unless it can be met in full without taking a pack from another adjusted line. Lowering
  or removing one is always accepted. If stock or credit falls later, the line is cut and says so.
- If adjusted lines no longer fit, lowering or removing one may move packs among the others.
- An adjustment lasts until it's removed or the evening ends, even if the order is uploaded again. It
  never gives more than the new order. Its note explains all of the cut down to its quantity.
- Any change to products, routes, shops, orders or adjustments, and opening or closing the evening,
  makes a new revision, so the manager has to look at the plan again before committing.
- If that happens while the manager is reading a plan's pages, the later ones show the new plan with
  the revision `stale`, which can't be committed. The manager starts again from the first page.
- Only a manager sees a plan before it's committed. A salesperson sees the orders and the deliveries,
  past ones too, of the shops that are on their routes now.
- A van that serves several routes takes them in the order of their codes. A shop that gets nothing
  isn't on its list.
- A product's pack size can't change. Products, routes and shops are never removed, and their codes
  are case-sensitive.
- The limits are 5,000 products, 1,000 routes, 3,000 shops, 100 lines in an order, 1,000 packs on a
  line, 10,000 adjustments in an evening and 2 MB in an upload.
