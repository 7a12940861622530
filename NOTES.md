# Notes

## Open questions for the owner
- **Should scarce goods be shared equally, or in proportion to the orders?** They're dealt equally,
  a pack at a time, until each order is met. So a small shop is filled before a large one, and
  padding an order wins nothing on the night. It does count as a larger shortage the next time.
- **What if a pack is in stock, but the free goods that it would earn aren't?** The pack is held
  back, so that nobody pays for twelve without the free one. To sell it anyway, withdraw the offer.
- **What counts as "shorted last time"?** A cut for lack of stock, of the same product, in the shop's
  latest committed order. A cut for credit, or by the manager, earns no favor.
- **May the manager go past a credit limit or an order?** No. The manager can raise the limit, or
  reopen the evening and change the order.

## What must always hold
1. The paid and the free units that go on the vans never come to more than the stock.
2. A shop gets exactly the free goods that its supplied quantity earns.
3. No shop gets more paid units than it ordered.
4. No delivery takes a shop past its credit limit.
5. Uploading earlier never earns a larger share. Of two shops that order the same and can pay for it,
   one that was shorted last time never gets less than one that wasn't.
6. Every pack that's cut has a reason, and the reason is true.
7. What's committed is what the manager looked at. It's committed once, and never changes.
