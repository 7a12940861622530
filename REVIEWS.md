# Reviews

## 2027-01-08, after extra packs (77e7ddd)
One bug was found, and it needs one of the very largest evenings. No wrong share, bill or stock was seen.

### Bug: with extra packs, a large evening's plan times out, so it can't be committed
**Input.** Every pack has one unit, and there are no offers.
1. Save products `p0` to `p4899` at Rs 10, and shops `s0` to `s2939` with a limit of Rs 10,000,000.
   `s0` to `s48` have no extra packs, and the rest have 9. Shop n's products are the 100 that begin at
   number (100 × n) mod 4,900.
2. Save `oil` at Rs 10 and `salt` at Rs 1. Save `bala` with ample credit, and `anand` with a limit of
   Rs 33 and 2 extra packs.
3. On evening 1 there's no stock. `s0` to `s48` order 1 pack of each of their products, and Bala 1 oil
   and 1 salt. Commit it.
4. Add 57,000 of each `p` product, 5 oil and 9 salt. On evening 2, every `s` shop orders 1,000 packs of
   each of its products, and Anand and Bala each order 10 oil and 10 salt. Close it.
5. `GET /evenings/2027-03-02/plan?limit=1`.

**Right answer.** The plan and its revision, in seconds. The input is within the limits in NOTES.md, and
README.md gave 8 to 50 seconds for a plan of this size with extra packs held back.

**What it did.** It answered 504 "the request took too long" after 120 seconds, three times out of
three, with no other load on 4 cores. Only the plan gives the revision, so the evening can't be
committed as it stands. With every shop's `extra_packs` set to 0, the same request took 14 seconds.

Without Anand and Bala, and with 3,000 shops and 5,000 products, the plan took 117 and 82 seconds, and
the commit 101. With 100 packs on a line, each took 13 seconds, and with 10 packs about 2.

### For the owner to decide
Each of these follows NOTES.md, and was seen in the built program.
- **One shorted kiosk can take away nearly all of a supermarket's larger share.** This is the open
  question in NOTES.md. There are 30 tea. Anand has 9 extra packs and orders 30, and nine kiosks order 5
  each. If one kiosk was shorted by a single pack last time, Anand gets 4, where the ticket's deal gives
  him 11. If that kiosk orders 3 instead, he gets the 11. The cut says only that no whole pack was left.
- **A salesperson's upload can take packs from a line that the manager fixed.** There are 10 rice. The
  manager fixes A at 10, A's order is withdrawn, and the manager fixes B at 10, which is accepted. A's
  order is then sent again, its old adjustment applies again, and each gets 5. The plan shows the cuts,
  for stock. Should an adjustment end when its line is withdrawn?
- **A shop that's out of credit loses its favor, even on an evening with nothing to give it.** Bala gets
  none of 5, for stock. Next time there's still no stock, and he has no credit, so the cut is for
  credit. Once he has credit again, he shares 6 equally with a shop that was never shorted.
- **Free goods go back into stock even when the whole delivery is damaged.** A pack of 12 soaps with 1
  free comes back as `"all":"damaged"`, and 1 soap goes into stock. If it was spoiled too, the manager
  has to write it off, or it's dealt again.

### What else was tried
- 16,200 random small evenings over HTTP, against a separate model written from NOTES.md and the ticket.
  They had offers, credit limits, adjustments, extra packs, dates out of order, some 11,000 returns,
  corrections and removals, and 108 kills and restarts. Shares, reasons, van loads, stock and debts all
  agreed, allowing for any draw of the lots. Extra packs were held back in 173 of them.
- Odd numbers, amounts, names, dates and cursors, and unknown or repeated fields.
- A stranger, and a salesperson reaching for another's shops, orders and returns, or for the plan.
- A payment repeated with one key, also across a restart. Eight commits, returns or payments at once.
- Shutting out a manager, with a successor who can't be added, and with names in another case.
- A second server on the same data, and each data file cut short, emptied or removed. The server either
  refused to start or had the same shops, products and deliveries.
- slow/most_packs.sh, which passed. The 503 after a minute's uptime that README.md warns of didn't
  appear, even for an 11-second commit that began at 57 seconds.
