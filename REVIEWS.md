# Reviews

## 2027-01-08, after extra packs (77e7ddd)
One bug was found, and it needs one of the very largest evenings. No wrong share, bill or stock was seen.

### Bug: with extra packs, a large evening's plan times out, so it can't be committed
**Input.** Every pack has one unit, and there are no offers.
1. Save products `p0` to `p4899` at Rs 10, and shops `s0` to `s2939` with a limit of Rs 10,000,000.
   `s0` to `s48` have no extra packs, and the rest have 9. Shop n's products are the 100 that begin at
   number (100 × n) mod 4,900.
2. Save `oil` at Rs 10 and `salt` at Rs 1. Save `bala` with ample credit, and `anand` with a limit of
   Rs 33 and 2 extra packs.
3. On evening 1 there's no stock. `s0` to `s48` order 1 pack of each of their products, and Bala 1 oil
   and 1 salt. Commit it.
4. Add 57,000 of each `p` product, 5 oil and 9 salt. On evening 2, every `s` shop orders 1,000 packs of
   each of its products, and Anand and Bala each order 10 oil and 10 salt. Close it.
5. `GET /evenings/2027-03-02/plan?limit=1`.

**Right answer.** The plan and its revision, in seconds. The input is within the limits in NOTES.md, and
README.md gave 8 to 50 seconds for a plan of this size with extra packs held back.

**What it did.** It answered 504 "the request took too long" after 120 seconds, three times out of
three, with no other load on 4 cores. Only the plan gives the revision, so the evening can't be
committed as it stands. With every shop's `extra_packs` set to 0, the same request took 14 seconds.

Without Anand and Bala, and with 3,000 shops and 5,000 products, the plan took 117 and 82 seconds, and
the commit 101. With 100 packs on a line, each took 13 seconds, and with 10 packs about 2.

### For the owner to decide
Each of these follows NOTES.md, and was seen in the built program.
- **One shorted kiosk can take away nearly all of a supermarket's larger share.** This is the open
  question in NOTES.md. There are 30 tea. Anand has 9 extra packs and orders 30, and nine kiosks order 5
  each. If one kiosk was shorted by a single pack last time, Anand gets 4, where the ticket's deal gives
  him 11. If that kiosk orders 3 instead, he gets the 11. The cut says only that no whole pack was left.
- **A salesperson's upload can take packs from a line that the manager fixed.** There are 10 rice. The
  manager fixes A at 10, A's order is withdrawn, and the manager fixes B at 10, which is accepted. A's
  order is then sent again, its old adjustment applies again, and each gets 5. The plan shows the cuts,
  for stock. Should an adjustment end when its line is withdrawn?
- **A shop that's out of credit loses its favor, even on an evening with nothing to give it.** Bala gets
  none of 5, for stock. Next time there's still no stock, and he has no credit, so the cut is for
  credit. Once he has credit again, he shares 6 equally with a shop that was never shorted.
- **Free goods go back into stock even when the whole delivery is damaged.** A pack of 12 soaps with 1
  free comes back as `"all":"damaged"`, and 1 soap goes into stock. If it was spoiled too, the manager
  has to write it off, or it's dealt again.

### What else was tried
- 16,200 random small evenings over HTTP, against a separate model written from NOTES.md and the ticket.
  They had offers, credit limits, adjustments, extra packs, dates out of order, some 11,000 returns,
  corrections and removals, and 108 kills and restarts. Shares, reasons, van loads, stock and debts all
  agreed, allowing for any draw of the lots. Extra packs were held back in 173 of them.
- Odd numbers, amounts, names, dates and cursors, and unknown or repeated fields.
- A stranger, and a salesperson reaching for another's shops, orders and returns, or for the plan.
- A payment repeated with one key, also across a restart. Eight commits, returns or payments at once.
- Shutting out a manager, with a successor who can't be added, and with names in another case.
- A second server on the same data, and each data file cut short, emptied or removed. The server either
  refused to start or had the same shops, products and deliveries.
- slow/most_packs.sh, which passed. The 503 after a minute's uptime that README.md warns of didn't
  appear, even for an 11-second commit that began at 57 seconds.

## 2027-01-08, a second look (003215e)
No new bug was found. The code hasn't changed since the review above, so its bug is still open.

### For the owner to decide
Each of these follows README.md or NOTES.md, and was seen in the built program.
- **Padding an order doubles a shop's share of a product that stays scarce.** There are 4 oil on each of
  30 evenings, and three shops each order 3. In all, they get 42, 40 and 38. If the first orders 5
  instead, it gets 60, and the others 30 each. Should packs that a shop could never have got count
  toward its shortage?
- **Even a refused request can stop one of the largest commits, and a shut-out manager can send one.**
  README.md says that other writes go first after 10 seconds, but these changed nothing. There are
  5,000 products with 57,000 units each, in packs of one. 3,000 shops each order 1,000 packs of 100 of
  them, and every tenth shop has 2 extra packs. While Meera, who was shut out, kept trying her old
  password and getting 403, Nina's commit got 503 three times running, after 22 to 31 seconds each. It
  passed once Meera stopped. A salesperson's late upload, refused with 409 `closed`, stopped a commit
  too. A wrong password didn't. Nothing was lost. The same commit sometimes took only 7 to 9 seconds,
  and then it passed.
- **In a lasting shortage, 2 extra packs give two for one, and not the ticket's three for one.** Repeat
  the ticket's first case, with 12 oil on each evening. Anand and Bala get 9 and 3, then 7 and 5, and
  then 8 and 4 from there on, since both are shorted and get a second pack in a round.
- **An adjustment's note can end up explaining a cut that it wasn't written for.** There are 100 oil.
  Bala orders 5, and the manager fixes that at 5, with the note "Filled in full, as promised." His
  order is then raised to 20. He gets 5, and that note is the explanation for the other 15.

### What else was tried
- A commit of 300,000 lines with 10,000 adjustments, with the server killed at 14 different moments or
  told to stop, the caller hanging up, or no room to write. It was saved whole or not at all. A retry
  with the same key charged once, and the deliveries were those of the plan's pages.
- The data folder reached through a link, and replaced while in use. In that case writes got 503, and
  nothing that had been accepted was lost.
- 20 evenings of nearly the largest size, each shop ordering other products every time, to leave some
  6 million shortages. Then a restart, adjustments after a write-off, eight plans at once and a commit.
  Each took under 10 seconds, and the server under 700 MB.
- 1,125 random evenings on data from the three earlier versions, with 13,500 requests for adjustments
  and as many for returns. None failed with a server error. A new or raised adjustment was met in full
  and took nothing from another, and a refusal left the plan or the books as they were.
- One more product, route, shop and adjustment than the limits allow. Each got 409.
- 5,000 draws of the lot among five shops, which won from 956 to 1,021 each.
- README.md's three examples of requests, as they're written.
- A route given to another salesperson and van, and a new price and offer, between a commit and its
  return. An upload repeated with its key after a newer one, and that key used by another salesperson.
  Old tokens after a new password, and the salespeople's routes used on a manager's account.
- The 503 after a minute's uptime didn't appear, even for a 28-second commit that began at 58 seconds.
