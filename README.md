# Evening Order Rationing

This is an HTTP service for one distributor's depot. Each evening, salespeople upload the orders that
they took from small shops, and together those often come to more than the stock. The service shares
the stock among the shops, within their credit and with the free goods that they earn. The manager
adjusts and commits that plan, and gets a loading list for each van and an explanation for each cut.
What comes back on the vans is recorded too.

## Running an evening

Build the server and start it:

    stet build
    MANAGER_NAME=meera MANAGER_PASSWORD='a long password' tmp/main

That adds the first manager, listens on 127.0.0.1:8080 and keeps its data in data/. The settings
`HOST`, `PORT` and `DATA` change those. Run the rest in another shell, which needs curl and Python.

First the manager logs in, and sets up a route, two shops and a product. Money is in rupees, orders
are in packs, and stock and offers are in units.

```sh
field() { python3 -c "import json, sys; print(json.load(sys.stdin)['$1'])"; }
call() { curl -sS -X "$1" "127.0.0.1:8080$2" -H "Authorization: Bearer $token" ${3:+--json} ${3:+"$3"}; echo; }
token=$(curl -sS 127.0.0.1:8080/login --json '{"name":"meera","password":"a long password"}' | field token)

ravi=$(call POST /salespeople '{"name":"ravi","password":"another password"}' | field id)
call PUT /routes/north '{"salesperson":"'$ravi'","van":"van-1"}'
call PUT /shops/anand '{"name":"Anand Stores","route":"north","stop":1,"credit_limit":5000}'
call PUT /shops/bala '{"name":"Bala Kirana","route":"north","stop":2,"credit_limit":300}'
call PUT /products/soap '{"name":"Soap","pack_size":12,"pack_price":120,"offer":{"buy":12,"free":1,"gift":"soap"}}'
call POST /products/soap/stock '{"units":100}'
```

She then opens the evening, closes it once the orders are in, and looks at the plan. Ravi would
usually upload the orders with his own token, but a manager may too.

```sh
evening=/evenings/2027-03-01
call POST $evening/open
call POST $evening/orders '{"orders":[{"shop":"anand","lines":[{"product":"soap","packs":9}]},
                                      {"shop":"bala","lines":[{"product":"soap","packs":9}]}]}'
call POST $evening/close
call GET $evening/plan  # The stock stops Anand at 5 packs, and Bala's credit stops him at 2.
```

She fixes Anand's line at 4 packs, and commits. A commit names the `revision` of the plan that she
looked at, and is refused if anything has changed since.

```sh
call PUT $evening/adjustments/anand/soap '{"packs":4,"note":"Soap is short, and some is kept for the counter."}'
call POST $evening/commit '{"revision":"'$(call GET $evening/plan | field revision)'"}'
call GET $evening/vans/van-1  # The van takes 6 packs and 6 free soaps.
call GET $evening/deliveries
```

When the van is back, she records what it brought.

```sh
# Anand keeps 2 of his 4 packs. He's credited Rs 240, and 2 free soaps come back.
call PUT $evening/returns/anand '{"note":"One pack was wet.","lines":[{"product":"soap","refused":1,"damaged":1}]}'
call PUT $evening/returns/bala '{"note":"The van broke down.","all":"missed"}'
call GET $evening/vans/van-1/returns  # 40 soaps go into stock, and 12 are damaged.
call DELETE $evening/returns/bala     # It was delivered after all.
```

## How it works

These are the main rules, and NOTES.md has the finer ones.

**Stock is dealt like cards.** In each round, every order line that isn't yet filled gets one pack
with the free goods that it earns, if the stock and the shop's credit allow. So scarce goods are
shared equally, and not in proportion to the orders. A shop that was shorted the last time that it
ordered the product, however long ago, has *favor*: it goes first, and gets two packs a round until it
has made that up. Lots settle ties.

**A big shop can have extra packs.** Set `extra_packs` on the shop, from 0 to 9. It's 0 whenever it's
left out, even on an edit. At the end of each round, each of the shop's lines gets that many more
packs, on the same terms as any other. So if there are 12 packs of oil, Anand has 2 extra packs, and he
and Bala each order 10, Anand gets 9 and Bala gets 3. But extra packs are held back if they would leave
a shop that was shorted behind one that wasn't. Had only Bala been shorted, by one pack, they'd get
6 each.

**The manager can fix a line's quantity.** Such an *adjustment* is dealt before all other lines, and
gets no extra packs. It lasts until it's removed or the evening ends, whatever is uploaded or withdrawn.
So a new or raised one has to be met without taking a pack from another, both as the orders stand and
with every adjustment at its full quantity. Otherwise it gets 409 `does_not_fit`, and the manager can
lower or remove another to make room. Its note explains only the packs that had been ordered when it
was sent. Any more are a cut of their own, which says that the order was raised, until the adjustment
is sent again.

**Goods can come back** from any committed evening. Packs are `refused` if the shop was shut or
wouldn't take them, `missed` if the van didn't deliver them, or `damaged`. The shop pays for the packs
that it kept, and keeps the free goods that those earn, at that evening's prices and offers. The rest
goes back into stock, except for damaged packs. Missed and damaged packs count as a shortage, unless a
later order of the shop's with that product has been committed. Another `PUT` replaces the whole
return, so it's safe to send one twice. If recording, correcting or removing one would take a stock or
a balance out of its range, as when the goods have been sold again, it gets 409 `out_of_range` and
changes nothing.

## Changing the managers

No request changes who the managers are. To add one, start the server with their name and password. To
shut one out, start it with their name in `SHUT_OUT_MANAGER`. This puts Nina in Meera's place:

    MANAGER_NAME=nina MANAGER_PASSWORD='her own password' SHUT_OUT_MANAGER=meera tmp/main

Before any request is served, Nina is added and then Meera is shut out. Her tokens get 401, and her
login gets 403 `shut_out`. **It's for good:** no request and no later start lets her back, even with
her name in `MANAGER_NAME`. It's harmless to leave the setting in place. If the name isn't a
manager's, or no manager would be left, the server says which, shuts nobody out and exits with 2. A
manager whom that start added stays.

Then **reset any salesperson's password that the manager knew,** or they could still log in as that
salesperson. A manager who forgets their password is replaced in the same way, under a new name.

## Routes

Every list but the managers' and the salespeople's comes in pages. It takes a `limit` from 1 to 500,
and `from`, which is the `next` of the page before. To retry a write safely, such as a payment, send an
`idempotency-key` header.

| For anyone with an account | What it does |
|-|-|
| `POST /login`, `POST /logout` | Gives a bearer `token` for a `name` and a `password`, or ends it. |
| `PUT /me/password` | Changes the caller's `old_password` to `password`. |
| `GET /products`, `GET /evenings` | Lists the products, or the current and committed evenings. |
| `GET /routes`, `GET /shops` | Lists them. Here and below, a salesperson reaches only their own routes and shops. |
| `GET`, `POST /evenings/:date/orders` | Lists or uploads orders. Each replaces the shop's earlier one. |
| `DELETE /evenings/:date/orders/:shop` | Withdraws an order. |
| `GET /evenings/:date/deliveries` | Shows what each shop gets and why it was cut, once the evening is committed. |
| `GET /evenings/:date/returns` | Shows what came back from each shop, and its `credit`. |

| For a manager | What it does |
|-|-|
| `GET /managers` | Lists each one's `id` and `name`, and whether they're `disabled`. |
| `GET`, `POST /salespeople` | Lists them, or adds one with a `name` and a `password`. |
| `POST /salespeople/:id/disable` | Shuts a salesperson out. |
| `PUT /salespeople/:id/password` | Sets their `password`, and lets them back in. |
| `PUT /products/:code`, `/routes/:code`, `/shops/:code` | Adds or edits one. A product that's sent without an `offer` has none. |
| `POST /products/:code/stock` | Adds `units`, which may be negative. |
| `POST /shops/:code/payments`, `/charges` | Lowers or raises what the shop owes by `amount`. |
| `POST /evenings/:date/open`, `/close` | Starts or stops taking orders. A closed evening can be reopened. |
| `DELETE /evenings/:date` | Cancels an evening that has no orders. |
| `GET /evenings/:date/plan` | Shows the plan as things stand, and its `revision`. |
| `GET /evenings/:date/adjustments` | Lists the quantities that the manager has fixed. |
| `PUT`, `DELETE /evenings/:date/adjustments/:shop/:product` | Fixes a line's `packs`, with a `note` for the shop, or frees it. |
| `POST /evenings/:date/commit` | Takes the stock and charges the shops, if `revision` is still current. |
| `GET /evenings/:date` | Shows a committed evening's vans, and each product's totals. |
| `GET /evenings/:date/vans/:van` | Shows the van's load, and its drops in order. |
| `PUT`, `DELETE /evenings/:date/returns/:shop` | Records a return, with a `note` and either `lines` or `all`, or removes it. |
| `GET /evenings/:date/vans/:van/returns` | Shows the units to count off the van, with free goods, and their `credit`. |

## Data from an earlier version

Data from every earlier version opens as it is. **Back up data/ first,** since an earlier version may
refuse it once this one has saved to it. What an earlier version didn't record is treated like this:
- A shop keeps the favor that it had, but a shortage that had already been forgotten doesn't come back,
  even with a return.
- A shop that was saved without extra packs has 0.
- An evening from before returns can have them. If nothing on one of its lines arrived, the shop's run
  of orders that got none begins again at one.
- If an adjustment didn't record its order, its note explains all of the cut down to its quantity.
- A product or a shop with a blank name still works, but an edit has to give it a name.

## Times and warnings

The largest evening that the limits allow has 3,000 shops with 100 lines each, and the server then
uses up to 1 GB. These times depend on the machine.

| The largest evening | A plan or a commit takes | Script |
|-|-|-|
| With 10 packs on each line | A second or two, or about 4 for a commit of other products than last time | test/largest.py |
| With 1,000 packs on each line | 5 to 25 seconds | slow/most_packs.sh |
| The same, with 9 extra packs for nearly every shop | 17 to 20 seconds, where it took 5 or 6 without them | slow/extra_packs.py |

slow/extra_packs.py checks that extra packs take at most five times as long as none. The slowest mix
that has been found is its seed 476526, whose plan took 4.8 times as long, and whose commit took 4.9. An
adjustment takes as long as a plan, or twice that if it's new or raised and another can't be met.

A long history costs little. A plan of 6,000 lines took about 20 ms on the 5th evening and on the
1,000th. The largest plan took a quarter longer when every delivery had come back, and went from under
a second to about 2 as 10 million shortages built up. Recording a return took 0.1 seconds when its shop
had 10,000 later deliveries.

On the very largest evenings, a request may get 503. It then changes nothing, and can be sent again.
- **Some requests can stop a commit that takes over 10 seconds.** They are a manager's other writes,
  even ones that are then refused, and anyone's logout or change of password. A login, an upload, a
  withdrawal or a second commit waits for it instead. A read can't stop it, and nor can anything from
  someone who has been shut out.
- **Any write can stop an adjustment that takes over 10 seconds,** even a login that's then refused.
- **A long plan or commit may be stopped** if it's running just as the server has been up for a minute.

## What's proved, and what's only tested

`stet prove` checks the proofs, and `stet test --scripts` runs the tests. The scripts in slow/ are run
by hand.

**These are proved of every plan and every commit,** for any stored orders, products and shops.
src/promises.stet has the exact terms.
- Paid and free units together never exceed any product's stock.
- Each order has one delivery, with all of its lines. No line gets more packs than were ordered, or
  than the manager fixed.
- A line gets just the free units that its supplied packs earn, by the offer's full multiples.
- A shop is charged for its paid packs, and no delivery takes it past its credit limit.
- A line gets less than its order, or the manager's quantity, only if credit, stock or free goods really
  rule out another pack, and it names one that does. The product totals are those of the deliveries.
- Each line records the shop's favor for next time: its shortage, which is all that was cut, and how
  many of its orders in a row got none of the product. Both are 0 if credit stopped the line.
- A shop that was shorted the last time it ordered a product gets at least as many packs of it as one
  that wasn't, whatever their extra packs. It may get fewer only if it gets all that it ordered (or that
  the manager fixed for it), its own credit stops it, or the manager fixed the other shop's line.
- A commit saves a plan that keeps these rules, lowers the stock by just its units and charges just its
  shops. It replaces each shop's favor for the products that it ordered, and for no others.

**These are proved of every route,** including any that's added later.
- Any commit keeps the rules above.
- Only a commit or a return changes a shop's favor.
- Only a commit saves an evening's deliveries and totals, and nothing alters them afterward.
- Orders change only while the evening is open, or as a commit clears them.

**These are proved whenever any route records, corrects or removes a return.**
src/return_promises.stet has the exact terms.
- It names a product at most once, and returns from one pack up to all that were supplied.
- The shop pays for just the packs that it kept, and keeps just the free goods that those earn, at the
  prices and offers of the commit.
- Each product's stock, and the shop's debt, move by just the difference between what the return said
  before and what it says now. Damaged packs don't go into stock, and no other shop is changed.
- Missed and damaged packs add to their line's shortage. If they're all that was supplied, the line
  counts as an order that got none. That changes only this shop's favor, and only if no later order of
  its own with that product has been committed.

**An audit also checks every plan that's shown and every commit,** as the server runs, and refuses a
wrong one. It's separate code, in src/audit.stet, and covers all of the first list except for who is
favored. It also checks that each delivery is on its route's van, and that a commit ends a closed
evening. Every change is checked to leave no order or adjustment without an evening, to keep pack
sizes, to give no product or shop a blank name, and to stay within the quotas.

**The rest is only tested.** The proofs begin at the stored data, end at the plan or at what's saved,
and take the store's word for how its tables behave. So only tests show the following.
- The stored data is what was sent, in uploads, adjustments, stock changes, payments, charges, edits
  of products and shops, and a return's `all`. A shop's debt outlasts an edit of the shop.
- Plans and returns are turned into the right replies, explanations and vans' lists.
- A plan is made at all, a commit or a return is accepted, and one that's refused changes nothing.
- Shares are equal, adjusted lines are dealt first, shorted shops get their second packs in the right
  order, and extra packs are dealt and held back as NOTES.md says. A plain model checks these over runs
  of evenings with several products, offers, credit limits and returns.
- The right adjustments are accepted, no upload or withdrawal takes a pack from another shop's fixed
  line while they all fit, and a note explains the right packs.
- A plan doesn't depend on when orders were sent, in what order, or what they replaced. No upload time
  is stored.
- A commit is of the plan that the manager looked at, on all of its pages, and any change to a return
  makes a new revision.
- Each caller sees only what they may. Before the commit, no reply tells a salesperson of another's
  shops or orders, or of an adjustment.
- A manager who's shut out stays out, and the last one can't be shut out.
- A refused login, upload or withdrawal doesn't stop a commit. slow/refused_requests.py sends them
  during a long one.
- Data from earlier versions opens as described above.
- The rules hold when requests race, and when the server crashes.
