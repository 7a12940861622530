# Evening Order Rationing

An HTTP service for one depot. Salespeople upload the day's orders, and it shares the stock among
the shops, within their credit and with the free goods that they earn. The manager adjusts and
commits the plan, and gets a loading list for each van and an explanation for each cut. What comes
back on the vans is recorded, and the stock, the debts and the next turns follow it.

Stock is dealt like cards. In each round, every order line that isn't yet filled gets one pack with
the free goods that it earns, if the stock and the shop's credit allow. A shop that was shorted the
last time that it ordered the product, however long ago, goes first, and gets two packs a round until
it has made that up. A big shop can be given extra packs in each round. Lots settle ties. NOTES.md has
the finer rules.

## Running it

    stet build
    MANAGER_NAME=meera MANAGER_PASSWORD='a long password' tmp/main

That adds the first manager, listens on 127.0.0.1:8080 and keeps its data in data/. `HOST`, `PORT`
and `DATA` change those. To add another manager, start it with another name. A whole evening:

```sh
field() { python3 -c "import json, sys; print(json.load(sys.stdin)['$1'])"; }
call() { curl -sS -X "$1" "127.0.0.1:8080$2" -H "Authorization: Bearer $token" ${3:+--json "$3"}; echo; }
token=$(curl -sS 127.0.0.1:8080/login --json '{"name":"meera","password":"a long password"}' | field token)

ravi=$(call POST /salespeople '{"name":"ravi","password":"another password"}' | field id)
call PUT /routes/north '{"salesperson":"'$ravi'","van":"van-1"}'
call PUT /shops/anand '{"name":"Anand Stores","route":"north","stop":1,"credit_limit":5000}'
call PUT /shops/bala '{"name":"Bala Kirana","route":"north","stop":2,"credit_limit":300}'
call PUT /products/soap '{"name":"Soap","pack_size":12,"pack_price":120,"offer":{"buy":12,"free":1,"gift":"soap"}}'
call POST /products/soap/stock '{"units":100}'

evening=/evenings/2027-03-01
call POST $evening/open
call POST $evening/orders '{"orders":[{"shop":"anand","lines":[{"product":"soap","packs":9}]},
                                      {"shop":"bala","lines":[{"product":"soap","packs":9}]}]}'
call POST $evening/close
call GET $evening/plan  # Anand gets 5 packs, for stock, and Bala 2, for credit.
call PUT $evening/adjustments/anand/soap '{"packs":4,"note":"Soap is short, and some is kept for the counter."}'
call POST $evening/commit '{"revision":"'$(call GET $evening/plan | field revision)'"}'
call GET $evening/vans/van-1
call GET $evening/deliveries
```

Data from the version that forgot a shortage at the shop's next order opens as it is. Each shop keeps
the favor that it had, and **the shortages that were already forgotten don't come back.** Back up
data/ first, since that version refuses it once an older shortage has been saved.

## When an adjusted order changes
An adjustment outlasts any upload or withdrawal. So a new or raised one has to fit both as the orders
stand, and with every other at its full quantity, even if its line has shrunk or gone. Otherwise it
gets 409 `does_not_fit`. To free those packs, lower the other adjustment to within its order, or remove
it. Meanwhile, packs that are no longer ordered go to the lines that aren't adjusted.

A note explains only the packs that had been ordered when it was sent. Any more are a cut of their own:
"The order was raised after the manager fixed this line." Send the adjustment again to have its note
cover those too.

Adjustments and deliveries that an earlier version saved read as they did. Back up data/ first, since
that version refuses data that this one has saved.

## Giving a big shop more
Set `extra_packs` on the shop, from 0 to 9. **It's 0 if it's left out, on an edit too.**

```sh
call PUT /shops/anand '{"name":"Anand Stores","route":"north","stop":1,"credit_limit":5000,"extra_packs":2}'
```

At the end of each round, each of the shop's lines gets that many more packs. They're dealt in the
round's usual order: every shop's first extra pack, then every second one, and so on. So if Anand and
Bala each order 10 packs of oil and there are 12, Anand gets 9 and Bala 3.

An extra pack needs the stock and the credit, brings its free goods, and never goes past the order. A
line that the manager has fixed gets none. The number at the commit applies. Changing it makes a new
revision, and changes nothing that has been committed.

**Extra packs don't leave a shop that was shorted last time behind one that wasn't.** Had Bala been
shorted by a pack, and Anand not, they'd get 6 each. Extra packs are held back only in a plan where
that would otherwise happen, and they do count between two shops that were both shorted.

Shops that an earlier version saved have 0. Back up data/ first, since that version refuses data that
this one has saved.

## When goods come back
A manager records what came back from a shop's delivery, on any committed evening. Packs are `refused`
if the shop was shut or wouldn't take them, `missed` if the van didn't deliver them, or `damaged`.
After the evening above:

```sh
# Anand keeps 2 of his 4 packs. He's credited Rs 240, and 2 free soaps come back.
call PUT $evening/returns/anand '{"note":"One pack was wet.","lines":[{"product":"soap","refused":1,"damaged":1}]}'
call PUT $evening/returns/bala '{"note":"The van broke down.","all":"missed"}'
call GET $evening/returns
call GET $evening/vans/van-1/returns  # 40 soaps go into stock, and 12 are damaged.
call DELETE $evening/returns/bala     # It was delivered after all.
```

The shop pays for the packs that it kept, and keeps the free goods that those earn, at that evening's
prices and offers. The rest goes back into stock, except for damaged packs. Missed and damaged packs
count as a shortage, unless a later order of the shop's with that product has been committed.

Another `PUT` replaces the whole return, so it's safe to send one twice. If recording, correcting or
removing one would take a stock or a balance out of its range, as when the goods have been sold again,
it gets 409 `out_of_range` and changes nothing.

Evenings that an earlier version committed can have returns too. If nothing on one of their lines
arrived, the shop's run of orders that got none begins again at one.

## When a manager leaves
Start the server with their name in `SHUT_OUT_MANAGER`. This puts Nina in Meera's place:

    MANAGER_NAME=nina MANAGER_PASSWORD='her own password' SHUT_OUT_MANAGER=meera tmp/main

Before any request is served, Nina is added and then Meera is shut out. Her tokens get 401, and her
login gets 403 `shut_out`. **It's for good:** no request and no later start lets her back, even with
her name in `MANAGER_NAME`. It's harmless to leave the setting in place. If the name isn't a
manager's, or no manager would be left, the server says which, shuts nobody out and exits with 2.

Then **reset any salesperson's password that the manager knew,** by `PUT /salespeople/:id/password`,
or they could still log in as that salesperson.

A manager who forgets their password is replaced in the same way, under a new name.

## Routes
Money is in rupees. Orders are in packs, and stock and offers are in units. A list, apart from the
managers' and the salespeople's, takes `limit` and `from`, which is the `next` of the page before.
To retry a write safely, such as a payment, send an `idempotency-key` header.

| For anyone with an account | |
|-|-|
| `POST /login`, `POST /logout` | `name` and `password` give a bearer `token` |
| `PUT /me/password` | `old_password`, `password` |
| `GET /products`, `GET /evenings` | The catalog, and the current and committed evenings |
| `GET /routes`, `GET /shops` | From here on, a salesperson reaches only their own routes' shops |
| `GET`, `POST /evenings/:date/orders` | Each order replaces the shop's earlier one |
| `DELETE /evenings/:date/orders/:shop` | Withdraws an order |
| `GET /evenings/:date/deliveries` | Once it's committed: what each shop gets, and each cut's reason |
| `GET /evenings/:date/returns` | What came back from each shop, and its `credit` |

| For a manager | |
|-|-|
| `GET /managers` | Each one's `id` and `name`, and whether they're `disabled` |
| `GET`, `POST /salespeople` | `name`, `password` |
| `POST /salespeople/:id/disable` | Shuts them out, until `PUT /salespeople/:id/password` sets a `password` |
| `PUT /products/:code`, `/routes/:code`, `/shops/:code` | Adds or edits one. A product without `offer` has none |
| `POST /products/:code/stock` | Adds `units`, which may be negative |
| `POST /shops/:code/payments`, `/charges` | Lowers or raises what it owes by `amount` |
| `POST /evenings/:date/open`, `/close` | Starts or stops taking orders. A closed evening can be reopened |
| `DELETE /evenings/:date` | Cancels an evening that has no orders |
| `GET /evenings/:date/plan` | The plan as things stand, and its `revision`, which is `stale` if it has changed since the first page |
| `GET /evenings/:date/adjustments` | The quantities that the manager has fixed |
| `PUT`, `DELETE /evenings/:date/adjustments/:shop/:product` | Fixes a line's `packs`, with a `note` for the shop |
| `POST /evenings/:date/commit` | Takes the stock and charges the shops, if `revision` is still current |
| `GET /evenings/:date` | Once it's committed: its vans, and each product's totals |
| `GET /evenings/:date/vans/:van` | The van's load, and its drops in order |
| `PUT`, `DELETE /evenings/:date/returns/:shop` | A delivery's return: a `note`, and either `lines` or `all` |
| `GET /evenings/:date/vans/:van/returns` | The units to count off the van, with free goods, and their `credit` |

## What's proved, checked and tested
**Proved,** of every plan and every commit, for any stored orders, products and shops.
src/promises.stet has the exact terms.
- Paid and free units together never exceed any product's stock.
- Each order has one delivery, with all of its lines. No line gets more packs than were ordered, or
  than the manager fixed.
- A line gets just the free units that its supplied packs earn, by the offer's full multiples.
- A shop is charged for its paid packs, and no delivery takes it past its credit limit.
- A line gets less than its order, or the manager's quantity, only if credit, stock or free goods really
  rule out another pack, and it names one that does. The product totals are those of the deliveries.
- Each line records the shop's favor for next time: its shortage, which is all that was cut, and how
  many of its orders in a row got none of the product. Both are 0 if credit stopped the line.
- A shop that was shorted the last time it ordered a product gets at least as many packs of it as one
  that wasn't, whatever their extra packs. It may get fewer only if it gets all that it ordered (or that
  the manager fixed for it), its own credit stops it, or the manager fixed the other shop's line.
- A commit saves a plan that keeps these rules, lowers the stock by just its units and charges just its
  shops. It replaces each shop's favor for the products that it ordered, and for no others.

**Proved,** of every route, including any that's added later.
- Any commit keeps the rules above.
- Only a commit or a return changes a shop's favor.
- Only a commit saves an evening's deliveries and totals, and nothing alters them afterward.
- Orders change only while the evening is open, or as a commit clears them.

**Proved,** whenever any route records, corrects or removes a return. src/return_promises.stet has the
exact terms.
- It names a product at most once, and returns from one pack up to all that were supplied.
- The shop pays for just the packs that it kept, and keeps just the free goods that those earn, at the
  prices and offers of the commit.
- Each product's stock, and the shop's debt, move by just the difference between what the return said
  before and what it says now. Damaged packs don't go into stock, and no other shop is changed.
- Missed and damaged packs add to their line's shortage. If they're all that was supplied, the line
  counts as an order that got none. That changes only this shop's favor, and only if no later order of
  its own with that product has been committed.

**Where the proofs stop.** They begin at the stored data, and end at the plan or at what's saved. They
take the store's word for how its tables behave. So these are only tested:
- That the stored data is what was sent: uploads, adjustments, stock changes, payments, charges, edits
  of products and shops, and turning a return's `all` into lines.
- Turning plans and returns into replies, explanations and the vans' lists.
- That a plan is made at all, that a commit or a return is accepted, and that one that's refused
  changes nothing.

**Checked on every plan that's shown and every commit,** by separate code in src/audit.stet, which
refuses a wrong one: all of the first list, except for who is favored. It also checks that each
delivery is on its route's van, and that a commit ends a closed evening. Every change is checked to
leave no order or adjustment without an evening, to keep pack sizes, to give no product or shop a blank
name, and to stay within the quotas.

**Only tested:**
- That shares are equal, that adjusted lines are dealt first, that a shorted shop gets its second
  pack a round, and the order among shorted shops. A plain model checks these over runs of evenings
  with several products, offers, credit limits and returns.
- That a shop gets its extra packs, in their order and not on adjusted lines, that they're held back
  only as NOTES.md says, and that a plan without any is as it was. The same model checks these.
- That a shop's debt outlasts an edit of the shop, and that earlier data opens with its favor and no
  extra packs, and takes returns.
- Which adjustments are accepted, that no upload or withdrawal takes a pack from another shop's fixed
  line while they all fit, and which packs a note explains.
- That a plan doesn't depend on when orders were sent, in what order, or what they replaced. No
  upload time is stored.
- That a commit is of the plan that the manager looked at, on all of its pages, and that any change
  to a return makes a new revision.
- Who may see what, and that no reply tells a salesperson of another's shops or orders, or of an
  adjustment, before the commit. After it, a cut's explanation quotes the whole depot's totals.
- That a manager who's shut out stays out, and that the last one can't be shut out.
- That a refused login, upload or withdrawal doesn't stop a commit. slow/refused_requests.py sends them
  during a long one.
- Races and crashes.

test/largest.py runs the most that the limits allow: 3,000 shops with 100 lines each. A plan or a
commit then takes a second or two, and the server up to 1 GB. A commit takes about 4 seconds if every
shop orders other products than last time. With 1,000 packs on every line, as in slow/most_packs.sh,
either takes 5 to 25 seconds. An adjustment takes as long, or twice that if it's new or raised and
another can't be met.

If extra packs have to be held back, the packs are dealt two or three times. With 1,000 packs on every
line, and 9 extra packs for nearly every shop, a plan or a commit took 17 to 20 seconds, where one with
no extra packs took 5 or 6. The slowest mix that was found took 4.5 times as long as with none.
slow/extra_packs.py checks that it's at most five.

**Some requests can still stop a long commit.** Other writes wait for a commit, but after 10 seconds
they go first, and it's refused with 503 and changes nothing. A manager's writes can do that, even ones
that are then refused, and so can a logout or a change of password by anyone who's signed in. A login,
an upload, a withdrawal or a second commit can't, and waits until the commit is over. Nor can a read,
or anything that's sent by someone who has been shut out. An adjustment that takes over 10 seconds can
be stopped by any write, including a login or an upload that's then refused.

With or without extra packs, a plan or a commit of that size may get 503 if it's running just as the
server has been up for a minute. It changes nothing, and can be sent again.

A plan reads each shop's last delivery, and one row for each line that it lacks, however long the
history is. Timed by hand, 6,000 lines took about 20 ms on the 5th evening and on the 1,000th. Those
rows are slower to find when there are millions: as some 10 million shortages built up among 3,000
shops and 5,000 products, the largest plan went from under a second to about 2.

Of the returns, a plan reads only that of each shop's last delivery. Timed by hand, with every
delivery returned in full, 6,000 lines took as long on the 1,000th evening as on the 5th, and the
largest plan took about a quarter longer than with no returns. Recording a return may read each of the
shop's later deliveries, which took 0.1 seconds for 10,000 of the largest.
