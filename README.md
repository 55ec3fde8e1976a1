# What Canceling Really Saves

A family's subscriptions depend on one another. The phone plan discounts the internet, which includes a video
service, which comes with free delivery. So canceling one of them seldom saves what's on its bill.

This HTTP service works out what it does save. Parents enter their contracts, perks and discounts, and every
member marks what they use. The service then compares the coming year with and without a contract, ranks the
cancellations that are worthwhile, and plans which to make and when. It keeps its data in Postgres.

## Running it
To try it, build it and start it on a development database. This needs Stet and Postgres 14 or later to be
installed.

```sh
stet build
kit/bin/with-database tmp/main
```

To use a database of your own, run `DATABASE_URL=postgres://… tmp/main` instead. The service creates its own
tables. It listens on 127.0.0.1:8080, unless you set HOST or PORT, and HOSTS lists the names that it answers to.

`GET /healthz` needs no token. It gets 503 within 10 seconds of the database becoming unreachable, and 200
within 10 seconds of its coming back. It can take 3 seconds to answer, so give a probe at least 5.

## An example
Leave the server running, and paste this into another shell. It needs Python 3, and curl 7.82 or later. It signs
up a family, enters the subscriptions above, and asks what the family could save.

```sh
field() { python3 -c "import json, sys; print(json.load(sys.stdin)['$1'])"; }
rows() { python3 -c "import json, sys; [print(row['name'], row['$2']) for row in json.load(sys.stdin)['$1']]"; }
family=$(curl -s 127.0.0.1:8080/families --json '{"name": "Okafor", "parent_name": "Ann"}')
home=127.0.0.1:8080/families/$(echo "$family" | field family_id)
auth="Authorization: Bearer $(echo "$family" | field token)"
add() { curl -s "$home/$1" -H "$auth" --json "$2" | field id; }

phone=$(add contracts '{"name": "Phone", "monthly_cents": 4000, "exit_fee_cents": 5000}')
internet=$(add contracts '{"name": "Internet", "monthly_cents": 6000}')
bundle=$(add discounts '{"name": "Bundle", "contract_id": '$internet', "cents_off": 1000, "sources": ['$phone']}')
video=$(add perks '{"name": "Video", "sources": ['$internet'], "replacement": {"monthly_cents": 1500}}')
delivery=$(add perks '{"name": "Delivery", "sources": ['$video'], "replacement": {"monthly_cents": 1000}}')
curl -s -X PUT "$home/marks/$video" -H "$auth" --json '{"need": "used"}'
curl -s -X PUT "$home/marks/$delivery" -H "$auth" --json '{"need": "essential"}'

curl -s "$home/comparison?cancel=$internet" -H "$auth" | field saving_cents
curl -s "$home/ranking" -H "$auth" | rows worthwhile saving_cents
curl -s "$home/plan?start=2027-02" -H "$auth" | rows notices month
curl -s "$home/plan?start=2027-02" -H "$auth" | field saving_cents
```

It prints this, with amounts in cents:

```text
30000
Phone 31000
Internet 30000
Phone 2027-02
Internet 2027-02
73000
```

The internet's bills come to $600 a year, but canceling it saves $300, once the video and the delivery
are paid for. So the cheaper phone plan ranks first, at $310. The plan gives notice on both in its first
month, and saves $730, which is more than those two added up.

## The API
Bodies are JSON, amounts are whole cents, and months look like `2027-03`. A field in brackets may be
left out. `POST /families` takes `name` and `parent_name`, and returns `family_id`, `member_id` and a
bearer `token`. Every other path is under `/families/FAMILY_ID`, and needs a member's token.

A query option that a route doesn't take gets 400, with its name in `field`. Names are matched exactly,
including case. A write that takes no body gets 400 if it's sent one, even `{}`. Nothing changes in either
case.

| Route | Who | What |
|-|-|-|
| `GET` of the family itself | Anyone in it | Its name and members |
| `POST /members` | A parent | Takes `name` and `role` (`parent` or `member`), and returns `member_id` and `token` |
| `DELETE /members/ID` | A parent | Removes a member. Removing another parent stops every token but yours |
| `POST /members/ID/token` | They, or a parent | Replaces a member's token |
| `GET /contracts`, `/perks`, `/discounts`, `/marks` | Anyone | Lists them |
| `POST /contracts`, `/perks`, `/discounts` | A parent | Adds one, and returns its `id` |
| `PUT` or `DELETE` one of those, at `/ID` | A parent | Replaces or deletes it. Deleting what's marked essential needs `?even_if_essential=true` |
| `POST /contracts/ID/cancel` | A parent | Clears away a contract that you've canceled, with the perks and discounts that depend on it |
| `PUT /marks/ID` | Anyone | Sets their own `need` for a contract or a perk: `unused`, `used` or `essential`. The family's strongest mark counts |
| `GET /comparison?cancel=ID` | Anyone | Compares the year with and without a contract. Repeat `cancel` for several, and write `cancel=ID@2027-05` to give notice later |
| `GET /ranking` | Anyone | Ranks the contracts by what canceling each would save |
| `GET /plan` | Anyone | Chooses which contracts to cancel, and when, to save the most. Takes `keep=ID` and `may_lose=ID` |

### Records
- **A contract** has `name`, `monthly_cents`, [`notice_months`], [`exit_fee_cents`],
  [`exit_fee_last_month`] and [`replacement`]. Once it's canceled, it's billed and keeps its perks for
  `notice_months` more. The fee is due in the month after those, unless that's past its last month.
- **A perk** is something that comes free. It has `name`, `sources`, [`last_month`] and
  [`replacement`]. Its sources are the ids of contracts or perks, and any one of them is enough. For a
  service that you pay for and also get free, enter a perk with both sources, and mark that.
- **A discount** has `name`, `contract_id`, `cents_off` or `percent_off`, `sources` and [`last_month`].
  Discounts add up, to the contract's price at most. A percentage is of the full price, to the nearest
  cent, with a half rounded up. For an introductory price, make the contract its own source.
- **A replacement** has `monthly_cents` and [`keeps_perks`], which says that it still counts as a
  source for perks and for other contracts' discounts. Without that, the original's perks need
  replacements of their own, and the discounts that it gave are lost. Its own price is never discounted.

**A `PUT` replaces the whole record, so it can undo another parent's edit.** If two parents read a record and
each saves a change, both get 204. The later one's copy is kept, and the earlier change is lost with no warning.

### Comparisons
The year starts next month, or at `?start=2027-09`, and notice is given as it starts. A comparison has
`saving_cents`, `if_kept_cents`, `if_canceled_cents`, `given_up` (what's used, but lost with no
replacement), `running_out` and twelve `months`. Each of those has both bills line by line, its
`saving_cents`, and what's `lost` and the `lost_discounts`.

With `cancel=12@2027-05`, notice on contract 12 is given as May starts, and its notice months count from
then. That can be mixed with a plain `cancel=13`, which means the first month. The reply is a 400 if a month
that you name is before the year, if the contract's first unbilled month would then be after it, or if one
contract is given two different months.

### The ranking
A ranking has the `worthwhile` cancellations, best first, and those that are `blocked`. In a tie, the one that
gives up fewer things is first, and then the older contract. Their savings don't add up, since two contracts may
share a perk, so compare them together or ask for a plan.

### Essentials
**A cancellation is refused if it takes away an essential with no priced replacement, however late.** It does
that if, in any month from the start on, you'd have the essential without the cancellation and not with it.
That may be after a notice that runs past the year, or when a trial ends years from now. The comparison is
then 409 `essential_unpriced`, which lists it as `unpriced`, and the ranking has the contract as `blocked`.
`unpriced` has the soonest loss first. In a tie, contracts come before perks, and then the oldest.

Bills, fees, `running_out` and what's only used cover just the twelve months.

A comparison and a ranking both have `running_out`. It warns of each essential with no priced replacement
that's missing in some month of the year even if you cancel nothing. It has the oldest record first, each as
`id`, `name` and the first such `month`.

### Retries
A write may have an `idempotency-key` header, so that a retry within a day isn't done twice. A token is
only sent once, so a retry of a write that made one gets 409 `already_done`. Use a new key to get another.

### Tokens
A replaced token stops working at once. If you replace your own and the reply is lost, only another parent
can let you back in.

**To replace your own token as the only parent, add a second parent first,** and keep their token safe.
Unless another parent has a working token, you get 409 `only_parent`, and yours keeps working. You can't
remove yourself then either, which also gets 409.

**Removing another parent stops every token in the family, except the one that sent the request,** since
they may have kept any that they were shown. The other members and their marks stay, and a parent gives
them new tokens. Your own has to be one that nobody else was shown, so it came from signing up or from
replacing your own. Otherwise the reply is 409 `replace_your_token`, and nothing changes. A token that was
made before the service kept track of this counts as shown to someone else.

Removing a member who isn't a parent, or yourself, stops no other token. So a parent who removes themself
can still use any other member's token that they were shown. Have another parent remove them instead.

### Quotas
A family can have 50 members, 100 contracts, 300 perks and 300 discounts, with 20 sources for each. An
amount is at most 100,000,000 cents, a notice 1,200 months and a name 100 characters.

## The plan
The plan chooses contracts to cancel, each with a month of notice that a comparison would accept, so as
to save the most over the year. It takes away nothing that's used or essential and has no priced
replacement, in a month when you'd otherwise have it. For what's used, that's any of the twelve, and for an
essential it's any month, however late. It takes `start`, and any number of these:
- `keep=ID` names a contract that it mustn't cancel.
- `may_lose=ID` names a contract or a perk that you use but could do without. If that has a priced
  replacement, it's still replaced. An essential gets 400.

The reply is the comparison for those notices, and `notices`. Each has the contract's `id` and `name`,
the `month` to give notice, `ends` (its first unbilled month) and the `exit_fee_cents` that will be due.
They're in order of `month`, and then oldest first, and there are none if nothing saves money. Between
plans that save the same, the oldest contract that they treat differently decides. The later notice
wins, and not canceling is latest of all.

**A group can have at most 10 contracts that aren't in `keep`.** A perk is linked to its sources, and a
discounted contract to the discount's sources, whatever their dates and marks. A group is everything
that's joined by links, in either direction, at any depth. If any has more than 10, the reply is 409
`too_many_linked`, whose `contracts` has the `id` and `name` of each in those groups that isn't kept,
oldest first. Keep some of them and ask again. Any other family gets its plan within 10 seconds.

## Clearing away a canceled contract
`POST /contracts/ID/cancel` has no body. It takes effect at once, whatever the contract's notice and fee,
and is done whole or not at all. It deletes these, and their marks:
- the contract, and the discounts on it.
- each perk whose sources lead back to this contract, at any depth, and to no other, whatever the dates.
- each discount whose sources are all being deleted.

The deleted ids are taken out of the sources of whatever stays. No replacement is added, so enter one as a
contract if you buy it. The reply has the deleted `perks` and `discounts`, each as `id` and `name`, oldest
first.

**It won't take away an essential that has no priced replacement.** If you have one in this month or any
later one, and then wouldn't, nothing changes, and the reply is 409 `essential_unpriced` with
`unpriced`. That includes a perk that would stay in your records with only sources
that run out. It also includes one that a comparison keeps through a deleted item's `keeps_perks`, since
that replacement isn't added. Give the essential a price or another source, or have its mark lowered.
No flag gets past this.

Here `unpriced` has contracts before perks, and each oldest first, however soon it would be lost. So its order
can differ from a comparison's.

## Contracts that are free
In a month when its discounts would bring a contract to $0, it's as free as a perk. So enough of them
to cover its price have to lead back, through any perks or other free contracts, to one of these:
- a contract or a replacement that you pay for in that month. One whose own price is $0 counts.
- an introductory offer, which is a discount that names its own contract as a source.

Where contracts are free only through a ring, the one in the ring with the lowest full price is billed,
and in a tie the oldest. It then counts as paid for, so whatever it makes free stays free. It keeps
only the discounts that lead back without going through itself, which may be to another billed
contract. This holds in both years, and a discount that's left off only because of the cancellation is
in `lost_discounts`. A contract that still costs something after all its discounts keeps them all.

Where rings overlap or feed one another, the free contracts are settled one at a time, from the highest
full price to the lowest, and in a tie the newest first. Each stays free if it would lead back,
counting as paid for those already billed and all that aren't settled yet. Otherwise it's billed. So a
contract is billed only if it's the cheapest in some ring, and never if the other billed contracts make
it free.

## What's proved
A family can rely on these, whatever records it has entered:
- The saving that it's told is the difference between the two years' bills, to the cent.
- It keeps a perk that's still on offer while it keeps any one of its sources, and free things never keep one
  another alive.
- It's never told a saving that comes from losing an essential with no priced replacement, however late.
- It's never charged to replace something that nobody uses, or a perk that still comes free.
- The ranking has every contract that saves money when it's canceled alone, and no other, with the best first.
- A plan's bills and saving are those of comparing its own notices.

The proofs cover the calculation. They start once the request and the records have been read, and stop before
the answer is written as JSON or anything is saved. None says that an answer comes in time, or at all. That the
plan is the best one, that families are kept apart, and the rules for tokens and retries are only tested.

The rest of this section says exactly what's proved, and where. It's about the twelve months that are compared,
unless it says otherwise. The numbers in brackets, here and below, are those of the rules in NOTES.md.

### What the family has in each month
These are in src/holdings.stet.
- A perk that's still on offer survives while any one of its sources does, at any depth (1).
- Every perk, and every contract whose discounts bring it to $0, leads back to something that's paid
  for or to an introductory offer (2). No discount is left off a contract that would still cost
  something with all of them. That a free contract is billed only if it's in a ring, which one is, and
  which discounts it keeps, are only tested.
- If something that's used or essential is missing and has a priced replacement, that's bought (4).
  Nothing unused is replaced (5).
- A perk that comes with a running contract, or with a replacement that keeps its perks, is free at any
  depth, and so is never replaced (5). Of used perks whose replacements would bring one another back,
  only the cheapest is bought.

### The bills and the saving
These are in src/bills.stet, src/comparison.stet and src/proposals.stet.
- A month's bill is the sum of its lines. It comes to the running contracts less the discounts that
  they keep, and never less than nothing for any, plus the replacements and the exit fees due. Each line
  has the right name, kind, price and discount, and each running contract and replacement has one.
- A canceled contract is billed until its notice months have passed, counting from the month of its
  notice, and its fee falls in the next. A month of notice is accepted if, and only if, it isn't before
  the year and the contract then ends within it.
- The stated saving is the difference between the two years' bills, and the sum of the twelve months'
  savings, to the cent (3).
- A comparison names exactly the contracts and perks that the cancellation takes away in each month
  (`lost`), and those of them that someone uses and that aren't replaced (`given_up`). It also names exactly
  the discounts that are taken off the contracts that are still running (`lost_discounts`).

### Losing an essential
These are in src/comparison.stet and src/lifetimes.stet.
- A saving is stated if, and only if, the cancellation takes away no unpriced essential in any month from
  the start on, however late (4). Otherwise the refusal names exactly those that are taken away. The twelve
  months' bills agree with that, so a stated saving never comes from going without one.
- A comparison and the ranking warn of exactly the essentials that are gone in some month with nothing
  canceled, each with the first such month (4).

### The ranking and the plan
These are in src/ranking.stet, src/plan.stet and src/schedule.stet.
- The ranking has every contract whose own comparison saves money and no other, with that saving and
  what it gives up, best first (6). In a tie, whichever gives up fewer things is first. It lists as blocked
  every contract whose comparison is refused and no other, with what needs a price. No contract is
  listed twice.
- A plan's reply is the comparison of its own notices (8). Each notice has the right end and fee, and
  none is for a contract that the family asked to keep.
- That the plan saves the most (7) is only tested, but two steps of it are proved. Within a group, each
  combination of canceled contracts is given its real bill for each month, and is ruled out just when it
  takes away something that it mustn't (4, 7). In the last month, that includes an essential that would be
  lost at any later time. And for the bills and fees that it's given, the search finds the cheapest months
  to cancel in.

### What's cleared away
The choices are proved, in src/clearing.stet. Deleting or refusing as chosen is only tested.
- What's chosen to go is exactly the contract, the perks that lead back to it and to no other (9), the
  discounts on it, and the discounts whose sources all go. A perk that stays keeps a source, though that
  may be one that has run out.
- The essentials that stop it are exactly those with no priced replacement that the family has in this
  month or any later one, and then wouldn't (4). One that has a price doesn't stop it, and is
  deleted like anything else, with no replacement added.

## What's checked at run time
The database refuses a write that leaves a family without a parent whose token works (14), or that ties a
source, a discount or a mark to another family's record or member. Tests see that it does. It also refuses
to delete an item that's still named as a source (10).

Every plan is checked against its own comparison before it's sent. If it took away an essential with no
priced replacement, however late, or something used that isn't in `may_lose`, the reply would be a 500 (4, 7).

## What's only tested
The tests check each of these, but nothing proves it. `stet prove` checks the proofs, and `stet test --scripts`
runs the tests. Those that run the server are in src/scenes/, by subject.

### The answers
- A month's replacements are the cheapest set of those that someone uses, and the older wins a tie. Each list
  in a comparison is in the right order, with no repeats, and the older contract wins a last tie in the
  ranking. For random households of up to seven items, starting in any month, whole comparisons and rankings
  have to match a plain model that tries every such set (src/model.tests). Some have trials and notices that
  outlast the year.
- Only rings are billed, and the right contract in each is, with the right discounts. The same model tries
  every set of free contracts to bill, for random households that are full of rings.
- The whole plan saves the most (7), which needs the groups to be right and not to affect one another, and the
  search to be given the right contracts, months and fees. It follows the rule for ties, and its `notices` are
  in order. For random households with up to three contracts that aren't kept, the plan has to match a model
  that tries every month for every contract, and knows nothing of groups. The groups have a model of their
  own, and the 409 and the options' 400s have examples.

### Records and requests
- The records read back as they were stored, the strongest mark counts, and the replies are written correctly.
  Random families add, edit and delete records through the routes, while their members mark things and leave.
  Their replies have to match the same model (src/scenes/helpers/drawn_family.tests).
- Clearing away a contract deletes what was chosen, lists it oldest first and changes nothing else but the
  sources. Those same families do it too, and their records then have to match the model's. That it's done
  whole or not at all (11) is tried with crashes and lost replies, and in races with another cancellation, a
  new source and an essential mark.
- `cancel`, `keep`, `may_lose` and `start` are read correctly, and the year otherwise starts next month.
- An option which a route doesn't take is refused, and so is a body on a write that takes none. Both are tried
  on every route.

### Access, tokens and retries
- Families are kept apart, only parents change the records, and each member changes only their own marks (12).
  Every route is tried as each kind of caller. Another family's replies are also compared, byte for byte, in
  two worlds where our records differ. Those have the same number of records, since the gaps between ids do
  give that away (NOTES.md).
- A replaced token or a removed member can't finish sending a write (13), and a retry isn't done twice (15).
  Both are tried on every route that changes a family (src/scenes/helpers/writes.tests). A write that the
  database has already begun may still be saved.
- A removed parent is left with no token that works (13). Random families add and remove members and replace
  tokens, while everyone uses each one that they're shown (src/scenes/helpers/drawn_members.tests). It's also
  tried with requests that are still being sent, and in races to make a new token.
- A parent who loses the reply to replacing their own token can be let back in, in those same families.

### Faults, races and speed
- Generated requests get no 500, and writes which race can't pass a quota, or delete a source or something
  essential.
- `/healthz` follows the database, when its connections are refused, stalled or silently lost
  (test/outage.py).
- The quotas and the limit on sign-ups hold, and records outlast a crash.
- Answers come in time (test/largest.py). At every quota, after `stet build`, a ranking takes about 0.2 s and
  a plan under 1 s. The slowest family that we could make, whose 100 contracts are all free through rings,
  gets its plan in about 4 s. On a slower machine, variants of it have taken up to 12 s, which is past the 10
  that are promised above. Clearing away a contract takes under 0.1 s.
