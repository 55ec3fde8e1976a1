# Notes

## Open questions
None.

## Rules that must always hold
1. I keep a perk for as long as I keep any one of the things that qualify me for it, however long the
   chain.
2. Whatever we get for nothing, whether it's a perk or a contract, leads back to something that we pay
   for or to an introductory offer. So free things never keep one another alive.
3. The saving that I'm told is the difference between the two years' bills, to the cent.
4. No cancellation, whether it's compared, planned or cleared away, takes away something that one of us
   marked essential without a priced replacement, however late the loss would come. We're told of any
   unpriced essential that runs out by itself within the year.
5. We're never charged to replace something that nobody uses, or that we still get for free.
6. The ranking has every cancellation that saves us money and no other, with the best first.
7. The plan never leaves us without something that we use, unless we said that it may. No other allowed
   choice of contracts and months saves more. We're refused rather than given a guess.
8. Comparing the plan's notices gives the same bills and saving, to the cent.
9. Clearing away a canceled contract never deletes a perk that also leads back to another of ours.
10. Nothing is left naming a source that's been deleted.
11. A contract is cleared away whole, or nothing changes.
12. No other family sees or changes what's ours. Only parents change the contracts, and only I make
    my marks.
13. A token is refused once it's replaced, once its member is removed, or once we've removed another parent
    who was ever shown it. That holds even in a request that was still being sent.
14. A family always has a parent whose token works.
15. A write that's retried under its idempotency key isn't done twice.

## Other rules

### Money and months
- Every contract is billed monthly, and all of a family's amounts are in one currency.
- Months are those of UTC. A `start` may be in the past, and still uses today's records.
- A last month of 9999-12 is an end like any other, so an essential can be lost after it.

### Replacements
- A replacement is paid for in each month that the item is missing. So a perk that runs out by itself is
  replaced in both years, if it's wanted and has a price.
- What nobody uses isn't bought even if its perks would cost more to replace. Marking it as used gets the
  cheaper answer.
- A perk that comes with a contract in a ring is never bought to end the ring, even if that would cost
  less than the contract's bill.

### Comparisons and the ranking
- A plain `cancel` is accepted for a contract with a year's notice or more, though naming any month for it
  gets 400, even the first.
- A cancellation is worthwhile if it's of one contract, and saves at least a cent over the year, even if it
  gives up something that's used. Combinations and later months aren't ranked.

### The plan
- The plan weighs no bill after its year. It may cancel something in the last month for a small gain,
  though that costs more in the year after.
- `may_lose` can name something that nobody uses, which changes nothing. It covers only what it names,
  and not the perks that come with that. A contract can be in both `keep` and `may_lose`.
- The plan never cancels a contract with a year's notice or more, but that still counts toward its group's
  ten. One that's in `keep` still joins its group together.

### Deleting and clearing away
- `DELETE` refuses whatever is a source of some other perk, or of another contract's discount. Deleting a
  contract deletes the discounts on it.
- In clearing away, a perk leads back only through perks' sources, and never through a contract's discounts.
  One that led back to no contract in the first place isn't cleared away with any.
- Clearing away deletes an essential that has already run out, or that has a price, where `DELETE` would
  ask for `even_if_essential`.
- If a request to clear away a contract is retried under its idempotency key, it gets the first reply, with
  the deleted records' names.

### Members and tokens
- Removing a member deletes their marks, even essential ones, with no warning.
- Parents are trusted with tokens. A parent is shown each one that they make, and can replace anyone's,
  so they can act as anyone, despite rule 12. Whoever has a token counts as its member, even when they
  use it to replace that member's own. So a parent who acts before being removed can remove the others.
- Removing another parent stops the other tokens even if that parent's own was already stopped.
- A token counts as working until it's replaced or stopped, whether or not anyone still has it. So an only
  parent who mislays theirs has no way back in.

### Requests
- A caller who isn't let in gets 401, 403 or 404 before any 400 for an option or a body. Of several unknown
  options, the first is named. A `GET`'s body is ignored.
- One address can sign up 60 families an hour. Each copy of the server counts for itself, from when
  it starts. A family's own requests aren't limited.
- All ids come from one counter. So the gaps between a family's own show how many members and records
  other families added meanwhile, though not whose or what.
- `/healthz` only says whether the database answers a read. It opens a connection beyond the pool's if those
  don't answer in a second, so it can say `ok` while requests are still waiting on dead ones.
