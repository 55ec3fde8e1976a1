# Notes

## Open questions
SPEC.md leaves these open. Each has the answer that the service gives today.

- **Does a replacement bring back the perks that came with the original?** Only if a parent says so,
  with `keeps_perks`. Otherwise those perks are priced too, so a saving is never overstated.
- **What if something essential would be lost, and nobody has priced a replacement?** No saving is
  stated, and the reply names what needs a price. That holds even if it would have run out without
  the cancellation, so one such perk holds up every comparison until it's priced.
- **What if the same happens to something that's only used?** The saving is stated and ranked, and
  names it as given up.
- **Which cancellations are worthwhile?** Those of one contract that save at least a cent over the
  year. Several contracts can be compared at once, but combinations aren't ranked.
- **May a family tell how busy the service is?** Today it can. All ids come from one counter, so the
  gaps between its own show how many members and records other families added meanwhile, though not
  whose or what. Hiding that would take new ids, and another way to tell which record is older.

## Rules that must always hold
1. I keep a perk for as long as I keep any one of the things that qualify me for it, however long the
   chain.
2. Free perks never keep one another alive. Each one leads back to something that we pay for.
3. The saving that I'm told is the difference between the two years' bills, to the cent.
4. Nothing that one of us marked essential disappears without a priced replacement.
5. We're never charged to replace something that nobody uses, or that we still get for free.
6. The ranking has every cancellation that saves us money and no other, with the best first.
7. No other family sees or changes what's ours. Only parents change the contracts, and only I make
   my marks.

## Other rules
- Every contract is billed monthly, and all of a family's amounts are in one currency.
- Months are those of UTC. A `start` may be in the past, and still uses today's records.
- A contract is held until it's canceled, even if its discounts make it free.
- A replacement is paid for in each month that the item is missing, and gets no discounts.
- A perk that runs out by itself is replaced in both years, if it's wanted and has a price.
- Something that nobody uses is never bought, even if it would bring wanted perks more cheaply.
- Of perks that would bring one another back, the cheapest is bought, and in a tie the oldest.
- An exit fee that falls after the twelfth month isn't counted, since nothing is saved by then.
- In a tie, the cancellation that gives up fewer things ranks first, and then the older contract.
- Nothing can be deleted while it's a source of some other perk, or of another contract's discount.
- Deleting a contract deletes the discounts on it. Removing a member deletes their marks.
- A family always has a parent. A parent can replace any member's token, and so act as them.
- One address can sign up 60 families an hour.
