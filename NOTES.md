# Notes

## Open questions
SPEC.md leaves these open. Each has the answer that the service gives today.

- **Does a replacement bring back the perks that came with the original?** Only if a parent says so,
  with `keeps_perks`. Otherwise those perks are priced too, so a saving is never overstated.
- **What if something essential would be lost, and nobody has priced a replacement?** No saving is
  stated, and the reply names what needs a price. That holds even if it would have run out without
  the cancellation, so one such perk holds up every comparison until it's priced.
- **What if the same happens to something that's only used?** The saving is stated and ranked, and
  names it as given up.
- **Which cancellations are worthwhile?** Those of one contract that save at least a cent over the
  year. Several contracts can be compared at once, but combinations aren't ranked.

## Rules that must always hold
1. I keep a perk for as long as I keep any one of the things that qualify me for it, however long the
   chain.
2. Free perks never keep one another alive. Each one leads back to something that we pay for.
3. The saving that I'm told is the difference between the two years' bills, to the cent.
4. Nothing that one of us marked essential disappears without a priced replacement.
5. We're never charged to replace something that nobody uses, or that we still get for free.
6. The ranking has every cancellation that saves us money and no other, with the best first.
7. No other family sees or changes what's ours. Only parents change the contracts, and only I make
   my marks.

## Other rules
