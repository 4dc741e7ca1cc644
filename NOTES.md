# Notes

## Open questions about the spec
SPEC.md is a short brief. These are the readings that were chosen, for the owner to confirm.

- **On which days does a box need evidence?** On every day from its filling to its last day on the
  shelf. Printing an empty box needs none. No market is given a grace period to sell off stock.
- **What is stock?** Printed boxes that are still empty, set aside for one market. They're filled as
  fast as they sell. Filled boxes aren't counted, and markets don't share a pile.
- **Which is the last date, if evidence stops and later starts again?** The one before the gap.
  Stock may wait through the gap, so it isn't stranded if it can be used afterward.
- **When is a new study due?** On the first day that a print order would otherwise come too late.
- **Who uses one server?** One company. Everyone who has an account may read everything.

## Rules that must always hold
1. A design is usable only while every claim on it has valid evidence in that market.
2. A study never supports a recipe that it doesn't cover.
3. Projected used and stranded boxes add up exactly to the stock.
4. If I keep to the last dates, no box is on a shelf after its evidence has run out.
5. Every coming stop for lack of evidence has a study deadline that warns me of it.
6. Only legal reviewers change the evidence, and only brand managers change designs and stock.
7. What was approved stays what it was: nobody can reword a claim, alter a recipe or take a claim
   off a printed design.
