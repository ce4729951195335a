# Notes

## Open questions
SPEC.md is silent on these. Each says what the service does until the owner decides.

- **How is a truck's bill divided?** Mains water and trucked water mix, so by the calendar month in which the truck came. An apartment that drew 4% of the water that came in that month pays 4% of each of that month's trucks. The rest is the common share: common taps, leaks, apartments with no meter, and water still in the tanks.
- **Does a share ever close?** No. It's worked out from the entries as they stand, so a late or corrected reading changes it. The service doesn't collect money.
- **Whose share is it?** The apartment's. All of its residents see it, for months before they moved in too.

## Rules that must always hold
1. A leak is reported only when the loss is more than reading times and tolerances could explain.
2. The water that really passed is never below the least that's shown, or above the most.
3. A replaced or rolled-over meter never shows negative use, and a mistyped low reading is never taken for a rollover.
4. The residents' shares and the common share add up to each truck's bill, to the centavo.
5. Nobody pays for a larger part of a truck than their part of the building's water.
6. A resident sees no neighbor's use or share, and nobody but the installer sees another building.
