# Notes

## Rules that must always hold
1. A leak is reported only when the loss is more than times and tolerances could explain, a shutoff's times and a stick's rounding included.
2. The water that really passed is never below the least that's shown, or above the most.
3. A replaced or rolled-over meter never shows negative use, and a low reading is never taken for a rollover unless the caretaker says it is one.
4. The residents' shares and the common share add up to each truck's bill, to the centavo.
5. No apartment pays for a larger part of a truck than its part of the month's recorded water: what came from the mains and by truck, or what went to apartments and common taps if that's more. If the mains are uncounted, and only then, it's what left any one section if that's more still.
6. A resident is shown no neighbor's use or share, though they can sometimes work it out (see "Where privacy stops" in README.md), and nobody but the installer sees another building.
7. A shutoff only moves a meter's liters between months. Beyond rounding down, it adds none and drops none.
8. No meter counts more than its resolution between two readings that are surely within one time in which its pipe was shut.
9. For any period that contains a test's window, the test's leak shows in the balance and in `/leaks`, as a finding of that section alone, of at least as many liters.
10. A level is always listed with the very figure that the caretaker entered.
11. A level in centimeters is never deeper than its tank, or in a tank with no depth.
12. A level's or a truck's time, as entered, is wholly within its tank's days.
13. Outside its days, a tank neither makes a leak nor hides one.
14. Doubting a reading or a shutoff makes a month provisional, and changes no share's liters or pesos.

## Other rules
These are the ones that neither SPEC.md nor README.md gives.

### Buildings
- There's one installer, who sees every building. A caretaker or a resident belongs to one.
- A building may have 50 sections, 50 tanks, 500 pipes, 500 apartments, and 300 trucks and 100 shutoffs a month. A tank or a pipe may have 100 entries a month, and a pipe 20 meters. A tank that has an `until` still has its name, and counts toward the 50.
- Only tanks have dates. A pipe that's added, or a tank with no `from`, counts as unread before its first entry, which widens past bounds.
- A tank's days can't be before 1900. The midnight that ends its last day is in the next day, so a level or a truck at just that instant is refused, though a range may end there. A window that only touches its days, at a midnight, is wholly outside them. A truck with a single time may still have unloaded in the hour beyond them.
- A shutoff alone doesn't stop other pipes and tanks from being removed, as a level, a truck or a reading does.

### Entries
- Entries may be made in any order, but not for the future or before 1900. Two readings of one pipe can't have times that overlap, and two levels of one tank can't have the very same time.
- A null `depth_cm`, `from`, `until`, `cm` or `liters` is the same as leaving it out.
- A reading belongs to whichever meter was last fitted before it. It can't be changed or removed if that would make the rest impossible, as when removing a fitting would leave the next reading low. Readings that are already stored aren't rechecked when the rules for entering them change.
- A correction that leaves its reading lower than the one before has to say `rolled_over` again, unless the next reading shows that rollover anyway. So does a `fitting` that leaves a low reading on either side of it, unless that's the reading after a corrected fitting and was a rollover already.
- A building can't enter one truck's `receipt` twice, even in another case or with spaces around it.
- A shutoff's pipes are kept once each, in order of id. One that isn't the building's gets 409, as any other id in a body does.
- A shutoff is listed, the latest first, and counts toward its month's quota, by when its `from` begins, or its `until` if it has no `from`.

### Balances, findings and tests
- A period is up to 366 days.
- The bounds are safe, but not always the tightest possible. They take a level in centimeters from its depth, and not from the rounded liters that it's listed with, and they're rounded outward to whole liters.
- A level that's read exactly an hour before a truck's single time is before all of its load, and one exactly an hour after is after it, as at the ends of a range.
- A section's row only uses levels for the very midnights at the period's ends. So even with daily levels, its `stored_change` can be plus or minus its tanks' capacity, and its `loss` as wide. Findings use any level, and give their own balance.
- `can_balance` is true unless the section is in a finding, so it's true of a section that has no readings.
- A shutoff's window is always tried for each section alone, but for groups of sections only some are if there are very many. With more than six sections, a section with everything downstream of it isn't always tried for a surplus.
- Narrow findings are listed before wide ones. One that shares a section with listed findings of its kind is only added if it shows more than twice as much as all of those, or is a later leak. It may include their water, so they don't add up. A leak is later than another if the earliest that it could begin is no sooner than the latest that the other could end. It's shown in its best window after which no other begins, and is weighed in the same way, but only against other later leaks. A smaller leak that's before a listed one isn't listed.
- `least_liters_per_day` stops at the largest 64-bit number, which only a window of a tiny part of a second can reach.
- A test only takes levels within its own shutoff, but any shutoff counts toward which pipes were open. If a tank's levels overlap in time, it ends at the one that begins last, and starts at the first that's surely before that. If a section's tanks change during the shutoff, it's of the last ones to be read twice, though the balance tries the earlier ones too.

### Shares
- A share never closes. It's worked out from the entries as they stand, so a late or corrected reading changes it. The service doesn't collect money.
- Where a reading's time is a day or a range, use is spread from and to its middle, but its meter only counts as read since the month ended if all of that time is. What no meter counted is left out.
- A mains meter that's first fitted on the 1st, with only the day given, leaves that month uncounted, since water could have run earlier that day, unless the pipe was shut throughout it.
- In the rule for a shutoff that nobody ended, a pipe's shutoffs that touch or overlap began when the first did. An old meter's last figure is a reading of it, and a new meter's first figure doesn't read the pipe again, but its second does.
- A resident isn't shown the common share, since in a small building that gives a neighbor's away.
