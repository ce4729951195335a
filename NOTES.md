# Notes

## Open questions
- Should a tank count toward "the capacity of all the building's tanks", in the rule for an extra digit, in a month that's outside its days? Today it does, since the owner's rule says all of them, and only takes a tank out of the balance, `/leaks` and a test. So adding a tank can make an earlier provisional month final, and each tank that's replaced lets a somewhat larger slip through.

## Rules that must always hold
1. A leak is reported only when the loss is more than times and tolerances could explain, a shutoff's times and a stick's rounding included.
2. The water that really passed is never below the least that's shown, or above the most.
3. A replaced or rolled-over meter never shows negative use, and a low reading is never taken for a rollover unless the caretaker says it is one.
4. The residents' shares and the common share add up to each truck's bill, to the centavo.
5. No apartment pays for a larger part of a truck than its part of the month's recorded water: what came from the mains and by truck, or what went to apartments and common taps if that's more. If the mains are uncounted, and only then, it's what left any one section if that's more still.
6. A resident is shown no neighbor's use or share, though they can sometimes work it out (see "Where privacy stops" in README.md), and nobody but the installer sees another building.
7. A shutoff only moves a meter's liters between months. Beyond rounding down, it adds none and drops none.
8. In a building with no shutoffs, the rules for them change no number.
9. No meter counts more than its resolution between two readings that are surely within one time in which its pipe was shut.
10. For any period that contains a test's window, the test's leak shows in the balance and in `/leaks`, as a finding of that section alone, of at least as many liters.
11. A level is always listed with the very figure that the caretaker entered.
12. In a building with no levels in centimeters, the rules for them change no number.
13. A level in centimeters is never deeper than its tank, or in a tank with no depth.
14. A level's or a truck's time, as entered, is wholly within its tank's days.
15. Outside its days, a tank neither makes a leak nor hides one.
16. Doubting a reading or a shutoff makes a month provisional, and changes no share's liters or pesos.

## Other rules
- There's one installer, who sees every building. A caretaker or a resident belongs to one.
- Only tanks have dates. A pipe that's added, or a tank with no `from`, counts as unread before its first entry, which only widens past bounds. But a mains pipe that's added makes every earlier month uncounted, unless it's given a shutoff with no `from`, and a tank's corrected capacity, depth or tolerance holds for its past too.
- Entries may be made in any order, but not for the future. Two readings of one pipe can't have times that overlap, and two levels of one tank can't have the very same time.
- A tank's tolerance doesn't cover the stick's rounding. The bounds take a level in centimeters from its depth, and not from the rounded liters that it's listed with. They're rounded outward to whole liters.
- A null `depth_cm`, `from`, `until`, `cm` or `liters` is the same as leaving it out.
- A tank's days can't be before 1900, as an entry's time can't. The midnight that ends its last day is in the next day, so a level or a truck at just that instant is refused, though a range may end there.
- A reading belongs to whichever meter was last fitted before it. It can't be changed or removed if that would make the rest impossible.
- A correction that leaves its reading lower than the one before has to say `rolled_over` again, unless the next reading shows that rollover anyway. So does a `fitting` that leaves a low reading on either side of it, unless that's the reading after a corrected fitting and was a rollover already. A fitting can't be removed if the next reading would then be low.
- Readings that are already stored aren't rechecked when the rules for entering them change.
- A building can't enter one truck's `receipt` twice, even in another case or with spaces around it.
- A level that's read exactly an hour before a truck's single time is before all of its load, and one exactly an hour after is after it, as at the ends of a range.
- A shutoff's pipes are kept once each, in order of id. One that isn't the building's gets 409, as any other id in a body does.
- A shutoff is listed, the latest first, and counts toward its month's quota, by when its `from` begins, or its `until` if it has no `from`.
- A shutoff alone doesn't stop other pipes and tanks from being removed, as a level, a truck or a reading does.
- A window that only touches a tank's days, at a midnight, is wholly outside them. A truck with a single time may still have unloaded in the hour beyond them.
- A tank that has an `until` still has its name, and counts toward the building's 50.
- If a section's tanks change during a shutoff, its test is of the last ones to be read twice. The balance tries the earlier ones too.
- A test only takes levels within its own shutoff, but any shutoff counts toward which pipes were open. If a tank's levels overlap in time, it ends at the one that begins last, and starts at the first that's surely before that.
- A tank that wasn't read at a window's end may hold anything from nothing to its capacity. Two tanks' levels count together only if they have the same exact time.
- A section that's in a finding is only in a wider one too if that's a later leak, or shows more than twice as much as all the findings that it overlaps. The wider one may include their water, so they don't add up.
- A leak is later than another if the earliest that it could begin is no sooner than the latest that the other could end. It's shown in its best window after which no other begins. Later leaks are weighed only against each other, by the rule above. A smaller leak that's before a listed one isn't listed.
- `least_liters_per_day` stops at the largest 64-bit number, which only a window of a tiny part of a second can reach.
- A section's row only uses levels for the very midnights at the period's ends. So even with daily levels, its `stored_change` can be plus or minus its tanks' capacity, and its `loss` as wide. Findings use any level, and give their own balance.
- `can_balance` is true unless the section is in a finding, so it's true of a section that has no readings.
- The bounds are safe, but not always the tightest possible. A shutoff's window is always tried for each section alone, but for groups of sections only some are if there are very many. With more than six sections, a section with everything downstream of it is always tried for a leak, but not always for a surplus.
- A balance or a page of `/leaks` is given up after two minutes. A page of many large buildings may need a shorter period or a lower `limit`.
- Mains water and trucked water mix, so a bill is divided by the month's water. An apartment that drew 4% of that pays 4% of each of the month's trucks. The rest is the common share: common taps, leaks, apartments with no meter, and water still in the tanks.
- A share never closes. It's worked out from the entries as they stand, so a late or corrected reading changes it. The service doesn't collect money.
- A share is the apartment's. All of its residents see it, for months before they moved in too.
- For shares, use is spread evenly over the time between the middles of a meter's readings in which its pipe wasn't shut, or over all of it if there's none. What no meter counted is left out.
- A truck is billed in the month in which its time begins. Odd centavos go to the common share.
- Shares are provisional until the month is over, and each meter on the mains, an apartment or a common tap has been read since, or was shut for all of the month that's after its last reading. If the mains are uncounted, that goes for each meter between sections too.
- In the rule for a shutoff that nobody ended, a pipe's shutoffs that touch or overlap began when the first did. An old meter's last figure is a reading of it, and a new meter's first figure doesn't read the pipe again, but its second does.
- A mains meter that's first fitted on the 1st, with only the day given, leaves that month uncounted, since water could have run earlier that day, unless the pipe was shut throughout it.
- A resident isn't shown the common share, since in a small building that gives a neighbor's away.
- A building may have 50 sections, 50 tanks, 500 pipes, 500 apartments, and 300 trucks and 100 shutoffs a month. A tank or a pipe may have 100 entries a month, and a pipe 20 meters. A period is up to 366 days.
