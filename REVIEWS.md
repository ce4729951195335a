# Reviews

## 2027-01-08, of 373568f
**No bug was found.** All of this went through the routes of the running server.

### What was tried
- README.md's example and night's test, and the ticket's cases, though case 3 only in centimeters.
- 400 buildings from a simulation written for this review, with levels of both kinds, tolerances pushed to their ends, vague times, shutoffs, rollovers and replaced meters. The true flows and losses were within the bounds, none of 1,162 findings was overstated, each of 192 tests' leaks showed in the balance, and every bill added up.
- Odd times, numbers, names, receipts and periods, and paging through ties. None got a 500.
- No token, a wrong one, a resident's and another building's caretaker's, on 19 of the routes.
- Sixteen callers at once with one `Idempotency-Key`, one receipt or one quota, and a level racing a tank's correction. After a `kill -9` amid writes and a retry of them all, each was stored once.
- A year of ordinary buildings of 2 to 10 sections, which took at most 3 seconds each. The largest, in slow/year_of_shutoffs.py, took 45. A single day's leak in a year of daily entries was found all four times.

### For the owner to decide
Each was seen, and follows the rules as they're written, but could hurt a user. The worst are first. The building is the ticket's, with Cistern and Roof. Dates are in 2026, a night is from 22:00 to 06:00, and a truck is 10,000 liters for 1,800 pesos.

1. **A shutoff that's left unended moves a bill, with no warning.** June and July each have one truck, and 20,000 liters from the mains. Flat is read as June begins and as August does, 24,400 liters apart, and is shut on the night of June 10 with no `until`. It pays 1,464.00 for June and nothing for July, and neither month is provisional. With the `until`, it pays 715.86 and 748.08. Nothing is refused until a further reading, and README.md only warns of a false leak. Should a reading within an unended shutoff make the shares provisional?
2. **An old leak can hide a newer, faster one.** Roof falls from 128 to 64 cm on the night of June 10, with every pipe shut. On July 20, with the pump open, Cistern falls from 150 to 130 and Roof stays. July alone shows at least 1,584 liters, but June and July together show only June's 884, and Cistern has `can_balance: true`. Within one section, a week's leak of 242 liters a day likewise hid a later night's of 4,500 a day. An installer who mended the first would take it for old news. Should a finding for a separate time be listed too?
3. **A tank can't be replaced by one of another size.** Correcting it rewrites the past: a night in which the pump lifted 1,000 liters to Roof had no finding, and showed a leak of 152 once Roof's capacity was 1,100. Adding a tank instead leaves the old one, which can't be removed if it has levels. Roof's tests are then `cannot_tell` unless the old one is read too, even when the new one falls from 110 to 10 cm. And adding a 5,000 liter tank to Cistern makes case 3's leak vanish from June. Should tanks have dates?
4. **One apartment can pay for a whole truck.** With no meter on the mains or the pump, and one of two apartments metered at 12,000 liters, it pays all 1,800.00. The share isn't provisional, and `mains_uncounted` is the only warning.
5. **A resident can work out a neighbor's use.** With the second apartment of (4) metered at 7,345 liters, the first is shown `building_liters` of 19,345 beside its own 12,000. A new resident also sees the use of whoever lived there before.
6. **`holds` can rest on a few minutes.** Cistern is read at 22:00 and 22:10 at 150 cm, and at 06:01, a minute after the shutoff ends, at 100. The verdict is `holds`, and there's no finding. Only `from` and `to` show that it covers ten minutes. Should a test need a least length?
7. **Water that runs back down a pipe is called a leak.** With only the pump's pipe open, 1,000 liters drain from Roof to Cistern, as through a failed check valve. Roof is listed as a leak of at least 884, though the building lost nothing. Cistern's surplus is in the balance, but `/leaks` doesn't list surpluses.
8. **Some shares are final but doubtful.**
   - An apartment whose meter is replaced unread on June 29 pays for just the two days after, 48.00, and nothing says that the other 28 weren't counted.
   - A flat that's shut from May 31 at 11:00 to July 1 at 13:00, and read on those two days, 600 liters apart, pays 104.40 of June's truck. June's balance says that it drew exactly nothing.
   - Adding a second mains pipe, with no shutoff, changed a past month's share from 720.00 to 540.00.

## 2027-01-08, a second review, of 46c83ee
**No bug was found.** This looked where the review above didn't, again through the routes of the running server.

### What was tried
- Upgrades. The programs of 600f729 (before shutoffs) and 3bef651 (before centimeters) each filled a database with 60 buildings, and today's then migrated it. All 1,136 balances, shares and tests were as before, but for the added `least_liters_per_day`, as rules 8 and 12 ask.
- 200 buildings from a new simulation, with up to 12 sections, twin pipes, two tanks in a section, dials that often roll over, summer time's changes and a leap day. In 1,435 balances the true flows were within the bounds, and none of 1,125 findings was overstated. Each of 145 tests' leaks showed in periods from its own days to nearly a year. All 7,024 bills added up, and removing the shutoffs only moved liters between months.
- Two copies of the server on one database, with 240 pairs of writes that can't both stand. One of each pair was refused. Sixty callers entering one building's round were all served.
- Another building's ids under one's own building, in 25 kinds of request. One `Idempotency-Key` from a colleague, a stranger, a replaced token and a removed person. Cursors that were altered, or from another list.
- Towers of 6 to 50 sections with daily entries, and one with ten years of them. A year's balance took at most 4 seconds.

### For the owner to decide
Each was seen, and is within the written rules or a gap that they name, but could hurt a user. The worst are first. The numbers go on from the list above, and the building, dates and trucks are as there unless a case says otherwise.

9. **Fitting more meters can hide a steady leak, in a building of more than six sections.** Roof feeds eight risers, each a section with one flat, and the mains have no meter. The pump and the flats are read at midnight on each 1st of 2026. The pump counts 100,000 liters a month, and each flat 10,000. June to August shows a leak of at least 30,573 in Roof and the risers. Now give each riser's pipe a meter that's read on each 15th, and counts 10,000 a month. The same period has no finding, and every section has `can_balance: true`, though the readings that showed the leak are still there. With six risers, June's 10,521 vanishes likewise. NOTES.md allows that only some groups are tried, but no reply says when. Should more readings ever be able to lose a finding?
10. **A night's leak at the turn of a month is in neither month.** With every pipe shut on the night of June 30, Cistern falls from 150 to 100 cm. The test says `leak`, of at least 4,700 liters. June's balance and July's both have no finding and `can_balance: true`, so an installer who looks a month at a time never sees it. Should a period show a test that it only overlaps?
11. **Two tanks that are read a minute apart tell nothing.** Roof has a second tank like its first, and both fall from 150 to 10 cm in a night with every pipe shut. With the same times, that's a leak of at least 4,140 liters. With the second's times a minute later, as a phone would stamp them, it's `cannot_tell` with no reason given, and June has no finding. Should levels within one shut time count together?
12. **A reading that's too high goes straight into a final bill.** Two flats each draw 12,000 liters in June, the mains bring 20,000, and each pays 720.00 of a truck. With one's 64,000 typed as 640,000, they pay 1,764.00 and 36.00, and it isn't provisional. Only the balance shows the surplus, of 517,345 liters. Should shares warn when their month has one?
13. **A truck with no receipt can be entered twice.** The same tank, exact time, liters and bill, sent twice with no `Idempotency-Key`, are billed twice. In a sound building that also gave a leak of 5,771 liters. And one truck that fills two tanks can't have its receipt on both entries.
14. **A day's difference moves a truck between a flat and the common share.** Flat draws 12,000 liters in June, all from the mains, and 10,000 in July, when the mains are dry. It pays 981.81 of a truck on June 30, and all 1,800.00 of one on July 1.
15. **A small dial's whole turn is called a leak.** The pump's dial rolls over at 100,000 liters, and 120,000 pass in June, so it goes from 10,000 to 30,000. The mains and Flat both count 120,000. Cistern has a leak of at least 73,230, and Roof's matching surplus is only in the balance.
16. **A year can miss a brief loss that 90 days show.** A cistern and its two meters are read three times a day, and it loses 1,000 liters in one night with no shutoff. On twelve different dates, 30 and 90 days showed at least 496 liters, and the year showed nothing.
17. **`/leaks` can time out on a full page of ordinary buildings.** For 100 buildings of 10 sections and 40 flats, with daily entries, the usual 90 days took 85 seconds. A year got 504 after two minutes, and took 33 seconds with `limit=25`.
