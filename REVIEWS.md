# Reviews

## 2027-01-08, of 373568f
**No bug was found.** All of this went through the routes of the running server.

### What was tried
- README.md's example and night's test, and the ticket's cases, though case 3 only in centimeters.
- 400 buildings from a simulation written for this review, with levels of both kinds, tolerances pushed to their ends, vague times, shutoffs, rollovers and replaced meters. The true flows and losses were within the bounds, none of 1,162 findings was overstated, each of 192 tests' leaks showed in the balance, and every bill added up.
- Odd times, numbers, names, receipts and periods, and paging through ties. None got a 500.
- No token, a wrong one, a resident's and another building's caretaker's, on 19 of the routes.
- Sixteen callers at once with one `Idempotency-Key`, one receipt or one quota, and a level racing a tank's correction. After a `kill -9` amid writes and a retry of them all, each was stored once.
- A year of ordinary buildings of 2 to 10 sections, which took at most 3 seconds each. The largest, in slow/year_of_shutoffs.py, took 45. A single day's leak in a year of daily entries was found all four times.

### For the owner to decide
Each was seen, and follows the rules as they're written, but could hurt a user. The worst are first. The building is the ticket's, with Cistern and Roof. Dates are in 2026, a night is from 22:00 to 06:00, and a truck is 10,000 liters for 1,800 pesos.

1. **A shutoff that's left unended moves a bill, with no warning.** June and July each have one truck, and 20,000 liters from the mains. Flat is read as June begins and as August does, 24,400 liters apart, and is shut on the night of June 10 with no `until`. It pays 1,464.00 for June and nothing for July, and neither month is provisional. With the `until`, it pays 715.86 and 748.08. Nothing is refused until a further reading, and README.md only warns of a false leak. Should a reading within an unended shutoff make the shares provisional?
2. **An old leak can hide a newer, faster one.** Roof falls from 128 to 64 cm on the night of June 10, with every pipe shut. On July 20, with the pump open, Cistern falls from 150 to 130 and Roof stays. July alone shows at least 1,584 liters, but June and July together show only June's 884, and Cistern has `can_balance: true`. Within one section, a week's leak of 242 liters a day likewise hid a later night's of 4,500 a day. An installer who mended the first would take it for old news. Should a finding for a separate time be listed too?
3. **A tank can't be replaced by one of another size.** Correcting it rewrites the past: a night in which the pump lifted 1,000 liters to Roof had no finding, and showed a leak of 152 once Roof's capacity was 1,100. Adding a tank instead leaves the old one, which can't be removed if it has levels. Roof's tests are then `cannot_tell` unless the old one is read too, even when the new one falls from 110 to 10 cm. And adding a 5,000 liter tank to Cistern makes case 3's leak vanish from June. Should tanks have dates?
4. **One apartment can pay for a whole truck.** With no meter on the mains or the pump, and one of two apartments metered at 12,000 liters, it pays all 1,800.00. The share isn't provisional, and `mains_uncounted` is the only warning.
5. **A resident can work out a neighbor's use.** With the second apartment of (4) metered at 7,345 liters, the first is shown `building_liters` of 19,345 beside its own 12,000. A new resident also sees the use of whoever lived there before.
6. **`holds` can rest on a few minutes.** Cistern is read at 22:00 and 22:10 at 150 cm, and at 06:01, a minute after the shutoff ends, at 100. The verdict is `holds`, and there's no finding. Only `from` and `to` show that it covers ten minutes. Should a test need a least length?
7. **Water that runs back down a pipe is called a leak.** With only the pump's pipe open, 1,000 liters drain from Roof to Cistern, as through a failed check valve. Roof is listed as a leak of at least 884, though the building lost nothing. Cistern's surplus is in the balance, but `/leaks` doesn't list surpluses.
8. **Some shares are final but doubtful.**
   - An apartment whose meter is replaced unread on June 29 pays for just the two days after, 48.00, and nothing says that the other 28 weren't counted.
   - A flat that's shut from May 31 at 11:00 to July 1 at 13:00, and read on those two days, 600 liters apart, pays 104.40 of June's truck. June's balance says that it drew exactly nothing.
   - Adding a second mains pipe, with no shutoff, changed a past month's share from 720.00 to 540.00.
