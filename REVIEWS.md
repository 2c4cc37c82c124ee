# Reviews

## 2027-01-07, at dfbbc29

**No bug found.**

### What I tried

All of it went through a separate program that added the package with `stet add`.

- README.md's two examples, which print what it shows, and histories from each of the ticket's seven cases.
- 10,000 random provisions and histories, on six days each, against a day-by-day model of my own. They had every kind of clause, up to two clocks, events with several roles, and many ties. The edition, status, due date and clock states always agreed. I read each kind of printed line from 2,500 of them.
- 5,000 of those with no revocations, against the package as it was before the ticket. Rulings, timelines, lists and unknown events printed the same.
- The years 0 and 9999, spans of 2^56 days and months, short months during a pause, and names that aren't ASCII.
- A million events as exact repeats, as different names on one day, and as five of a clock's roles every day. Each took under 4 s.

### For the owner to decide

These follow NOTES.md or README.md, but could hurt a user. The worst is first. They use README.md's permit, applied for on 2024-02-01 and issued on 2024-12-01, whose unextended date is 2025-05-30. A revocation is *late* if it comes on or after that date.

1. **A renewal on the day of a late revocation leaves the permit with no time limit.** With extended on 2025-01-10, and both revoked and renewed on 2025-07-01, the renewal cures the lapse but starts no run. In 2035 the case is still listed on A, "with no sunset due". Renewed a day later, it's due to forfeit on 2025-12-29, and a renewal on the day of an ordinary lapse starts a run too. Should this one? (It's the third open question in NOTES.md.)
2. **A renewal before the lapse does nothing, and no reason mentions it.** With renewed on 2025-05-29, the case forfeits the next day. The same goes for extended on 2025-01-10, renewed on 2025-06-30 and revoked on 2025-07-01: it forfeits on 2025-07-01. Listing renewed as a restart too avoids both, and item 1. Should README.md's permit do that, or a reason say that the start didn't count?
3. **An extension on the day of a late revocation can give no time, and its reasons don't add up.** With extended on 2025-01-10, and both revoked and extended on 2025-07-01, one line says that the clock is due on 2025-07-01, and the next that adding 90 days makes it 2025-08-28. Neither names 2025-05-30, which it counted from. With no limit, extended on 2025-01-10 and 2025-03-01, and both revoked and extended on 2025-10-01, a line says that it "adds 90 days", and the case forfeits that same day.
4. **A late revocation forfeits a permit that's under appeal.** With extended on 2025-01-10, appealed on 2025-06-15 (74 days left) and revoked on 2025-07-01, it forfeits on 2025-07-01.
5. **A revocation can win a case its edition for good.** Issued on 2024-03-01 instead, and extended on 2024-04-01 and 2024-04-02, the case is due to forfeit on 2025-02-24. Revoked on 2024-12-15, it lapses before the forfeiture's window opens, and keeps A for good. Revoked on 2025-01-15, it forfeits that day, though its unextended date, 2024-08-28, was outside the window too.
6. **Two of the same event can count as one, with no reason given.** Two extensions on 2025-01-10 add 90 days, not 180. With appealed on 2025-02-01 and 2025-03-01, and decided on 2025-04-01 and 2025-12-01, the case forfeits on 2025-07-28, while the second appeal is open.
7. **`still_relying` is slow on a large rulebook,** even with short histories, since its time grows with the cases times the editions and provisions. With one clock to a provision, 50,000 cases of 10 events took 18 s under 520 editions, and 5,000 took 13 s under 3,650. 5,000 cases of 100 events took 65 s under 100 provisions.
