# Reviews

## 2027-01-07, at dfbbc29

**No bug found.**

### What I tried

All of it went through a separate program that added the package with `stet add`.

- README.md's two examples, which print what it shows, and histories from each of the ticket's seven cases.
- 10,000 random provisions and histories, on six days each, against a day-by-day model of my own. They had every kind of clause, up to two clocks, events with several roles, and many ties. The edition, status, due date and clock states always agreed. I read each kind of printed line from 2,500 of them.
- 5,000 of those with no revocations, against the package as it was before the ticket. Rulings, timelines, lists and unknown events printed the same.
- The years 0 and 9999, spans of 2^56 days and months, short months during a pause, and names that aren't ASCII.
- A million events as exact repeats, as different names on one day, and as five of a clock's roles every day. Each took under 4 s.

### For the owner to decide

These follow NOTES.md or README.md, but could hurt a user. The worst is first. They use README.md's permit, applied for on 2024-02-01 and issued on 2024-12-01, whose unextended date is 2025-05-30. A revocation is *late* if it comes on or after that date.

1. **A renewal on the day of a late revocation leaves the permit with no time limit.** With extended on 2025-01-10, and both revoked and renewed on 2025-07-01, the renewal cures the lapse but starts no run. In 2035 the case is still listed on A, "with no sunset due". Renewed a day later, it's due to forfeit on 2025-12-29, and a renewal on the day of an ordinary lapse starts a run too. Should this one? (It's the third open question in NOTES.md.)
2. **A renewal before the lapse does nothing, and no reason mentions it.** With renewed on 2025-05-29, the case forfeits the next day. The same goes for extended on 2025-01-10, renewed on 2025-06-30 and revoked on 2025-07-01: it forfeits on 2025-07-01. Listing renewed as a restart too avoids both, and item 1. Should README.md's permit do that, or a reason say that the start didn't count?
3. **An extension on the day of a late revocation can give no time, and its reasons don't add up.** With extended on 2025-01-10, and both revoked and extended on 2025-07-01, one line says that the clock is due on 2025-07-01, and the next that adding 90 days makes it 2025-08-28. Neither names 2025-05-30, which it counted from. With no limit, extended on 2025-01-10 and 2025-03-01, and both revoked and extended on 2025-10-01, a line says that it "adds 90 days", and the case forfeits that same day.
4. **A late revocation forfeits a permit that's under appeal.** With extended on 2025-01-10, appealed on 2025-06-15 (74 days left) and revoked on 2025-07-01, it forfeits on 2025-07-01.
5. **A revocation can win a case its edition for good.** Issued on 2024-03-01 instead, and extended on 2024-04-01 and 2024-04-02, the case is due to forfeit on 2025-02-24. Revoked on 2024-12-15, it lapses before the forfeiture's window opens, and keeps A for good. Revoked on 2025-01-15, it forfeits that day, though its unextended date, 2024-08-28, was outside the window too.
6. **Two of the same event can count as one, with no reason given.** Two extensions on 2025-01-10 add 90 days, not 180. With appealed on 2025-02-01 and 2025-03-01, and decided on 2025-04-01 and 2025-12-01, the case forfeits on 2025-07-28, while the second appeal is open.
7. **`still_relying` is slow on a large rulebook,** even with short histories, since its time grows with the cases times the editions and provisions. With one clock to a provision, 50,000 cases of 10 events took 18 s under 520 editions, and 5,000 took 13 s under 3,650. 5,000 cases of 100 events took 65 s under 100 provisions.

## 2027-01-07, at ab7f07c

**One bug: a program that imports the package can't be released.** I found no wrong answer.

### Bug 1. `stet release` fails for README.md's first example

**Input.** Make a project with `stet new caller tool`, and delete its sample: src/rules.stet, src/main.tests and test/run.sh. Run `stet add DIR policy/editions`, put README.md's first example in src/main.stet unchanged, commit, and run `stet release`.

**The right answer** is a release, whose out/main prints README.md's four lines. SPEC.md asks for "a package that other programs import", and `stet build` isn't for shipping. The same steps do give that release with the package at 679728f, before the revocations ticket.

**What it did.** After about 90 s, it exited with 1 and built nothing:

```text
deps/policy.editions/rules.stet:121: not proved: no proof was found. The search got stuck where the function ends at line 123.
  It couldn't prove `not is_listed_by(self, event)` when `not result.has(event)`.
  32 more claims are held up by this one, with no other problem found so far: ...
The release wasn't built.
release: FAILED: the claim at deps/policy.editions/rules.stet:121 isn't proved.
```

- It fails the same way with `--fresh`, which uses no cache, and with `--thorough`. The caller's `stet prove` fails on that claim too. The example has no clocks, claims or `must` line.
- It also fails with the package at 5b1867d and 6dfc8fd, before the last pruning.
- These all pass, so they don't show it: `stet build` and `stet prove deps` in the caller, and `stet release` and `stet release demo/main.stet` in the package.

### What else I tried

I looked where the last review didn't, again through separate programs that added the package.

- 17,544 dates and spans against Python's calendar, around 1900, 2000, 2024 and 2100, each as a sunset, a clock, and a cure on its last day and a day late. All agreed.
- 5,444 random rulebooks of three provisions, lasting years, with dates crowded at the ends of months. I changed one thing at a time: shifted every year, gave events odd names, added 500 unknown events, reversed or doubled the clauses, ran each provision alone, and added a later edition. Nothing changed that shouldn't. A ruling's printed reasons were always its timeline's so far, and each was under the right period.
- 1,000 calls from tasks that share one rulebook, which gave the same answers as one at a time.
- Doubling the cases (to a million), editions, provisions, clocks, pauses, extensions and forfeitures, to compare times. Only item 9 stood out.
- The demo, and test/large.stet, whose jobs each took under 3 s.

### For the owner to decide

These follow NOTES.md or README.md, but could hurt a user. The worst is first. Items 1, 4 and 6 use the permit as in the last review.

1. **A clause can miss its clock with no warning.** If the clock is named lapse and the forfeiture says lapsed, the rules are accepted, `unknown_events` lists nothing, and the case keeps A after the clock has run out. So does a second provision that has the forfeiture but not its own copy of the clock.
2. **A `from` in a shared clause lets one edition's event end the next.** README.md suggests a `from` just after its example in which A and B share `notice`. With one of 2023-10-01 there, the notice of 2024-02-01 ends B too, on 2026-01-01, even for a case that signed up in 2025. With a shared opt-in, accepting on 2024-02-01 and again the next day gives up B as well as A.
3. **A repeal doesn't reach older cases.** NOTES.md says to add an edition for "no rule", and a sunset at replacement to "move everyone at once". If only the last real edition gets that sunset, a case on an earlier one is still held to it in 2030.
4. **Recording a lapse that the clock already counted forfeits again.** The clock runs out on 2025-05-30, and renewed on 2025-06-10 cures that. A lapsed that's entered on 2025-06-11 then forfeits A, while the new run goes on.
5. **The reasons leave out the event that decides a sunset.** A ruling says "due to sunset on 2024-05-01", and no line mentions the notice that set that date. Once the sunset falls, none gives the notice's date. An election to keep an edition isn't mentioned until the day of the sunset that it waives.
6. **An appeal that's never closed freezes the next permit.** With appealed on 2025-01-10, completed on 2025-02-01 and issued again on 2026-01-01, the new run still has 180 days left in 2035, and the list says "with no sunset due".
7. **An election that can never count is accepted.** With `Sunset { deadline: :replacement, unless: "elected", window: Window {} }`, the window opens on the day that it's too late. A case that elected both before and on that day lost its edition.
8. **Nothing is due until a case is grandfathered.** On the day before a sunset at replacement, the ruling says only "A (current)", and the list is empty. Only the timeline warns of it.
9. **Overlapping forfeitures of one event take quadratic time.** On 1,000 events, 200 such clauses took 0.9 s, and 800 took 14 s. Few rulebooks would have so many.
10. **A caller that says `must not panic` is refused,** with "`decide` may panic", though README.md says that no call does. I saw this at 679728f, since bug 1 now stops the release first.
11. **Names are printed as they are,** so a case's id with a line break in it can add a false line to a printed list.
