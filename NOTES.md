# Notes

## Rules that must always hold
1. At most one edition of a provision governs my case on any day.
2. Once I've forfeited my grandfathered status, whether by an event or by a clock, it returns only through an explicit reinstatement clause.
3. An event never changes my answer for the days before it happened.
4. I'm never held to an edition before it takes effect.
5. I don't lose my edition unless a sunset, an opt-in or a forfeiture in its clause says so.
6. My ruling, my timeline and the list of cases on old editions agree, in whatever order my history was written down.
7. An event outside a sunset's window never starts that sunset or waives it.
8. A clock never runs out until I've had its whole span since it last started or restarted, not counting paused days.
9. After a day with a start and no stop, my clock is running or paused.
10. A revocation never moves my run's date later, and never takes back an extension that's granted on its own day or afterwards.
11. Every date that a reason counts from or arrives at is the one that my answer really used.
12. A program that imports the package can be released.

## Other rules
These are the ones that neither SPEC.md nor README.md gives.

### Which edition governs
- To have each repeat of the trigger select again, name it as an opt-in too.
- To exempt the cases whose trigger is older than the provision, or to repeal a provision, add an edition that stands for "no rule".
- A case that opts in ahead of time moves on the new edition's effective date.
- A day goes in this order, however its events are listed: new editions, opt-ins made ahead of time, sunsets, forfeitures, opt-ins, reinstatements. So a forfeiture can be cured on its own day, and an edition can't be forfeited on the day of its sunset.
- Only the clause of the edition that a case holds applies to it. While it's forfeited, that's the edition that a reinstatement would give it.
- An opt-in or a forfeiture doesn't count before the case has an edition. A sunset's `after` and `unless` events do, if they're within any window that it has.
- A sunset whose deadline falls before the replacement waits for it, but its `unless` event still has to come before the deadline.
- A span of months that ends in a short month ends on its last day. A span that runs past the year 9999 never ends.
- Names are compared exactly, including case and spaces.

### Forfeitures
- A reinstatement's `within` includes its last day.
- Each forfeiture has its own time limit, so a second lapse doesn't extend the first one's.
- An event that breaks several clauses has to be cured under each.
- A forfeited case isn't listed as relying on an old edition, even if it could still be reinstated.

### Clocks
- A clock runs on the whole history, even before the trigger, and whatever edition the case holds.
- A clock's day goes in this order: running out; pauses' beginnings and endings; a stop, or else a restart if it's running, or else a start; a revocation; extensions, as listed; running out, if a revocation has left it no time, and then a start; and the day's delay, if it's paused. So a start on the day that one run ends by its date begins the next.
- A day with both of a pause's events leaves it as it was. A pause may begin before a run.
- An extension counts from the clock's date as it then stands, with the paused days so far. Each one in the list has its own count of uses, even if two share an event. Only a new run resets the counts, and an extension that didn't count uses nothing up.
- A revocation leaves even the restarts and paused days that came while the clock was running only by an extension.
- An extension is there to be revoked even if it added nothing, or a restart has since overtaken it. One that didn't count isn't, and nor is an earlier run's.
- When a revocation runs a clock out, any time to cure counts from the revocation's day.
- A run that's `:never_due` can still be stopped.

### Due dates
- A due date takes it that an open pause never ends.
- If several things fall on the due date, it goes by the first that takes the edition away: a sunset, then a forfeiture that isn't cured that day, then an opt-in.
- If several sunsets fall on one day, a ruling and the sunset's reason both go by the first that the edition lists and that isn't waived. If that one counts from no event, they give none.

### Reasons
- Of the events that change nothing, the reasons explain a missed window, a late cure and a repeated trigger. They're silent on an event that came before the case had an edition, one that only another edition's clause names (such as a sale on the day of the sunset), and a repeat of an event that a sunset has no window for, or that's within one.
- When the sunsets of the edition that a case holds name an event, and it comes outside the window of every one that names it, the reasons say that it doesn't count for that edition's sunset. It may still count in another role, or for another edition. On the day of a sunset, the case already holds the new edition.
- A sunset's reason has its countdown even if the sunset waited for the replacement. A waiver's reason has no countdown.
- When a sunset with a window falls, its printed reason says that only events within the window counted, and denies none outside it.
- While a clause has several uncured forfeitures, the reasons about cures speak only of the earliest. When a cure leaves others standing, they name the oldest.
- The reasons say that a cure is only "under one clause" while the forfeiting event, or an earlier one with its name, stands under another.
- On each day, the clocks' reasons come first, in the order of the clocks. A timeline has them even if no edition governs yet.
- A clock's reason gives its date just after that step, with the paused days so far. If it's paused with time left, the reason gives the days left instead, even for a revocation or an extension, since the date moves with each paused day.
- A restart or a revocation gets a reason even if the date stays the same. If a revocation finds the clock not running, or no extension to take back, its reason says that there was nothing to revoke.
- A run is said to pause when the first pause covers it, and to resume when none does. The reasons are silent on other beginnings and endings, and on a restart or a stop while the clock isn't running.
- Each start that doesn't count has its own reason, after the clock's others. On a day with a stop, it blames the stop, whether or not the clock was running. On a day that begins a run, no start is said not to count.
- If several events could start, restart, stop, pause or resume a run on one day, or revoke its extensions, the reason names the first that the clock lists.

### Refusals
- A refusal names the provision, and the edition, the clock and the event at fault where there is one. For a sunset's empty window, that event is its `after` event, or else its `unless` event.
- Apart from the flaws that README.md lists, a clause that can never apply is accepted, since one that several editions share may rightly be idle in some. So is an extension with a span of zero or a limit of 0, and a clock that no clause names.
