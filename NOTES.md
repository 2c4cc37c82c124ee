# Notes

## Open questions
- When does a clock run out, if a revocation takes its date back to a day that has already passed? The ticket says on that date, but that would change the answer for days before the revocation, against rule 3. So it runs out on the revocation's own day, even if it's paused, and any time to cure counts from then.
- What does an extension on the day of such a revocation add to? I took it that it still counts (rule 12), and adds to the date that has passed, not to that day. The clock runs out that day only if the sum isn't later.
- Should a revocation's or an extension's reason give a date for a paused clock that still has time left? I took "this goes for a paused clock too" to be about a date that has already come. With time left, the reason still gives the days left, since the date moves with each paused day.

## Rules that must always hold
1. At most one edition of a provision governs my case on any day.
2. Once I've forfeited my grandfathered status, it returns only through an explicit reinstatement clause.
3. An event never changes my answer for the days before it happened.
4. I'm never held to an edition before it takes effect.
5. I don't lose my edition unless a sunset, an opt-in or a forfeiture in its clause says so.
6. My ruling, my timeline and the list of cases on old editions agree, in whatever order my history was written down.
7. An event outside a sunset's window never starts that sunset or waives it.
8. A clock never runs out until I've had its whole span since it last started or restarted, not counting paused days.
9. When a clock has cost me my edition by forfeiture, only a reinstatement clause gives it back.
10. Rules with no clocks give the same answers, reasons and printed text as they did before there were clocks, except that they now date the event that sets or waives a sunset.
11. A revocation never moves my run's date later.
12. A revocation never takes back an extension that's granted on its own day or afterwards.
13. A program that imports the package can be released.
14. After a day with a start and no stop, my clock is running or paused.
15. Every date that a reason counts from or arrives at is the one that my answer really used.

## Other rules

### Which edition governs
- No edition governs before the trigger has happened.
- Only the earliest trigger selects. To have each repeat select again, name it as an opt-in too.
- A case whose trigger is older than the provision gets the first edition, from its effective date. To exempt such cases, or to repeal a provision, add an edition that stands for "no rule".
- If an edition is replaced and has no transition clause, its cases keep it for good. To move everyone at once, give it a sunset at its replacement.
- An opt-in takes the new edition. An election to keep the old one is written as a sunset with an `unless` event.
- A case can't adopt an edition before its effective date. It can opt in ahead of time, and then moves on that date.
- A day goes in this order, however its events are listed: new editions, opt-ins made ahead of time, sunsets, forfeitures, opt-ins, reinstatements. So a forfeiture can be cured on its own day, and an edition can't be forfeited on the day of its sunset.
- The same event twice on one day counts once.
- Only the clause of the edition that a case holds applies to it. While it's forfeited, that's the edition that a reinstatement would give it.
- An opt-in or a forfeiture doesn't count before the case has an edition. A sunset's `after` and `unless` events do, if they're within any window that it has.
- A span of months that ends in a short month ends on its last day. A span that runs past the year 9999 never ends.
- Names are compared exactly, including case and spaces.

### Sunsets
- A sunset with no window goes by the whole history, so an event that served one edition's sunset serves the next one's too.
- With a window, its `after` and `unless` events count only on days within it, including both ends. The window opens on the day that the sunset's own edition is replaced, unless it gives a `from`.
- The deadline counts from the first occurrence that counts. Until there is one, there's no deadline. An `unless` event has to come before the deadline too.
- A window limits the events, and not the sunset, which may fall after the window has closed.
- A sunset whose deadline falls before the replacement takes effect at the replacement. Its `unless` event still has to come before the deadline.
- A sunset's date is the first day without the old edition. A window's `through` and a reinstatement's `within` include their last day.

### Forfeitures
- A case that forfeited one edition isn't grandfathered on a later one. It follows each new edition of that provision until it's reinstated. A case that moved by a sunset or an opt-in forfeited nothing, and keeps the edition that it moved to as any other case would.
- Each forfeiture has its own time limit, so a second lapse doesn't extend the first one's.
- An event that breaks several clauses has to be cured under each.
- A reinstatement doesn't undo a sunset or an opt-in, and doesn't change the days for which the case was forfeited.
- A forfeited case isn't listed as relying on an old edition, even if it could still be reinstated.

### Clocks
- A clock runs on the whole history, even before the trigger, and whatever edition the case holds.
- A clock's day goes in this order: running out; pauses' beginnings and endings; a stop, or else a start, or else a restart; a revocation; extensions, as listed; running out, if a revocation has left it no time, and then a start; and the day's delay, if it's paused. So events on the date that it had overnight are too late for that run, though they may begin the next.
- A stop blocks a start on the same day, even if the clock wasn't running.
- A start does nothing to a running clock, so a restart on the same day still counts. One event may be both.
- A pause covers its first day, and not the day of its ending. A day with both events leaves it as it was. Pauses don't nest, so one ending closes a pause however often it began. A pause outlasts a run, and may begin before one.
- An extension counts from the clock's date as it then stands, with the paused days so far. Each one in the list has its own count of uses, even if two share an event. Only a new run resets the counts, and an extension that didn't count uses nothing up.
- A revocation takes back every extension that the run has had, so its date is the one that its start, restarts and paused days alone give it. That includes restarts and paused days that came while it was running only by an extension. Revoked extensions still count against their limits.
- An extension is there to be revoked even if it added nothing, or a restart has since overtaken it. One that didn't count isn't, and nor is an earlier run's.
- Running out is an event for that provision alone. A recorded event with the clock's name counts for the trigger and the clauses too, but doesn't affect the clock.
- A run whose date would be past the year 9999 never runs out, and its state is `:never_due`. It can still be stopped.

### Due dates
- A due date counts the clocks that will run out if nothing more is recorded. An open pause then never ends.
- If several things fall on the due date, it goes by the first that takes the edition away: a sunset, then a forfeiture that isn't cured that day, then an opt-in.
- If several sunsets fall on one day, a ruling and the sunset's reason both go by the first that the edition lists and that isn't waived. If that one counts from no event, they give none.
- A ruling's or a list entry's `sunset` is its due date if that's a sunset, and otherwise none.

### Reasons
- Of the events that change nothing, the reasons explain a missed window, a late cure and a repeated trigger. They're silent on an event that came before the case had an edition, one that only another edition's clause names (such as a sale on the day of the sunset), and a repeat of an event that a sunset has no window for, or that's within one.
- When the sunsets of the edition that a case holds name an event, and it comes outside the window of every one that names it, the reasons say that it doesn't count for that edition's sunset. It may still count in another role, or for another edition. On the day of a sunset, the case already holds the new edition.
- A sunset's reason gives the occurrence that its deadline counted from even if the sunset waited for the replacement. A waiver's reason gives the earliest event within any window, and not what the waived deadline counted from.
- When a sunset with a window falls, its printed reason says that only events within the window counted, and denies none outside it.
- While a clause has several uncured forfeitures, the reasons about cures speak only of the earliest. When a cure leaves others standing, they name the oldest.
- The reasons say that a cure is only "under one clause" while the forfeiting event, or an earlier one with its name, stands under another.
- On each day, the clocks' reasons come first, in the order of the clocks. A timeline has them even if no edition governs yet.
- A clock's reason gives its date just after that step, or if it's paused with time left, the days left. A restart or a revocation gets a reason even if the date stays the same. A date that has already come includes that day's own, and for a paused clock it includes the paused days so far.
- If a revocation finds the clock not running, or no extension to take back, a reason says that there was nothing to revoke.
- A run is said to pause when the first pause covers it, and to resume when none does. The reasons are silent on other beginnings and endings, and on a restart or a stop while the clock isn't running.
- On a day that begins no run, each start gets its own reason, after the clock's others, unless it's also a restart that counts. If the clock was running and the day has a stop, the reason is the stop. On a day that begins a run, no start is said not to count.
- If several events could start, restart, stop, pause or resume a run on one day, or revoke its extensions, the reason names the first that the clock lists.

### Refusals
- A sunset whose `unless` is its own `after` event is refused, whatever its span or window. The refusal names the provision, the edition and the event.
- A sunset's window that closes before it opens is refused, as any other is. The refusal names the sunset's `after` event, or else its `unless` event, or if it has neither, just the edition.
- A clock is refused if it has a span of zero, no start, another clock's name in that provision, an event that both starts and stops it, a pause whose two events are the same, or an event with the name of any clock in that provision. The refusal names the provision, the clock, and any event at fault.
- Apart from those, an opt-in's or a forfeiture's empty window, and a forfeiture that cures itself, a clause that can never apply is accepted, since one that several editions share may rightly be idle in some. So is an extension with a span of zero or a limit of 0, and a clock that no clause names.
