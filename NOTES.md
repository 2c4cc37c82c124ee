# Notes

## Open questions
SPEC.md is silent on these. Each has the answer that the package gives today.

1. **Can a case that forfeited one edition be grandfathered on a later one?** No. "Returns only through an explicit reinstatement clause" is read strictly, so the case follows each new edition of that provision until it's reinstated. A case that moved by a sunset or an opt-in forfeited nothing, and keeps the edition that it moved to as any other case would.
2. **What if an edition is replaced and has no transition clause?** Its cases keep it for good, since the trigger's date selects the edition. To move everyone at once, give it a sunset at its replacement.
3. **Does a case opt in to the new edition, or to keeping the old one?** An opt-in takes the new one. An election to keep the old one is written as a sunset with an `unless` event.
4. **Can a case adopt an edition before its effective date?** No. It can opt in ahead of time, and then moves on that date.
5. **What governs before the trigger has happened?** No edition does.
6. **Should an event that served one edition's sunset serve the next one's too?** It does, since `after` and `unless` go by the event's first occurrence in the whole history. If A and B each end 90 days after "notice", a notice about A in 2024 ends B on the day that it's replaced in 2026, with no new notice. Likewise, an election to keep A waives a sunset of B. To avoid that, give each edition's event its own name. The alternative is to count only events since the case got the edition, which would leave out a permit that came before the trigger.
7. **Should the reasons explain every event that changed nothing?** They explain a missed window, a late cure and a repeated trigger. They're silent on an event that came before the case had an edition, one that only another edition's clause names (such as a sale on the day of the sunset), and a repeat of a sunset's event. The alternative is a line for each, which would lengthen every ruling.
8. **Should every clause that can never apply be refused?** Only an empty window and a forfeiture that cures itself are. A window that closes before its edition takes effect is accepted, and so is a sunset whose `unless` is its own `after` event, which waives it whenever the span isn't zero. The alternative is to refuse those too, which would stop some rules that load today.

## Rules that must always hold
1. At most one edition of a provision governs my case on any day.
2. Once I've forfeited my grandfathered status, it returns only through an explicit reinstatement clause.
3. An event never changes my answer for the days before it happened.
4. I'm never held to an edition before it takes effect.
5. I don't lose my edition unless a sunset, an opt-in or a forfeiture in its clause says so.
6. My ruling, my timeline and the list of cases on old editions agree, in whatever order my history was written down.

## Other rules
- Only the earliest trigger selects. To have each repeat select again, name it as an opt-in too.
- A case whose trigger is older than the provision gets the first edition, from its effective date. To exempt such cases, or to repeal a provision, add an edition that stands for "no rule".
- A day goes in this order, however its events are listed: new editions, opt-ins made ahead of time, sunsets, forfeitures, opt-ins, reinstatements. So a forfeiture can be cured on its own day, and an edition can't be forfeited on the day of its sunset.
- The same event twice on one day counts once.
- Only the clause of the edition that a case holds applies to it. While it's forfeited, that's the edition that a reinstatement would give it.
- An opt-in or a forfeiture doesn't count before the case has an edition. A sunset's `after` and `unless` events do.
- A sunset whose deadline falls before the replacement takes effect at the replacement. Its `unless` event still has to come before the deadline.
- A sunset's date is the first day without the old edition. A window's `through` and a reinstatement's `within` include their last day.
- A span of months that ends in a short month ends on its last day. A span that runs past the year 9999 never ends.
- Each forfeiture has its own time limit, so a second lapse doesn't extend the first one's.
- While a clause has several uncured forfeitures, the reasons about cures speak only of the earliest. When a cure leaves others standing, they name the oldest.
- An event that breaks several clauses has to be cured under each. The reasons say that a cure is only "under one clause" while that event, or an earlier one with its name, stands under another.
- A reinstatement doesn't undo a sunset or an opt-in, and doesn't change the days for which the case was forfeited.
- A forfeited case isn't listed as relying on an old edition, even if it could still be reinstated.
- Names are compared exactly, including case and spaces.
