# Notes

## Open questions about the spec

None.

## Rules that must always hold

1. If my association's overlap passes the threshold, we get our whole response period before the panel rules, even if it was a revision or another route's change that brought us in. Nothing shortens our period, and the panel never rules while it runs, renewed or not.
2. A jeepney that goes the other way along our road never counts as overlapping us.
3. My stop never loses its last ride to another stop, its last ride from one, its last route or the last that picks up there, unless the panel names that stop in a ruling. That goes for reversing a trial too, and the clerk can't strike such a route off.
4. Only we answer for our association, while our period runs, and nobody removes our answer. Our consent counts only for the revision that we gave it to.
5. A route's path and vehicles change only by the panel's ruling, and only as that says. A route leaves the register only by a ruling, or by the clerk striking it off. A reversal puts back exactly what ran before.
6. A trial isn't confirmed before it has run its course, and a closed case stays closed and on the record.
7. Only we file a case about our route, and only we revise or withdraw it.
8. However much other associations file, we can still look up our notices, and save a short objection while our period runs, a short complaint while a trial runs, and a short reply to a complaint against us, with or without an idempotency key. Memory is finite, so one limit remains: beyond the room for one short answer to each notice, only 15% of it is sure to be free, which holds about 70 short complaints or replies for each MB. README.md says what else can take that.
9. Nobody rules on a case in which they spoke for a party, or renews a period in it. A complaint or a reply is speaking, and a finding or an amendment is a ruling.
10. A trial is never confirmed while our complaint is pending. If ours is upheld, the trial isn't confirmed until it has been amended and has run its course again.
11. The panel makes no finding on a complaint against us until we've replied, or have had our whole period to.
12. No amendment shortens a trial, changes its path, or allows more vehicles than were asked for.
13. Only we complain or reply for our association, and no complaint, reply or finding is ever changed or removed.
14. Our route is never struck off while our case about it is under way, or once the panel has confirmed it.

## Other rules

**The network**
- Every route through a stop's junction serves that stop, in either direction.
- Sending a road or a stop again corrects it, but a road keeps its length while a route or an open case uses it. A stop can't be removed.
- The clerk can register a route that already runs at any time, with no hearing, but can't edit one. To mend a mistake, they register the right route and then strike off the wrong one.
- No case can ask to close a route. The only ruling that removes one is the reversal of a new route's trial.
- A confirmation bars striking off its route for good, whatever becomes of later cases about it.
- Nothing records who struck a route off, or what it was. A closed case about it keeps its id.
- Names that differ only in case or in spaces at either end are the same association or neighborhood.

**Measuring**
- The threshold is 25%, unless the operator sets another. An association passes it if its routes together share that much of the proposed path, or if the proposed path covers that much of any one of its routes. Reaching it exactly counts.
- A road that a path travels twice in one direction counts once. Meeting at a junction isn't overlap.
- The applicant's own routes give it no notice.
- During a trial, an association's overlap counts both its trial path and the one that a reversal would bring back. Only the trial path serves stops.
- A stop's load is all the vehicles of the routes that call there, each route counted once. Crowding informs the panel, and blocks nothing.
- A trip is an ordered pair of stops, whatever its ridership. Passengers transfer only at stops, as often as they need, and stay on through the terminal of a path that ends where it began.
- An impact report is worked out from the register as it is now, with the vehicles that were asked for, or for a trial those that it now allows. A closed case has none.

**Hearings**
- A member has at most one seat, and the clerk may sit on the panel. Any one panelist enters the panel's ruling.
- A route has one case at a time, from its filing to the end of its trial. A new route takes its case's title as its name.
- A case keeps the threshold and the period that were set when it was filed.
- Nothing is sent to an association, which has to look its notices up. Its period is 15 calendar days unless the operator sets another, and runs even if it has no representative.
- A revision restarts everyone's period, and answers and renewals don't carry over to it. An association that it no longer affects has no notice of it, and isn't waited for.
- If the clock has been set back, a renewal leaves a period that ends later as it is. It still counts as one of the three.
- The panel never rules early, even once everyone has answered.
- An association that a registration or a trial brings over the threshold gets notice of each open case at that moment. A notice stands even if the overlap later goes away, as when the route is struck off. Its association can still answer, and complain about the trial.
- Silence is neither consent nor objection, and an objection isn't a veto. If nobody is affected, the panel may rule at once.
- The applicant can revise or withdraw until the panel rules.
- The panel may allow fewer vehicles than were asked for, but not more. Its other requirements are recorded for complaints to cite, and not enforced.
- A trial starts at its approval, and lasts 1 to 365 days from that or from any amendment, whichever ends last. It can be reversed early. Once its time is up, it runs on until the panel rules.
- Having spoken in a case goes by the account. Holding a party's seat without filing, revising, answering, complaining or replying doesn't count.
- No password can be changed.
- A member who closes their account loses their seat. Their answers, complaints, replies and rulings stay, under their id.

**Trials**
- An association's standing to complain is judged before the case's stage, on the latest revision. So one without it gets 403 even when the case isn't on trial.
- Standing by overlap lasts only as long as the overlap does. A complaint that was already made stays pending.
- An association that has three complaints pending still has the trial among its `trials`.
- Whether an amendment followed a finding goes by the order in which they were made, whatever the clock said. Any amendment counts, even one to the same conditions, and it counts for every complaint that was upheld before it.
- An amendment replaces all the conditions, so one that leaves out `requirements` has none. It decides no complaint.
- A refused confirmation names the oldest complaint that's in the way, unless the trial's time is still running.

**Quotas**
- 200,000 roads, 20,000 stops, 1,000 associations, and 2,000 routes with 30 for one association. A case for a route beyond those can be filed and heard, but not approved.
- 200 open cases. One association can have 10 open and 1,000 in all. A case has up to 20 revisions, and an association can revise 1,000 times in all. After that, it can still withdraw a case and file another. These quotas never renew.
- A path has up to 1,000 junctions, a road 100 km, and a route 10,000 vehicles. A name has up to 120 characters, a reason 2,000, and an approval or an amendment 20 requirements. A batch of roads or stops has up to 1 MiB.
