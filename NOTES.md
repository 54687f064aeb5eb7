# Notes

## Open questions about the spec

None.

## Rules that must always hold

1. If my association's overlap passes the threshold, we get our whole response period before the panel rules, even if it was a revision or another route's change that brought us in. Nothing shortens our period, and the panel never rules while it runs, renewed or not, even once everyone has answered.
2. A jeepney that goes the other way along our road never counts as overlapping us.
3. My stop is never left unserved unless the panel names it in a ruling, and that goes for reversing a trial too. A stop is unserved once it loses its last ride to another stop, its last ride from one, its last route or the last that picks up there.
4. Our route's path and vehicles change only by the panel's ruling, and only as that says, so a reversal puts back exactly what ran before. Our route leaves the register only by a ruling, or by the clerk striking it off. The clerk can't do that while our case about it is under way, or ever again once the panel has confirmed it, or if it would leave a stop unserved.
5. Only we speak for our association. Nobody else files, revises or withdraws a case about our route, or answers, complains or replies for us. We answer while our period runs, and our consent counts only for the revision that we gave it to.
6. Nobody rules on a case in which they spoke for a party, or renews a period in it. A complaint or a reply is speaking, and a finding or an amendment is a ruling.
7. The panel makes no finding on a complaint against us until we've replied, or have had our whole period to.
8. No amendment shortens a trial, changes its path, or allows more vehicles than were asked for.
9. A trial isn't confirmed before it has run its course, or while our complaint is pending. If ours is upheld, the trial isn't confirmed until it has been amended and has run its course again.
10. The record stands. A closed case stays closed and on the record, nobody removes our answer, and no complaint, reply or finding is ever changed or removed.
11. However much other associations file, we can still look up our notices, and save a short objection while our period runs, a short complaint while a trial runs, and a short reply to a complaint against us, with or without an idempotency key. Memory is finite, so one limit remains, which README.md gives.

## Other rules

**The network**
- Every route through a stop's junction serves that stop, in either direction.
- Sending a road or a stop again corrects it, but a road keeps its length while a route or an open case uses it.
- Nothing records who struck a route off, or what it was. A closed case about it keeps its id.
- Names that differ only in case or in spaces at either end are the same association or neighborhood.

**Measuring**
- An association passes the threshold if its routes together share that much of the proposed path, or if the proposed path covers that much of any one of its routes. Reaching it exactly counts.
- A road that a path travels twice in one direction counts once. Meeting at a junction isn't overlap.
- During a trial, an association's overlap counts both its trial path and the one that a reversal would bring back. Only the trial path serves stops.
- A stop's load is all the vehicles of the routes that call there, each route counted once. Crowding informs the panel, and blocks nothing.
- A trip is an ordered pair of stops, whatever its ridership. Passengers transfer only at stops, as often as they need, and stay on through the terminal of a path that ends where it began.
- An impact report is worked out from the register as it is now, with the vehicles that were asked for, or for a trial those that it now allows. A closed case has none.

**Hearings**
- A member has at most one seat, and the clerk may sit on the panel. Any one panelist enters the panel's ruling.
- A new route takes its case's title as its name.
- A case keeps the threshold and the period that were set when it was filed.
- A period counts calendar days, and runs even if its association has no representative.
- A revision restarts everyone's period, and answers and renewals don't carry over to it. An association that it no longer affects has no notice of it.
- If the clock has been set back, a renewal leaves a period that ends later as it is. It still counts as one of the three.
- Silence is neither consent nor objection, and an objection isn't a veto.
- The applicant can revise or withdraw until the panel rules.
- A member who closes their account loses their seat. Their answers, complaints, replies and rulings stay, under their id.

**Trials**
- A trial starts at its approval, and `trial_days` is 1 to 365. Once its time is up, it runs on until the panel rules.
- The panel's requirements are recorded for complaints to cite, and not enforced.
- An association's standing to complain is judged before the case's stage, on the latest revision. So one without it gets 403 even when the case isn't on trial.
- A complaint stays pending even if its association then loses its standing.
- An association that has three complaints pending still has the trial among its `trials`.
- Whether an amendment followed a finding goes by the order in which they were made, whatever the clock said. Any amendment counts, even one to the same conditions, and it counts for every complaint that was upheld before it.
- An amendment that leaves out `requirements` has none. It decides no complaint.
- A refused confirmation names the oldest complaint that's in the way, unless the trial's time is still running.

**Quotas**
- The register holds 200,000 roads, 20,000 stops, 1,000 associations, and 2,000 routes with 30 for one association. A case for a route beyond those can be filed and heard, but not approved.
- 200 cases can be open. One association can have 10 open and 1,000 in all. A case has up to 20 revisions, and an association can revise 1,000 times in all. After that, it can still withdraw a case and file another. These quotas never renew.
- A path has up to 1,000 junctions, a road 100 km, and a route 10,000 vehicles. A name has up to 120 characters, a reason 2,000, and an approval or an amendment 20 requirements. A batch of roads or stops has up to 1 MiB.
