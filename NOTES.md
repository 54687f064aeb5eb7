# Notes

## Open questions about the spec

- **What is the threshold, and what is it a share of?** The spec gives neither. It's 25% unless the operator sets another, and reaching it exactly counts. An association passes it if its routes together share that much of the proposed path, or if the proposed path covers that much of any one of its routes. Without the second test, a long route could swallow a short one unheard.
- **How long is the response period?** 15 calendar days, unless the operator sets another.
- **Does a revision restart the period for those who already had notice?** Yes. They answered a different proposal, so their answers don't carry over either.
- **May the panel rule early once everyone has answered?** No. The spec says "full", and an answer can be changed until the period ends.

## Rules that must always hold

1. If my association's overlap passes the threshold, we get our whole response period before the panel rules, even if it was a revision or another route's change that brought us in.
2. A jeepney that goes the other way along our road never counts as overlapping us.
3. My stop never loses its last route unless the panel names that stop in a ruling. That goes for reversing a trial too.
4. Only we answer for our association, and our consent counts only for the revision that we gave it to.
5. A route on the register changes only by the panel's ruling, and a reversal puts back exactly what ran before.
6. A trial isn't confirmed before it has run its course, and a closed case stays closed.
