# Reviews

## 2027-01-09, at a16cf36

### Bugs

**1. On a full server, a short objection, complaint or reply gets 507 if it has an `Idempotency-Key`.**

- Input: start with `STET_MEMORY=256M`, with some open cases and a running trial. Have other associations file and revise until filings get 507, as test/memory.stet does. Then save 100 objections of 1,000 bytes with no key, so that memory stays over the line. Now an association that has notice and hasn't answered sends `PUT /cases/:id/answer`, with a UUID as its `Idempotency-Key` and `{"revision":1,"stance":"object","reason":"…"}`, whose reason is 500 bytes of plain text.
- Right answer: 200. README.md says that "an answer, a complaint or a reply whose reason has up to 1,000 bytes still gets in", and that a write can be retried safely under that header. NOTES.md's rule 8 promises the same, since the period runs on.
- What it did: 507 `{"error":"memory","message":"there's no room to save it"}`, on each of eight tries over 24 s, and the case showed no answer. The same request without the header got 200. With memory only just over the line, the first try got 507 and a later one could get in.

| With a key | Bytes of reason that got 507 | That got in |
|-|-|-|
| An association's first answer | 500, 1,000 | 400 |
| A complaint that cites no requirement | 500, 700, 830, 900, 1,000 | 400 |
| A reply to a complaint of the same length | 400, 500, 700, 830 | 900, 1,000 |

Each that was refused got in without the key.

### For the owner to decide

These aren't counted as bugs, and most look deliberate. I saw each happen. The paths are on README.md's example, with the street 2-4.

1. **Quiapo can still lose its ride with no stop named.** Cut 1-2-3-2-1 to 1-2-3-2. Junction 2 has no stop, so nobody can ride from Carriedo to any stop. The report calls that trip impossible, but `unserved_stops` is empty, and an approval that names nothing gets 200. Should a pick-up count only if the route goes on to another stop?
2. **A mistaken route hides a stop's loss, and then can't be struck off.** With 3-2-4 entered by mistake, cutting Tondo's route to 1-2-1 is approved with no stop named. Striking off 3-2-4 then gets 409, so the register goes on saying that Carriedo is served. This is NOTES.md's open question.
3. **Striking off can undo an association's hearing, and leaves no record.** Sampaloc has a running, renewed period. The clerk strikes off its route, Tondo revises to the very same path, and an approval gets 200 that day. The clerk can also replace Tondo's route with another path and number of vehicles, by registering one and striking off the other. Should the record say who struck off what?
4. **A replaced answer is gone.** One of Sampaloc's representatives objects, and another consents. The objection and its reason can no longer be read anywhere.
5. **An upheld complaint can be cleared in a day.** One is upheld on day 29 of 30, and the panel amends to the same vehicles for 1 day. Confirmation gets 200 on day 30, when it was due anyway. Is that "has run its course again"?
6. **A party can still rule.** A second account that's seated on the panel can approve the filer's case. The member who filed a case under the first release, once on the panel, can renew a period in it.
7. **A full server stops the hearing around the answer.** A renewal and a finding get 507. On a 256 MB server `POST /join` got 503, so an association with no account couldn't get one while its period ran.
8. **Two limits that take thousands of the longest texts.** With 5,988 complaints and replies pending against an association, its whole list of notices fails. That was a 500 here, on a busy machine, where README.md says 507. With 2,847 renewals in each of three open cases, registering a route that brings a new association into all three gets 413.

### What else I tried

None of this showed a bug.

- A model of my own over HTTP, on 25 random networks at three thresholds, with kills and restarts. It agreed on 907 reports, 635 attempts to strike off, 568 attempts to approve, 110 reversals, the lists of notices and trials, and the pages of cases and roads.
- Strangers, odd names and reasons, repeated fields, bad cursors, repeats under a key across a kill, closed accounts, and a member who takes the clerk's name.
- 200 rounds of filing, approving, withdrawing and striking off at the same time.
- In scenes, a complaint on a trial's last day, through its finding, amendment and confirmation, with restarts.
- A register at its quotas, with 1,000-junction paths, 15-digit junctions and 199 open cases. The slowest request took 0.74 s. A full server also restarts under the same memory limit.
- A data file cut in half. After a clean stop, the server refuses to start. After a kill, the store takes it for a torn write, logs that, and starts on what's left.
