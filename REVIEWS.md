# Reviews

## 2027-01-09, at a16cf36

### Bugs

**1. On a full server, a short objection, complaint or reply gets 507 if it has an `Idempotency-Key`.**

- Input: start with `STET_MEMORY=256M`, with some open cases and a running trial. Have other associations file and revise until filings get 507, as test/memory.stet does. Then save 100 objections of 1,000 bytes with no key, so that memory stays over the line. Now an association that has notice and hasn't answered sends `PUT /cases/:id/answer`, with a UUID as its `Idempotency-Key` and `{"revision":1,"stance":"object","reason":"…"}`, whose reason is 500 bytes of plain text.
- Right answer: 200. README.md says that "an answer, a complaint or a reply whose reason has up to 1,000 bytes still gets in", and that a write can be retried safely under that header. NOTES.md's rule 8 promises the same, since the period runs on.
- What it did: 507 `{"error":"memory","message":"there's no room to save it"}`, on each of eight tries over 24 s, and the case showed no answer. The same request without the header got 200. With memory only just over the line, the first try got 507 and a later one could get in.

| With a key | Bytes of reason that got 507 | That got in |
|-|-|-|
| An association's first answer | 500, 1,000 | 400 |
| A complaint that cites no requirement | 500, 700, 830, 900, 1,000 | 400 |
| A reply to a complaint of the same length | 400, 500, 700, 830 | 900, 1,000 |

Each that was refused got in without the key.

### For the owner to decide

These aren't counted as bugs, and most look deliberate. I saw each happen. The paths are on README.md's example, with the street 2-4.

1. **Quiapo can still lose its ride with no stop named.** Cut 1-2-3-2-1 to 1-2-3-2. Junction 2 has no stop, so nobody can ride from Carriedo to any stop. The report calls that trip impossible, but `unserved_stops` is empty, and an approval that names nothing gets 200. Should a pick-up count only if the route goes on to another stop?
2. **A mistaken route hides a stop's loss, and then can't be struck off.** With 3-2-4 entered by mistake, cutting Tondo's route to 1-2-1 is approved with no stop named. Striking off 3-2-4 then gets 409, so the register goes on saying that Carriedo is served. This is NOTES.md's open question.
3. **Striking off can undo an association's hearing, and leaves no record.** Sampaloc has a running, renewed period. The clerk strikes off its route, Tondo revises to the very same path, and an approval gets 200 that day. The clerk can also replace Tondo's route with another path and number of vehicles, by registering one and striking off the other. Should the record say who struck off what?
4. **A replaced answer is gone.** One of Sampaloc's representatives objects, and another consents. The objection and its reason can no longer be read anywhere.
5. **An upheld complaint can be cleared in a day.** One is upheld on day 29 of 30, and the panel amends to the same vehicles for 1 day. Confirmation gets 200 on day 30, when it was due anyway. Is that "has run its course again"?
6. **A party can still rule.** A second account that's seated on the panel can approve the filer's case. The member who filed a case under the first release, once on the panel, can renew a period in it.
7. **A full server stops the hearing around the answer.** A renewal and a finding get 507. On a 256 MB server `POST /join` got 503, so an association with no account couldn't get one while its period ran.
8. **Two limits that take thousands of the longest texts.** With 5,988 complaints and replies pending against an association, its whole list of notices fails. That was a 500 here, on a busy machine, where README.md says 507. With 2,847 renewals in each of three open cases, registering a route that brings a new association into all three gets 413.

### What else I tried

None of this showed a bug.

- A model of my own over HTTP, on 25 random networks at three thresholds, with kills and restarts. It agreed on 907 reports, 635 attempts to strike off, 568 attempts to approve, 110 reversals, the lists of notices and trials, and the pages of cases and roads.
- Strangers, odd names and reasons, repeated fields, bad cursors, repeats under a key across a kill, closed accounts, and a member who takes the clerk's name.
- 200 rounds of filing, approving, withdrawing and striking off at the same time.
- In scenes, a complaint on a trial's last day, through its finding, amendment and confirmation, with restarts.
- A register at its quotas, with 1,000-junction paths, 15-digit junctions and 199 open cases. The slowest request took 0.74 s. A full server also restarts under the same memory limit.
- A data file cut in half. After a clean stop, the server refuses to start. After a kill, the store takes it for a torn write, logs that, and starts on what's left.

## 2027-01-09, at a36279b

A second review of the same code, so the bug above is still there.

### Bugs

**1. A full server stops taking short objections, complaints and replies after a few thousand, even with no `Idempotency-Key`.**

- Input: start with `STET_MEMORY=256M`, and lay a street from junction 0 to 1,000. Give 200 associations the route 0-1. Have 19 others each file 10 cases on 0-1-…-99, so that all 200 have notice of each, and have a trial running with one complaint. Have others file and revise until filings get 507, as test/memory.stet does. Then have the affected associations object, once to each case, with reasons of 1,000 bytes. After 2,437 of the 38,000 that they may make, one that hasn't answered sends `PUT /cases/:id/answer` with `{"revision":1,"stance":"object","reason":"Our riders"}`.
- Right answer: 200. README.md says that "an answer, a complaint or a reply whose reason has up to 1,000 bytes still gets in", and gives no limit on how many. NOTES.md's rule 8 promises the same, since the period runs on.
- What it did: 507 `{"error":"memory","message":"there's no room to save it"}`, on each of ten tries over a minute, and the notice showed no answer. A complaint of 10 bytes and a reply of 11 got 507 each time too. With 40 associations it began after about 3,350 objections, and with 900 at `512M` after about 5,600. After a restart, the three that I sent got in.

**2. On a full server with a large docket, no association can look up its notices.**

- Input: the server of bug 1, as soon as filings get 507 and before anyone has objected. Send `GET /associations/:id/notices`.
- Right answer: 200 with its 190 notices, which was 42 KB before the server filled. README.md says that a full server refuses writes, and that this list fails only past 73 MB. NOTES.md says that nothing is sent to an association, which has to look its notices up while its period runs.
- What it did: 503 `{"error":"unavailable","message":"the service is low on memory right now"}`, on each of ten tries over a minute, with no other caller. So did the list of an association that has no notices, which is 42 bytes. A restart didn't help. It's the same with 900 associations at `512M`, but with 40 at `256M` the list came. `/cases` and a single case could still be read.

**3. A large report sometimes gets 500 on an idle server, with the register inside its quotas.**

- Input: lay a street from junction 0 to 40,000, with a stop at each of the first 20,000, and add 1,000 associations. One runs 19000-…-19999, and files to move that route to 30000-…-30999. Register 1,399 more routes of 1,000 junctions for the others, starting at junctions 0 to 499. Ask 30 times, one request at a time, for `GET /cases/:id/impact` or the same `POST /previews`.
- Right answer: 200 with the report, every time. README.md says that a report works on a full register, and this one is smaller.
- What it did: 6 of the 30 got 500 `{"error":"over_cpu","message":"this needs more CPU time than a request's limit of 250 ms: ask for less at a time"}`, though there's no way to ask for less. With ten-digit junctions and 1,600 routes, 10 of 30 did. It happened at the sizes where a report took about a quarter of a second, so those depend on the machine: here at 1,200 to 1,600 routes, and never at 1,000 or, on an idle server, at 2,000. A retry can succeed.

### For the owner to decide

These aren't counted as bugs. I saw each happen, on README.md's example with the street 2-4.

1. **The clerk can withdraw our case and then strike off our route.** Striking it off gets 409 while the case is open. The clerk seats themselves as our representative, withdraws the case and gives the seat up, and striking off then gets 204. The case reads as if we had withdrawn it, since it shows no member. Should a withdrawal say who made it, and should the clerk be able to speak for an association?
2. **Nobody can ride to Quiapo any more, and no stop is named.** With only Tondo's route, change 1-2-3-2-1 to 3-2-1-2. Carriedo keeps its pick-up but loses its last arrival. The report calls the trip there impossible, but `unserved_stops` and `neighborhoods` are empty, and an approval that names nothing gets 200. This mirrors the first gap above.
3. **A mistyped length is hard to mend, though overlap is measured by it.** Correcting the street 2-3 gets 409 because Tondo's route uses it. Striking that route off to enter it again gets 409 too, because it's Carriedo's last. Should the clerk be able to correct a road that's in use?
4. **A batch of roads that changes nothing can get 409.** Send 4-5 as two-way at 900 m and then 5-4 as one-way at 950 m, in one batch, and register 4-5-4. Sending the same batch again gets `road_in_use`.
5. **A batch with two stops at one junction gets 204,** and only the second is kept.

### What else I tried

None of this showed a bug.

- Upgrades. I built the three earlier releases, and ran 24 random histories that began on one of them and went on under this one, some through all four. All 2,689 reads kept their answers across an upgrade, and no request got a 5xx.
- A restart with another threshold, period and clerk, and then a late notice, which kept the case's own terms. Bad settings, and a clerk who closes their account.
- The data folder moved, replaced or reached through a link, and a second server on it. Writes were refused, and none that had succeeded was lost.
- One representative sending 100,000 answers under fresh keys, and up to 32 callers asking for reports or sending refused filings. Another association's objection still got in, and so did a login on a full server.
- 1,950 running trials that share a road with one association, whose list of notices then took 1 s. 1,197 of the longest complaints, with replies and findings, read in pages.
- Ids of 60,000 bytes or with a NUL, extreme numbers in a request's path, invisible characters in names, and README.md's example as it's written.

I didn't move the clock, so none of this reached the end of a period or a trial.
