# Jeepney route change hearings

Jeepneys are shared passenger vehicles that run fixed routes. This HTTP service lets a federation of their drivers' associations settle a change to a route. It works out which associations may object and which neighborhoods would lose their ride, and then carries the change through a hearing.

The federation's **clerk** enters the streets, stops, associations and existing routes, strikes off a route that was entered by mistake, and gives members their seats. An association's **representative** files a case, and each affected association gets a period in which to consent or object. The **panel** then rejects the case, or approves a trial on conditions. Associations can complain about the trial, the applicant replies, and the panel makes a finding on each complaint. It may amend the conditions, and in the end confirms or reverses the trial. Anyone who signs up can read the record.

## A first hearing

Build the server and start it. It keeps its data in the folder `data`, which should be new for this example.

    stet build
    CLERK_NAME=clerk CLERK_PASSWORD='a long password' tmp/main

Run the rest in another terminal, under bash or sh, with curl 7.82 or later. First the clerk logs in, and two members sign up.

    api=127.0.0.1:8080
    field() { sed "s/.*\"$1\":\"\([^\"]*\)\".*/\1/"; }
    enter() { curl -s $api$1 --json '{"name":"'$2'","password":"a long password"}'; }
    call() { curl -s -w '\n' -H "Authorization: Bearer $(echo "$1" | field token)" -X $2 $api$3 ${4:+--json "$4"}; }

    clerk=$(enter /login clerk)
    ana=$(enter /join ana)
    ben=$(enter /join ben)

The clerk enters a street with two stops, and the Tondo association with its route. They then seat Ana as Tondo's representative, and Ben on the panel.

    call "$clerk" POST /roads '{"roads":[{"from":1,"to":2,"metres":900,"two_way":true},
                                         {"from":2,"to":3,"metres":600,"two_way":true}]}'
    call "$clerk" POST /stops '{"stops":[{"junction":1,"name":"Pritil","neighborhood":"Tondo","capacity":40},
                                         {"junction":3,"name":"Carriedo","neighborhood":"Quiapo","capacity":40}]}'
    tondo=$(call "$clerk" POST /associations '{"name":"Tondo Drivers"}' | field id)
    route=$(call "$clerk" POST /routes '{"association":"'$tondo'","name":"Pritil-Quiapo",
                                         "path":[1,2,3,2,1],"vehicles":30}' | field id)

    call "$clerk" PUT /seats/$(echo "$ana" | field id) '{"role":"representative","association":"'$tondo'"}'
    call "$clerk" PUT /seats/$(echo "$ben" | field id) '{"role":"panel"}'

Ana files a case to cut the route short, and Ben asks what that would do.

    case=$(call "$ana" POST /cases '{"title":"Turn back early","route":"'$route'","path":[1,2,1],
                                     "vehicles":45,"reason":"Few ride to Quiapo"}' | field id)
    call "$ben" GET /cases/$case/impact

The report names stops 1 and 3 as unserved, since nobody could ride between them. It says that Tondo and Quiapo lose all service, that two trips become impossible, and that Pritil would be crowded.

An association whose routes overlap the new path would now have 15 days to consent or object. There's none here, so the panel may rule at once. Ben approves a trial with fewer vehicles. His ruling has to name both stops, or it gets 409.

    call "$ben" POST /cases/$case/approval '{"revision":1,"reason":"Worth a try","unserved_stops":[1,3],
                                             "conditions":{"vehicles":20,"trial_days":30}}'
    call "$ana" GET /routes/$route

The case's `status` is now `on_trial`, and the route runs 1-2-1 with 20 vehicles. The panel can reverse the trial at any time, or confirm it after 30 days.

## The API

Bodies are JSON, and `?` marks a field that can be left out. A `path` lists junctions in the order of travel, so a round trip lists both ways. A refusal looks like `{"error":"period_running","message":"…"}`. A write can be retried safely under an `Idempotency-Key` header. A repeat gets the first response, or 409 `already_done` if that was too long to keep, which an answer's, a complaint's or a reply's never is.

| Who | Request | Body |
|-|-|-|
| Anyone | `POST /join`, `POST /login` | `name`, `password`. The reply has the member's `id` and a bearer `token` |
| Member | `POST /logout`, `DELETE /me` | `password?` to close an account |
| Clerk | `POST /associations` | `name` |
| Clerk | `PUT /seats/:member`, `DELETE /seats/:member` | `role` (`panel` or `representative`), `association?` |
| Clerk | `POST /roads` | `roads`: each with `from`, `to`, `metres`, `two_way` |
| Clerk | `DELETE /roads/:from/:to` | |
| Clerk | `POST /stops` | `stops`: each with `junction`, `name`, `neighborhood`, `capacity` |
| Clerk | `POST /routes` | `association`, `name`, `path`, `vehicles` |
| Clerk | `DELETE /routes/:id` | |
| Member | `POST /previews` | `association`, `route?`, `path`, `vehicles`. It saves nothing |
| Representative | `POST /cases` | `title`, `route?`, `path`, `vehicles`, `reason`. Without `route`, it's for a new one |
| Applicant | `POST /cases/:id/revisions` | `path`, `vehicles`, `reason` |
| Applicant | `POST /cases/:id/withdrawal` | |
| Affected association | `PUT /cases/:id/answer` | `revision`, `stance` (`consent` or `object`), `reason?` (needed to object) |
| Panel | `POST /cases/:id/renewals` | `revision`, `association`, `reason` |
| Panel | `POST /cases/:id/rejection` | `revision`, `reason` |
| Panel | `POST /cases/:id/approval` | `revision`, `reason`, `unserved_stops?`, `conditions`: `vehicles`, `trial_days`, `requirements?` |
| Association with standing | `POST /cases/:id/complaints` | `reason`, `requirement?` |
| Applicant | `POST /cases/:id/complaints/:number/reply` | `reason` |
| Panel | `POST /cases/:id/complaints/:number/finding` | `upheld`, `reason` |
| Panel | `POST /cases/:id/amendments` | `reason`, `conditions` |
| Panel | `POST /cases/:id/confirmation` | `reason` |
| Panel | `POST /cases/:id/reversal` | `reason`, `unserved_stops?` |

Members can `GET` `/associations`, `/associations/:id/notices`, `/seats`, `/roads`, `/stops`, `/routes`, `/routes/:id`, `/cases`, `/cases/:id`, `/cases/:id/revisions/:number`, `/cases/:id/complaints` and `/cases/:id/impact`. Roads, stops, routes, cases and complaints come in pages: pass `limit`, and a reply's `next` as `from`. `/cases` also takes a `status`, which is `open`, `withdrawn`, `rejected`, `on_trial`, `confirmed` or `reversed`.

Sending a road with `two_way: false` never closes the other direction. To make a street one-way, `DELETE` the direction that's closed. That gets 409 while a route uses it, or the path that a reversal would bring back, or an open case's latest revision. Sending the road again reopens it.

The clerk can register a route that already runs at any time, with no hearing. They can't edit one, so they register the right one and then `DELETE` the wrong one. It goes at once, from the list, every report and the quotas, and no longer keeps a road in use. Notices, answers, complaints and closed cases stand. Striking off gets 409 while a case about the route is open or on trial (`route_has_case`), and once one has been confirmed (`route_confirmed`). It also gets 409 if it would leave a stop unserved (`stop_not_ruled_on`), since only the panel can allow that. So a mistaken route that's a stop's last can't be struck off: its association files a case to move it, and the panel names the stop.

No case can ask to close a route, and no request changes a password. Nothing is sent to an association, which has to look its notices up. If a case affects nobody, the panel may rule at once.

A renewal makes one association's period, running or ended, close a whole period from now, under the case's own terms. Its `served_at` and any answer stand, and the panel waits for the new `closes_at`. A notice lists its `renewals`, each with `panelist`, `at` and `reason`. It can have three, while its case is open and its revision is the latest.

An association other than the applicant has standing to complain if it has notice of the approved revision, or if its overlap with the trial path passes the case's threshold now. It can complain until the trial's `ends_at`, and have three complaints pending in a case. `requirement` is a position from 1 among those in force. A complaint has its `number`, `association`, `member`, `at`, `reason`, `requirement_text?` as it read then, `reply_by`, `status`, `reply?` and `finding?`. The applicant can reply once, before `reply_by`, even past the trial's end. The panel's finding waits for that reply or that moment, and takes the status from `pending` to `upheld` or `dismissed`. A reversal waits for nothing, and leaves pending complaints `lapsed`.

An amendment replaces the conditions in force, and the route's vehicles change at once. The trial then ends `trial_days` from the amendment, unless it was to end later. It can have five, even once its time is up. A case's `trial` has the `conditions` and `ends_at` in force, its `first_conditions`, and its `amendments`, each with `panelist`, `at`, `reason` and `conditions`. A confirmation gets 409, which names the complaint, while one is pending or was upheld with no amendment since. So a complaint that's upheld after the fifth amendment leaves reversal as the only end of that trial.

`/associations/:id/notices` has three lists: its `notices` in open cases, the running `trials` in which it has standing, and the `complaints` that are pending against its own trials. They don't come in pages. One trial's worth of the longest complaints and replies fits (2,997 of them, or 73 MB), but twice that gets 507, and they then have to be read case by case.

A member who filed, revised, answered, complained or replied in a case gets 403 for every ruling, finding, amendment and renewal in it, even if their answer was replaced or was to an earlier revision. They may rule on other cases. The first release didn't save who filed or revised a case, or who gave an answer that was then replaced. So of those who spoke under it, only the members whose answers it kept are refused.

A case's impact is that of approving it if it's open, or of reversing it if it's on trial. Like a preview, it has:

- `overlaps`: the metres shared with each association in the same and the opposite direction, and whether that passes the threshold. It's empty for a reversal.
- `unserved_stops`: the stops that would lose their last trip to another stop, their last trip from one, their last route, or the last that picks up there. A route picks up at every position of its path except the last. An approval or a reversal has to name exactly these.
- `neighborhoods`: where those stops are, with `loses_all_service` true if no trip could start at any stop there.
- `stops`: the vehicles at each stop on the old and new paths, before and after, and whether that's over its capacity.
- `trips`: from each stop, the destinations that are one ride away today and would need a transfer or be impossible, with totals beside it.

## Running it for a federation

The server reads these settings from its environment.

| Setting | Default | Meaning |
|-|-|-|
| `CLERK_NAME`, `CLERK_PASSWORD` | | These create the clerk's account, once for each name. Every earlier clerk then becomes an ordinary member, and keeps any seat. A start that creates nobody changes nothing, so a store that already has two clerks needs a third name |
| `OVERLAP_PERCENT` | 25 | An association may object once its overlap reaches this percentage |
| `RESPONSE_DAYS` | 15 | An association has this many days to answer, and an applicant to reply to a complaint |
| `HOST`, `PORT`, `DATA` | 127.0.0.1, 8080, data | The server listens at this address, and keeps its data in this folder |
| `STET_MEMORY` | all there is | It may use this much memory, such as `2G` |

Data that earlier releases saved still opens, but they may not start on it afterward, so take a backup before you upgrade.

NOTES.md gives the quotas, such as 2,000 routes and 200 open cases. With the register and the open docket full, the server takes about 190 MB, and a ruling, a report or striking off a route usually takes under half a second.

### Memory

The whole record stays in memory, so keep it under half of `STET_MEMORY`. The most that one association can file takes about 90 MB if it affects 20 others, and 340 MB if it affects 1,000. The panel's renewals can add 24 MB to a revision that affects 1,000. The most complaints that can be pending in one trial take about 50 MB with their replies. A report on a full register can take another 150 MB while it runs.

An answer, a complaint or a reply is *short* if its reason has up to 1,000 bytes, and the server keeps room for those, with or without an `Idempotency-Key`. It sets aside 2,000 bytes for each notice in an open case, answered or not. A filing, a revision, or one of those three that isn't short gets 507 if the memory in use and that room would come to over 60% of `STET_MEMORY`. Other writes get 507 from 75%, and short ones from about 77%, or 76% under a key if their member has used 1,000 keys within a day.

So one limit remains. Whatever associations have filed, each notice has room for its short answer, and at least 15% of the memory is left for the rest. That holds about 70 short complaints or replies for each MB of `STET_MEMORY`, or 18,000 at `256M`. It's shared with the keys of changed answers, which last a day, with answers to notices that a later route brings, and with whatever the clerk, the panel and new members add. An earlier release may have filled a server past 60%, and it then has less. Raise `STET_MEMORY` once filings get 507.

## What's proved, and what's only tested

`stet prove` checks the proofs, and `stet test --scripts` runs the tests.

**These rules are proved for every handler,** including any that's added later. They're in src/data_rules.stet, and the server checks them again on each change.

- The panel approves or rejects only once every affected association has notice of the latest revision, and a whole period has passed since each of that revision's notices and renewals. It doesn't wait for an earlier revision's periods, even renewed ones.
- A notice is dated when it's served, and stands until the next revision. Only a panelist renews it, in an open case, and the renewal is dated when it's made.
- A stop loses its last ride to another stop, its last ride from one, its last route or the last that picks up there only by a ruling that names it. No stop is ever removed. Any route on the register counts here, even one that was entered by mistake.
- An answer comes from the association's own representative, on the latest revision of an open case, while its period runs. Nobody else can change or remove it. The association can answer again, and then only its later answer is kept. A revision's number always stands for the same proposal.
- A route leaves the register only by a ruling, or by the clerk striking it off. It's never struck off while a case about it is open or on trial, or once one has been confirmed.
- A route that stays on the register changes only by a ruling, and only the panel rules. But the clerk needs no ruling to register another route in place of one that they strike off.
- An approval saves the path that was last filed, with the vehicles that the panel allows and no more than were asked for. An amendment changes only the route's vehicles, again to no more than were asked for. A rejection leaves the route alone, a confirmation only ends its trial, and a reversal brings back the path and vehicles from before the approval, or removes the route if it was new.
- A complaint comes from the representative of an association with standing, while the trial's time runs. A reply comes from the applicant's, to a pending complaint, within the period. Only the panel makes a finding, on a pending complaint that has a reply or whose whole period has passed. Each says who made it and when, and is never changed or removed.
- Whoever files, revises, answers, complains or replies in a case stays on the record as having spoken in it, and nobody on that record rules, makes a finding, amends or renews in that case. This goes by account, so it doesn't stop a person who has two. In cases that the first release saved, it misses the speakers whom that release didn't record.
- A ruling is dated when it's made, and no amendment is changed or removed. A trial is confirmed only once the days of its approval and of each amendment have run, every complaint has a finding, and an amendment has followed each finding that upholds one. A case is never removed, and a closed one never changes.
- Only the applicant files, revises or withdraws, and not on another association's route. Only the clerk enters associations, roads, stops and existing routes, or seats a member.

**These are proved for every handler, but aren't checked as the server runs.** They're in src/validity.stet. They hold of a new store, and each change keeps them true. Nothing looks for older rows that break them.

- Each association that an open case affects has a notice. So a change to another route that brings one in serves its notice too.
- Each path of a route or an open case has every road between its junctions once, with the network's length. So a road that one of them uses is never closed.
- A route has at most one case under way, and a case on trial has its route on trial.

**These are proved of the functions that measure and decide.**

- The metres shared in each direction are measured exactly. An association other than the applicant is affected if and only if it passes the threshold, and travel in the opposite direction never makes it pass.
- Filing or revising gives notice to just the affected associations.
- A path is accepted if and only if the network has its roads.
- The checks on a case's stage, revision, periods, vehicles and complaints refuse just what they should, for an answer, a revision, a renewal, a rejection, an approval, an amendment, a reply, a finding or a confirmation. A request that passes them can still be refused for another reason, such as a quota or a full server.
- An association has standing if and only if it isn't the applicant, and has notice or passes the threshold with the routes that it has now.
- An amendment never brings a trial's end forward, and puts it off only as far as its own days reach.
- A renewal lets its association answer for a whole period from then. It takes no time from anyone, and gives none to another association.
- A ruling's list of stops is accepted if and only if it has exactly those that lose their last route, pick-up, ride to another stop or ride from one.
- A report lists just those stops, under their neighborhoods, and says rightly whether a ride could still start in each of those. It has just the stops on the old and new paths, each with the right number of vehicles before and after, and whether that's over capacity.
- Striking off is refused just when the route isn't on the register, has a case that's under way or confirmed, or is a stop's last in any of those four ways. It removes that route, and changes nothing else.

**The proofs have limits.** They're about calls that return, so they don't rule out a panic, which saves nothing. They take on trust the store, the sign-in that says who is calling, the library's comparison of names, and the machine's clock. They don't see requests or responses.

**The quotas aren't proved.** Those on associations, roads, stops, routes, cases and revisions are checked on every change, and tested at their limits.

**The rest is only tested.**

- A handler accepts a fair request, and saves what was sent under the operator's terms.
- A response or a report is made from the right rows. That includes a complaint's status and requirement, the conditions in force, the pages of a long list and an association's three lists.
- A report's trips are right, and a stop has a trip just when it has a ride. Trips and whole histories of hearings are compared with plain models.
- An association has at most three complaints pending in a case.
- A road that nothing uses can be closed.
- A new clerk replaces the earlier ones, and a token stops working once its member logs out or closes their account.
- A full server keeps room for short answers, complaints and replies, and a repeat gets the first response.
- Requests that race, and crashes, leave a change saved whole or not at all.
- The server copes with a full register, a full docket and the largest trial.
- Data that the first and second releases saved still opens.
- Each rule in src/data_rules.stet refuses a bad change.
