// On a server with little memory, 200 associations have notice of 190 cases each, and standing in a
// trial. Others then file until there's no room, which mustn't cost any of them their say.
import json { Json }
import tasks
import ./crowd { Crowd }
import ./harness { Member, enter, restart, start, stop }
import ./requests { complaint, longest_remarks, objection, reply, seat }

data Entry { case: Text }
data Lists is Json { notices: List<Entry>, trials: List<Entry>, complaints: List<Entry> }

// `sizes` are those of its notices, its trials and the complaints against it.
fn check_lists(reader: Member, association: Str, sizes: (Int, Int, Int)) {
  lists = reader.api.get_json<Lists>("/associations/{association}/notices")
  if (lists.notices.size, lists.trials.size, lists.complaints.size) != sizes {
    panic("an association's lists are wrong")
  }
}

// Sends the longest objections for as long as they get in. They're from the last associations, so
// `object_to_all` doesn't replace them until it has nearly finished.
fn fill_with_long_reasons(all: Crowd, member: Member) {
  for _, association in reverse all.affected {
    seat(all.clerk, member, association)
    for case in all.cases {
      status = member.try_send(objection(case, longest_remarks())).status
      if status == 507 { return }
      if status != 200 { panic("a long objection got {status}") }
    }
  }

  panic("the server didn't fill up")
}

// Several members take turns to speak for the associations, which object to every case. Most send
// a key, which takes more memory.
fn object_to_all(all: Crowd, members: [Member]) {
  tasks.each_index(members.size, first => {
    for i in first..all.affected.size by members.size {
      seat(all.clerk, members[first], all.affected[i])
      for case in all.cases {
        call = objection(case, "n".repeat(1_000))
        members[first].send(if i % 20 == 0 { call } else { call.with_key("{i}-{case}") })
      }
    }
  })
}

fn main() {
  var server = start(memory: "256M")
  members = List.filled_by(8, i => enter("/join", "rival-{i}"))
  (all, rival) = (crowd.fill_server(200), members[0])
  Crowd { clerk, applicant, affected, idle, trial, cases, .. } = all

  check_lists(rival, affected[0], (190, 1, 0))
  check_lists(rival, idle, (0, 0, 0))
  server = restart(server, memory: "256M")
  seat(clerk, rival, affected[0])
  check_lists(rival, idle, (0, 0, 0))
  check_lists(rival, affected[0], (190, 1, 0))
  rival.send(objection(cases[0], "n".repeat(1_000)))

  // Whatever the others have saved, every notice can be answered, and every complaint replied to.
  fill_with_long_reasons(all, rival)
  object_to_all(all, members)
  for i, association in affected {
    seat(clerk, rival, association)
    for number in 3 * i + 1..=3 * i + 3 {
      rival.send(complaint(trial, "c".repeat(1_000)).with_key("complaint-{number}"))
      applicant.send(reply(trial, number, "r".repeat(1_000)).with_key("reply-{number}"))
    }
  }

  check_lists(applicant, all.tried, (190, 0, 600))  // Its route on trial is 0-1 too.

  // The lists still come once the rest of the memory has gone too.
  all.use_up_memory()
  check_lists(rival, affected[199], (190, 1, 0))
  check_lists(rival, idle, (0, 0, 0))

  stop(server)
}
