// Calls that get no answer, or a reply that may not be the server's.
import server/scenarios { CommandResult, FakeResponse, Peers, read_file, run_command, set_peer }
import /src/fake_server { FakeServer }
import /src/main { ok, sync_against, sync_without_reply, with_tool }
import /src/model { Change }

with scenarios
with Peers = FakeServer {}

// ## Lost replies

test "a task whose reply was lost is created once, and takes later changes" {
  (command, expected) = each(("done t1", ["Trip true"]), ("list", ["Trip false"]))
  with_tool(() => {
    _ = ok("add Trip")
    sync_without_reply()
    expect ok("queue") == "Sent with no answer, and to be sent again:\n  t1: add \"Trip\"\n"

    _ = ok("{command}; sync")
    expect Peers.list.lines() == expected.map(line => "{line}")
  })
}

test "a delete that got no answer is only sent again if it didn't land" {
  has_landed = each(true, false)
  with_tool(() => {
    _ = ok("add Old; add Socks; sync; move 2 --under 1; delete 1")
    _ = Peers.take_writes()
    if has_landed { sync_without_reply() } else { expect sync_against(500).exit_code == 3 }
    expect ok("sync; list") == "No tasks.\n"
    expect Peers.take_writes() == ["DELETE tasks 1", "DELETE tasks 2"]
  })
}

// ## Replies from something else

test "a sign-in page isn't taken for the server's answer" {
  command = each("add Hat", "done 1", "delete 1")
  with_tool(() => {
    _ = ok("add Trip; sync; {command}")
    Peers.intercept(FakeResponse { body: "<html>Sign in</html>" })
    expect run_command("sync").exit_code == 3
    expect ok("queue") != "Nothing to send.\n"
  })
}

test "a proxy's refusal isn't taken for the answer to a call whose reply was lost" {
  with_tool(() => {
    _ = ok("add Trip")
    sync_without_reply()

    set_peer("server", :status(403))
    expect run_command("sync").exit_code == 3

    set_peer("server", :ok)
    expect ok("sync; list") == "[ ] 1 Trip\n" and Peers.list.lines() == ["Trip false"]
  })
}

type EarlierSync = not_tried | reply_lost | call_lost

// Whatever answers in the server's place, such as a proxy or the wrong site, can't list the tasks.
test "a run that never reaches the server changes nothing" {
  set_time_limit(120s)
  change = each("add Hat", "rename 1 Tour", "move 2 --under 1; done 2", "delete 1")
  earlier = each(EarlierSync.all)
  status = each(200, 204, 302, 400, 403, 404, 409, 410, 500, 511)
  with_tool(() => {
    _ = ok("add Trip; add Socks; sync; {change}")
    if earlier is :reply_lost { sync_without_reply() }
    if earlier is :call_lost { expect sync_against(500).exit_code == 3 }

    saved = read_file("data/outbox.json")
    set_peer("server", :status(status))
    for command in ["sync", "pull"] {
      outcome = run_command(command)
      expect outcome.exit_code == 3 and outcome.stdout == ""
      expect read_file("data/outbox.json") == saved
    }
  })
}

test "a reply about the wrong task isn't taken for the server's answer" {
  (command, body) = each(("add Hat", `{"id":1}`), ("done 1", `{"id":2}`))
  with_tool(() => {
    before = ok("add Trip; sync; {command}; list")
    Peers.intercept(FakeResponse { body })
    expect run_command("sync").exit_code == 3 and ok("list") == before
  })
}

// A 204 is all that the API gives for a delete, so that one has to be believed.
test "no status takes a change out of the queue if the server didn't make it" {
  set_time_limit(120s)
  change = each("add Hat", "done 1", "delete 1")
  status = u16(each(200..=511))
  if change == "delete 1" and status == 204 { return }

  with_tool(() => {
    _ = ok("add Trip; sync; {change}")
    for _ in 0..2 {
      outcome = sync_against(status)
      expect outcome.exit_code is 3 | 4 and not outcome.stdout.contains("Sent")
    }

    expect ok("queue") != "Nothing to send.\n"
  })
}

// ## A 404 to a delete

test "a delete that gets a 404 or 410 is done if the server no longer has the task" {
  status: u16 = each(404, 410)
  with_tool(() => {
    _ = ok("add Trip; sync; delete 1")
    Peers.meddle_later([Change.delete("Trip")])
    expect sync_against(status)
      == CommandResult { stdout: "Sent 1: delete\nNothing is left to send.\n" }
    expect ok("queue") == "Nothing to send.\n"
  })
}

test "a delete that gets a 404 or 410 is parked if the list still has the task" {
  status: u16 = each(404, 410)
  with_tool(() => {
    _ = ok("add Trip; sync; delete 1")
    expect sync_against(status) == CommandResult {
      exit_code: 4,
      stdout: "Parked:\n  1: delete  (rejected: status {status})\n",
    }

    expect ok("retry 1; sync; pull") == "No tasks.\n"
  })
}

test "a delete that gets a 404 stays unanswered if there's no list afterwards" {
  with_tool(() => {
    _ = ok("add Trip; sync; delete 1")
    Peers.limit_lists(1)
    outcome = sync_against(404)
    expect outcome.exit_code == 3 and outcome.stdout == "" and outcome.stderr.contains("task 1")
    expect ok("queue") == "Sent with no answer, and to be sent again:\n  1: delete\n"

    Peers.limit_lists(none)
    expect ok("sync; pull") == "No tasks.\n"
  })
}

test "a later delete spares a task that's in the list which was fetched after a 404" {
  with_tool(() => {
    _ = ok("add Old; add Trip; sync; delete 1; delete 2")
    Peers.meddle_later([Change.add("Passport", "Trip")])
    expect sync_against(404).stdout == """
      Parked:
        1: delete  (rejected: status 404)
        2: delete  (conflict: someone has changed what it would take)
          3 "Passport"

      """
  })
}
