// Changes that always get a 500, and the failures that never park one.
import server/scenarios { CommandResult, FakeResponse, Peers, run_command }
import /src/fake_server { FakeServer }
import /src/main { ok, pull_tasks, sync_against, with_tool }
import /src/model { Change }
import ./syncing { Ride, command_for }

with scenarios
with Peers = FakeServer {}

test "a new task that always gets a 500 is parked by the second sync, which sends the rest" {
  with_tool(() => {
    Peers.object_with(500)
    _ = ok("add Boom:bad; add Child --under t1; add Bread")
    first = run_command("sync")
    expect run_command("sync") == CommandResult {
      exit_code: 4,
      stdout: """
        Sent t3: add "Bread" (now 1)
        Parked:
          t1: add "Boom:bad"  (rejected: status 500: not allowed; the server may have it already)
          t2: add "Child" under t1  (waits for t1 to be added)

        """,
    }

    expect first.exit_code == 3 and first.stderr.contains("task t1")
    _ = ok("pull; rename t1 Fine; sync")
    expect Peers.list.lines() == ["Bread false", "Fine false", ">Child false"]
  })
}

test "an edit or a delete that always gets a 500 is parked, with or without a pull between" {
  (changes, parked, left) = each(
    ("delete 1", "1: delete", "Old false"),
    ("done 1", "1: complete", "Old false"),
    ("rename 1 Old:a; done 1", "1: complete", "Old:a false"),
  )
  between = each("list", "pull")
  with_tool(() => {
    Peers.object_with(500)
    Peers.pin(["Old"])
    _ = ok("add Old; add Junk; sync; {changes}; delete 2")
    expect run_command("sync").exit_code == 3
    _ = ok(between)
    expect run_command("sync").exit_code == 4 and Peers.list.lines().join(",") == left
    expect ok("queue") == "Parked:\n  {parked}  (rejected: status 500: not allowed)\n"

    // A retry starts over.
    _ = ok("retry 1")
    expect run_command("sync").exit_code == 3 and run_command("sync").exit_code == 4
    expect ok("drop 1; sync; list") == ok("pull")
  })
}

test "a change that always gets a 500 can be fixed after the first sync" {
  (bad, fix) = each(("add Hat:bad", "rename t2 Hat"), ("rename 1 Trip:bad", "rename 1 Tour"))
  with_tool(() => {
    Peers.object_with(500)
    _ = ok("add Trip; sync; {bad}")
    expect run_command("sync").exit_code == 3
    _ = Peers.take_keys()
    expect ok("{fix}; sync; queue") == "Nothing to send.\n" and Peers.take_keys().size == 2
  })
}

test "a 500 parks nothing unless the list can then be fetched" {
  (change, lists) = each(("add Hat", 0), ("done 1", 0), ("delete 1", 1))
  with_tool(() => {
    _ = ok("add Trip; sync; {change}")
    expect sync_against(500).exit_code == 3
    queued = ok("queue")
    Peers.limit_lists(lists)
    expect sync_against(500).exit_code == 3 and ok("queue") == queued
  })
}

test "an edit that lands but gets a 500 is parked, and its retry needs no write" {
  with_tool(() => {
    pull_tasks([("Hotel", "")])
    Peers.spoil_replies(500)
    _ = ok("rename 1 Rome")
    expect run_command("sync").exit_code == 3
    expect run_command("sync") == CommandResult {
      exit_code: 4,
      stdout: "Parked:\n  1: rename to \"Rome\"  (rejected: status 500)\n",
    }

    expect Peers.list.lines() == ["Rome false"]
    _ = Peers.take_keys()
    expect ok("retry 1; sync") == "Nothing is left to send.\n" and Peers.take_keys().is_empty()
  })
}

test "the rest of a sync goes by the list that's fetched after a 500" {
  (theirs, left) = each(
    (Change.add("Passport", "Trip"), "Old:a false,Shop false,Trip false,>Passport false"),
    (Change.delete("Old"), "Shop false"),
    (Change.delete("Shop"), "Old:a false"),
    (Change.move("Shop", "Old"), "Old:a false,>Shop false"),
  )
  with_tool(() => {
    Peers.object_with(500)
    Peers.pin(["Old"])
    _ = ok("add Old; add Shop; add Trip; sync; rename 1 Old:a; move 1 --under 2; delete 3")
    expect run_command("sync").exit_code == 3

    Peers.meddle_later([none, theirs])
    expect run_command("sync").exit_code == 4 and Peers.list.lines().join(",") == left
  })
}

test "silence, another 5xx or a Retry-After stops every sync, and the message names the task" {
  (change, named) = each(("add Hat", "task t2"), ("done 1", "task 1"), ("delete 1", "task 1"))
  response = each(
    FakeResponse { status: each(0, 401, 501, 502, 503, 504) },
    FakeResponse { status: 500, headers: [("retry-after", "1")] },
  )
  with_tool(() => {
    _ = ok("add Trip; sync; {change}")
    Peers.intercept(response)
    for _ in 0..3 {
      outcome = run_command("sync")
      expect outcome.exit_code == 3 and outcome.stderr.contains(named)
    }

    expect not ok("queue").contains("Parked")
  })
}

test "changes that always get a 500 hold up no more, in the end, than if they were rejected" (
  ride: Ride,
  pinned: model.Pick,
  has_pulls: Bool,
) {
  set_time_limit(120s)
  var (box, rejecting) = model.synced(model.five_tasks[..4])
  var list = copy rejecting
  changes = model.take_steps(edit box, edit list, ride)
  rejecting.pinned = ["n{pinned % 4 + 1}"]
  model.drain(edit box, edit rejecting)

  with_tool(() => {
    _ = ok("add n1:a; add n2:a --under t1; add n3:a --under t2; add n4:a; sync")
    Peers.object_with(500)
    Peers.pin(rejecting.pinned)
    for change in changes { _ = ok(command_for(change, ok("list"))) }

    // Each change may stop one sync.
    for _ in changes {
      if run_command("sync").exit_code != 3 { break }
      if has_pulls { _ = ok("pull") }
    }

    expect run_command("sync").exit_code == if box.is_empty() { 0 } else { 4 }
    expect model.facts(Peers.list.fetch()) == model.facts(rejecting.fetch())
  })
}
