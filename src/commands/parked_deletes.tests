// What becomes of the tasks under a delete that's parked.
import server/scenarios { CommandResult, Peers, run_command }
import /src/fake_server { FakeServer }
import /src/main { expect_parked, ok, pull_tasks, with_tool }

with scenarios
with Peers = FakeServer {}

test "under a parked delete an edit is sent, and a new task waits for a restore" {
  with_tool(() => {
    pull_tasks([("Trip", ""), ("Bags", "Trip")])
    _ = ok("rename 2 Cases; add Hat --under 2; delete 1")
    Peers.meddle(:add("Passport", "Trip"))
    expect run_command("sync") == CommandResult {
      exit_code: 4,
      stdout: """
        Sent 2: rename to "Cases"
        Parked:
          1: delete  (conflict: someone has changed what it would take)
            3 "Passport"

        """,
    }

    expect Peers.take_writes().size == 1
    expect ok("restore 1; sync")
      == "Sent t1: add \"Hat\" under 2 (now 4)\nNothing is left to send.\n"
    expect Peers.take_writes().size == 1
  })
}

test "a task that was moved under a deleted one survives if that delete is rejected" {
  with_tool(() => {
    Peers.pin(["Trip"])
    _ = ok("add Socks; add Trip; sync; move 1 --under 2; delete 2")
    expect run_command("sync").exit_code == 4
    expect ok("drop 2; list") == "[ ] 2 Trip\n  [ ] 1 Socks\n"
  })
}

test "a subtask that I moved about inside a task stays while that task's delete is parked" {
  with_trip = "[ ] 5 Work\n  [ ] 2 Trip\n    [ ] 3 Bags\n      [ ] 4 Socks\n"
  (choice, left) = each(("drop 2", with_trip), ("retry 2", "[ ] 5 Work\n"))
  with_tool(() => {
    pull_tasks([("Old", ""), ("Trip", ""), ("Bags", "Trip"), ("Socks", "Trip"), ("Work", "")])
    _ = ok("move 4 --under 3; move 2 --under 1; delete 1")
    Peers.meddle(:move("Trip", "Work"))
    expect run_command("sync").exit_code == 4
    expect Peers.list.items.map(item => item.id) == [2, 3, 4, 5]
    expect ok("{choice}; sync; list") == left and ok("pull") == left
  })
}

test "a subtask that I moved in stays if its parent's delete is rejected, whatever the ids" {
  (socks, trip) = each((2, 3), (3, 2))
  with_tool(() => {
    (second, third) = if socks < trip { ("Socks", "Trip") } else { ("Trip", "Socks") }
    pull_tasks([("Old", ""), (second, ""), (third, "")])
    Peers.lock(["Trip"])
    Peers.object_with(403)
    _ = ok("move {socks} --under {trip}; move {trip} --under 1; delete 1")
    expect run_command("sync").exit_code == 4
    expect Peers.list.items.map(item => item.id) == [2, 3]
    expect ok("queue") == "Parked:\n  {trip}: delete  (rejected: status 403: not allowed)\n"

    left = "[ ] {trip} Trip\n  [ ] {socks} Socks\n"
    expect ok("drop {trip}; sync; list") == left and ok("pull") == left
  })
}

test "a subtask that I moved in stays while its parent's delete waits for another to leave" {
  with_tool(() => {
    pull_tasks([("Old", ""), ("Trip", ""), ("Keys", "Trip"), ("Socks", "")])
    Peers.pin(["Keys"])
    _ = ok("move 3; move 4 --under 2; move 2 --under 1; delete 1")
    expect run_command("sync").stdout.ends_with("(waits for a subtask to be moved out of it)\n")
    expect Peers.list.lines() == ["Trip false", ">Keys false", ">Socks false"]
  })
}

test "a subtask that I moved up out of a deleted one stays under a parked delete" {
  with_tool(() => {
    pull_tasks([("Old", ""), ("Trip", ""), ("Bags", "Trip"), ("Socks", "Bags"), ("Work", "")])
    _ = ok("move 4 --under 2; delete 3; move 2 --under 1; delete 1")
    Peers.meddle(:move("Trip", "Work"))
    expect run_command("sync").exit_code == 4
    expect Peers.list.lines() == ["Work false", ">Trip false", ">>Socks false"]
  })
}

test "a subtask stays under a parked delete that it held when its own was rejected" {
  with_tool(() => {
    pull_tasks([("Bags", ""), ("Trip", "Bags")])
    Peers.lock(["Trip"])
    _ = ok("move 2; move 1 --under 2; delete 2")
    expect run_command("sync").exit_code == 4
    expect Peers.list.lines() == ["Trip false", ">Bags false"]
  })
}

test "a subtask's own parked delete is sent if I retry it, though the one above it is parked" {
  with_tool(() => {
    pull_tasks([("Old", ""), ("Trip", ""), ("Bags", "Trip"), ("Socks", "Trip"), ("Work", "")])
    _ = ok("move 4 --under 3; move 2 --under 1; delete 1")
    Peers.meddle(:move("Trip", "Work"))
    Peers.meddle(:move("Socks", "Work"))
    expect run_command("sync").exit_code == 4 and Peers.take_writes() == ["DELETE tasks 1"]

    _ = ok("retry 4")
    expect run_command("sync").exit_code == 4 and Peers.take_writes() == ["DELETE tasks 4"]
    expect_parked([
      "2: move to the top level  (conflict: someone has moved it under 5)",
      "2: delete  (conflict: someone has changed what it would take)",
    ])

    expect Peers.list.lines() == ["Work false", ">Trip false", ">>Bags false"]
  })
}
