// Deletes that would take what someone else has changed.
import server/scenarios { CommandResult, FakeResponse, Peers, run_command }
import /src/fake_server { FakeServer }
import /src/main {
  expect_parked, ok, pull_tasks, sync_against, sync_without_arriving, sync_without_reply, with_tool,
}
import /src/model { Change }

with scenarios
with Peers = FakeServer {}

pub const disputed_trip = "1: delete  (conflict: someone has changed what it would take)"

// Queues the delete of 1 Trip, which holds 2 Bags, completed, and 3 Tickets, and was given 4 Hat.
pub fn delete_trip() {
  pull_tasks([("Trip", ""), ("Bags", "Trip"), ("Tickets", "Trip"), ("Hat", ""), ("Home", "")])
  _ = ok("done 2; sync; move 4 --under 1; delete 1")
}

// ## Tasks that they add or move in

test "a delete is parked if someone has put one of my tasks under it" {
  with_tool(() => {
    _ = ok("add Old; add Socks; sync; delete 1")
    Peers.meddle(:move("Socks", "Old"))
    expect run_command("sync").stdout.contains("someone has changed what it would take")
    expect Peers.list.items.size == 2
    expect ok("retry 1; sync; list") == "No tasks.\n"
  })
}

test "an unanswered delete is parked if someone then puts one of my tasks under it" {
  command = each("sync", "pull")
  with_tool(() => {
    _ = ok("add Old; add Socks; sync; delete 1")
    expect sync_against(503).exit_code == 3

    Peers.meddle(:move("Socks", "Old"))
    _ = run_command(command)
    expect Peers.list.lines() == ["Old false", ">Socks false"]
    expect ok("queue")
      == "Parked:\n  1: delete  (conflict: someone has changed what it would take)\n    2 \"Socks\"\n"
  })
}

test "a delete is parked if someone has added a task under it, however often I pull" {
  pulls = each(0, 2)
  with_tool(() => {
    _ = ok("add Trip; add Bags --under t1; add Milk; sync; delete 1; done 3")
    _ = Peers.take_writes()
    Peers.meddle(:add("Passport", "Bags"))
    for _ in 0..pulls { _ = ok("pull") }
    expect run_command("sync") == CommandResult {
      exit_code: 4,
      stdout: """
        Sent 3: complete
        Parked:
          1: delete  (conflict: someone has changed what it would take)
            4 "Passport"

        """,
    }

    expect Peers.take_writes() == [`PATCH tasks 3 {"done":true}`]
    _ = ok("retry 1; sync")
    expect Peers.list.lines() == ["Milk true"]
  })
}

test "dropping a disputed delete shows the task they added, which a second delete takes" {
  with_tool(() => {
    _ = ok("add Trip; add Bags --under t1; add Milk; sync; delete 1")
    _ = Peers.take_writes()
    Peers.meddle(:add("Passport", "Bags"))
    expect ok("pull; pull; drop 1; list")
      == "[ ] 1 Trip\n  [ ] 2 Bags\n    [ ] 4 Passport\n[ ] 3 Milk\n"

    _ = ok("delete 1; sync")
    expect Peers.take_writes() == ["DELETE tasks 1"] and Peers.list.lines() == ["Milk false"]
  })
}

test "work that a parked delete hides isn't lost if someone then deletes it" {
  with_tool(() => {
    _ = ok("add Old; add Socks; sync; delete 1; add Wool --under 2")
    Peers.meddle(:move("Socks", "Old"))
    expect run_command("sync").exit_code == 4

    Peers.meddle(:delete("Old"))
    expect run_command("sync").stdout == """
      Parked:
        t4: add "Socks"  (conflict: it was task 2, which someone has deleted)
        t3: add "Wool" under t4  (waits for t4 to be added)

      """
    expect ok("retry t4; sync; list") == "[ ] 3 Socks\n  [ ] 4 Wool\n"
  })
}

// ## Tasks that they rename or reopen

test "a delete is parked if someone renames or reopens a task that it would take" {
  theirs = each(Change.rename(each("Trip", "Bags", "Hat"), "Locker"), Change.mark("Bags", false))
  with_tool(() => {
    delete_trip()
    Peers.meddle(theirs)
    _ = ok("pull; pull")
    outcome = run_command("sync")
    expect outcome.exit_code == 4 and outcome.stdout.contains(disputed_trip)
    expect Peers.list.items.size == 5
    expect ok("retry 1; sync; pull") == "[ ] 5 Home\n"
  })
}

test "a delete isn't parked for a completion, a move inside it or a change elsewhere" {
  theirs = each(
    Change.mark(each("Trip", "Tickets", "Hat"), true),
    Change.move(each("Tickets", "Hat"), "Bags"),
    Change.move("Trip", "Home"),
    Change.rename("Home", "House"),
  )
  with_tool(() => {
    delete_trip()
    Peers.meddle(theirs)
    _ = ok("pull; sync")
    expect Peers.list.items.map(item => item.id) == [5]
  })
}

test "a delete isn't parked if someone renames a task that has been moved out of it" {
  is_my_move = each(true, false)
  with_tool(() => {
    pull_tasks([("Trip", ""), ("Bags", "Trip")])
    if is_my_move { _ = ok("move 2") } else { Peers.meddle(:move("Bags", none)) }
    Peers.meddle(:rename("Bags", "Locker"))
    expect ok("delete 1; sync; pull") == "[ ] 2 Locker\n"
  })
}

test "a delete isn't parked for my own rename, whose reply was lost" {
  status = each<u16?>(none, 403, 500)
  with_tool(() => {
    pull_tasks([("Trip", ""), ("Bags", "Trip")])
    _ = ok("rename 2 Cases")
    sync_without_reply()
    Peers.intercept(status.map(code => FakeResponse { status: code }))
    _ = ok("delete 1; pull")

    Peers.intercept(none)
    expect ok("sync; pull") == "No tasks.\n"
  })
}

test "a delete stays parked if someone undoes their change, and a drop shows the tasks" {
  with_tool(() => {
    pull_tasks([("Trip", "")])
    _ = ok("delete 1")
    sync_without_arriving()
    Peers.meddle(:rename("Trip", "Holiday"))
    _ = ok("pull")
    Peers.meddle(:rename("Holiday", "Trip"))
    expect run_command("sync").exit_code == 4
    expect ok("drop 1; sync; pull") == "[ ] 1 Trip\n"
  })
}

// ## Tasks that I moved under a deleted one

test "a task that I moved under a deleted one isn't deleted if that move clashes" {
  (choice, left) = each(("drop 4", "[ ] 5 Home\n  [ ] 4 Hat\n"), ("retry 4", "[ ] 5 Home\n"))
  is_trip_gone = each(true, false)
  with_tool(() => {
    delete_trip()
    Peers.meddle(:move("Hat", "Home"))
    if is_trip_gone { Peers.meddle(:delete("Trip")) }
    _ = ok("pull")
    expect run_command("sync").exit_code == 4
    expect_parked([
      "4: move to the top level  (conflict: someone has moved it under 5)",
      "4: delete  (conflict: someone has changed what it would take)",
    ])

    expect Peers.list.lines() == ["Home false", ">Hat false"]
    expect ok("{choice}; sync; pull") == left
  })
}

test "a task that they moved is deleted if I named it, or had fetched their move" {
  (before, after) = each(("delete 2", "list"), ("list", "delete 1"))
  with_tool(() => {
    pull_tasks([("Trip", ""), ("Hat", ""), ("Home", "")])
    _ = ok("move 2 --under 1; {before}")
    Peers.meddle(:move("Hat", "Home"))
    _ = ok("pull; {after}; sync")
    expect not Peers.list.has(2)
  })
}

// ## What a disputed delete names

test "a parked delete names what has changed since I deleted or retried it" {
  with_tool(() => {
    pull_tasks([("Trip", ""), ("Bags", "Trip"), ("Tickets", "Trip"), ("Junk", "")])
    _ = ok("delete 1; delete 4")
    Peers.meddle(:rename("Bags", "Locker 4411"))
    Peers.meddle(:mark("Tickets", true))
    Peers.meddle(:mark("Junk", true))
    Peers.meddle(:add("Passport", "Tickets"))
    expect run_command("sync") == CommandResult {
      exit_code: 4,
      stdout: """
        Sent 4: delete
        Parked:
          1: delete  (conflict: someone has changed what it would take)
            2 "Locker 4411"
            5 "Passport"

        """,
    }

    expect ok("list") == "No tasks.\n1 change is parked. See `outbox queue`.\n"
    _ = ok("retry 1")
    Peers.meddle(:rename("Trip", "Holiday"))
    expect_parked([disputed_trip, `  1 "Holiday"`])

    _ = Peers.take_writes()
    _ = ok("retry 1; sync")
    expect Peers.take_writes().size == 1 and Peers.list.items.is_empty()
  })
}

test "a parked delete names its news over several pulls, by id, while it would take them" {
  with_tool(() => {
    pull_tasks([("Trip", ""), ("Old", ""), ("Junk", "Old"), ("Hat", ""), ("Pin", "Hat")])
    _ = ok("delete 1; delete 2")

    // I had deleted this one too, so it parks nothing by itself.
    Peers.meddle(:move("Junk", "Trip"))
    Peers.meddle(:delete("Old"))
    expect ok("pull; queue") == "1 call to send:\n  1: delete\n"

    for number in 6..=10 { Peers.meddle(:add("New{number}", "Trip")) }
    _ = ok("pull")
    Peers.meddle(:move("Hat", "New10"))
    Peers.meddle(:move("New6", none))
    Peers.meddle(:delete("New7"))
    Peers.meddle(:rename("New8", "a\nb"))
    expect_parked([
      disputed_trip,
      `  3 "Junk"`,
      `  4 "Hat"`,
      `  5 "Pin"`,
      "  8 \"a\u{fffd}b\"",
      `  9 "New9"`,
      `  10 "New10"`,
    ])
  })
}

test "a parked delete gives the server's titles, and doesn't name my new tasks" {
  with_tool(() => {
    pull_tasks([("Trip", ""), ("Hat", "")])
    _ = ok("delete 1; rename 2 Cap; add Pin --under 2")
    Peers.meddle(:move("Hat", "Trip"))
    expect ok("pull; queue").ends_with("{disputed_trip}\n    2 \"Hat\"\n")
  })
}

test "a delete that's dropped and made again starts afresh" {
  with_tool(() => {
    pull_tasks([("Trip", ""), ("Bags", "Trip")])
    _ = ok("delete 1")
    Peers.meddle(:rename("Bags", "Locker"))
    _ = ok("pull; drop 1; delete 1")
    Peers.meddle(:add("Passport", "Trip"))
    expect_parked([disputed_trip, `  3 "Passport"`])
  })
}

// ## Passing a dispute to another delete

test "a later delete is parked if it holds one that's parked for a task of mine" {
  with_tool(() => {
    _ = ok("add Trip; add Old --under t1; add Socks; sync; delete 2")
    Peers.meddle(:move("Socks", "Old"))
    expect run_command("sync").exit_code == 4

    _ = ok("delete 1")
    expect run_command("sync").exit_code == 4
    expect Peers.list.lines() == ["Trip false", ">Old false", ">>Socks false"]
    expect ok("retry 1; retry 2; sync; list") == "No tasks.\n"
  })
}

test "a delete that holds a parked one names the same tasks, until it's retried itself" {
  inner = "2: delete  (conflict: someone has changed what it would take)"
  with_tool(() => {
    pull_tasks([("Trip", ""), ("Bags", "Trip"), ("Hat", "Bags")])
    _ = ok("delete 2")
    Peers.meddle(:rename("Hat", "Cap"))
    _ = ok("pull; delete 1")
    expect_parked([disputed_trip, `  3 "Cap"`, inner, `  3 "Cap"`])

    _ = ok("retry 1")
    Peers.meddle(:rename("Trip", "Tour"))
    expect_parked([disputed_trip, `  1 "Tour"`, inner, `  3 "Cap"`])
  })
}

test "dropping a move doesn't hand a task that I never saw to another delete" {
  with_tool(() => {
    Peers.pin(["Bags"])
    _ = ok("add Trip; add Bags --under t1; add Old; sync; move 2 --under 3; delete 3; delete 1")
    Peers.meddle(:add("Passport", "Bags"))
    expect run_command("sync").exit_code == 4

    Peers.pin([])
    _ = ok("drop 2")
    expect run_command("sync").exit_code == 4
    expect ok("queue").contains("{disputed_trip}\n    4 \"Passport\"\n  3: delete")
    expect Peers.list.lines() == ["Trip false", ">Bags false", ">>Passport false", "Old false"]
  })
}

test "an unrelated delete doesn't park one that I've retried" {
  with_tool(() => {
    pull_tasks([("Trip", ""), ("Bags", "Trip"), ("Junk", "")])
    _ = ok("delete 2")
    Peers.meddle(:rename("Bags", "Locker"))
    expect ok("pull; delete 1; retry 1; delete 3; sync; pull") == "No tasks.\n"
  })
}

test "dropping an unrelated change doesn't park a delete that I've retried" {
  with_tool(() => {
    pull_tasks([("Trip", ""), ("Bags", "Trip"), ("Other", "")])
    _ = ok("delete 2; delete 1; rename 3 Other:bad")
    Peers.meddle(:add("New", "Bags"))
    expect run_command("sync").stdout.lines().count(line => line.ends_with(")")) == 3
    expect ok("retry 1; drop 3; queue") == "1 call to send:\n  1: delete\n"
    expect ok("sync; pull") == "[ ] 3 Other\n"
  })
}

test "a restore parks another delete that someone has moved one of its subtasks into" {
  is_nested = each(true, false)
  with_tool(() => {
    pull_tasks([("Trip", ""), ("Bags", "Trip"), ("Junk", if is_nested { "Trip" } else { "" })])
    _ = ok("delete 3; delete 1")
    Peers.meddle(:move("Bags", "Junk"))
    _ = ok("pull; pull; restore 1")
    expect_parked(["3: delete  (conflict: someone has changed what it would take)", `  2 "Bags"`])
    expect ok("restore 3; sync; pull").contains("2 Bags")
  })
}

test "a restore parks no delete for a task that it doesn't bring back, or that I gave up" {
  commands = each("restore 4", "delete 5; restore 5", "retry 3; restore 1")
  with_tool(() => {
    pull_tasks([("Trip", ""), ("Bags", "Trip"), ("Junk", ""), ("Hat", ""), ("Home", "")])
    _ = ok("delete 3; delete 1; delete 4")
    Peers.meddle(:move("Bags", "Junk"))
    if commands.starts_with("retry") { Peers.meddle(:rename("Bags", "Locker")) }
    _ = ok("pull; {commands}; sync")
    expect not Peers.list.has(2)
  })
}
