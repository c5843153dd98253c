// Edits to a field that someone else has changed too.
import server/scenarios { CommandResult, FakeResponse, Peers, run_command }
import /src/fake_server { FakeServer }
import /src/main {
  expect_no_call, expect_parked, ok, pull_tasks, sync_without_arriving, sync_without_reply,
  with_tool,
}
import /src/model { Change }

with scenarios
with Peers = FakeServer {}

pub const rome_or_booked = `1: rename to "Rome"  (conflict: someone has renamed it to "Booked")`

test "a field that someone else has changed is parked alone, and a drop takes theirs" {
  with_tool(() => {
    pull_tasks([("Hotel", ""), ("Milk", "")])
    _ = ok("rename 1 Rome; done 1; rename 2 Cream")
    Peers.meddle(:rename("Hotel", "Booked"))
    Peers.meddle(:mark("Milk", true))
    expect run_command("sync") == CommandResult {
      exit_code: 4,
      stdout: """
        Sent 1: complete
        Sent 2: rename to "Cream"
        Parked:
          1: rename to "Rome"  (conflict: someone has renamed it to "Booked")

        """,
    }

    expect Peers.take_writes().size == 2 and Peers.list.lines() == ["Booked true", "Cream true"]
    expect ok("list").starts_with("[x] 1 Rome  (parked)\n")
    expect ok("drop 1; list") == "[x] 1 Booked\n[x] 2 Cream\n"
    expect_no_call()
  })
}

pub fn park_rome() {
  pull_tasks([("Hotel", "")])
  _ = ok("rename 1 Rome")
  Peers.meddle(:rename("Hotel", "Booked"))
  _ = ok("pull; pull")
  expect_parked([rome_or_booked])
}

test "a retry or a fix of a clash only agrees to overwrite the value that was last fetched" {
  release = each("retry 1", "rename 1 Rome")
  later = each("Paid", "Hotel")
  with_tool(() => {
    park_rome()
    _ = ok(release)
    Peers.meddle(:rename("Booked", later))
    expect_parked(["1: rename to \"Rome\"  (conflict: someone has renamed it to \"{later}\")"])
    _ = ok("{release}; sync")
    expect Peers.list.lines() == ["Rome false"]
  })
}

test "a clash ends if the list has my value, or the one that I started from" {
  (later, writes) = each(("Rome", 0), ("Hotel", 1))
  with_tool(() => {
    park_rome()
    Peers.meddle(:rename("Booked", "Paid"))
    expect_parked([`1: rename to "Rome"  (conflict: someone has renamed it to "Paid")`])

    Peers.meddle(:rename("Paid", later))
    _ = ok("sync")
    expect Peers.take_writes().size == writes and Peers.list.lines() == ["Rome false"]
  })
}

test "changing a parked field again releases that field alone" {
  with_tool(() => {
    pull_tasks([("Trip", ""), ("Home", ""), ("Keys", "")])
    _ = ok("rename 3 Fob; move 3 --under 1")
    Peers.meddle(:move("Keys", "Home"))
    Peers.meddle(:rename("Keys", "Spare"))
    expect_parked([
      `3: rename to "Fob"  (conflict: someone has renamed it to "Spare")`,
      "3: move under 1  (conflict: someone has moved it under 2)",
    ])

    expect ok("rename 3 'Spare fob'; pull; drop 3") == "Dropped 3: move under 1\n"
    _ = ok("sync")
    expect Peers.list.lines() == ["Trip false", "Home false", ">Spare fob false"]
  })
}

test "a change that I reversed clashes only if someone has changed that field" {
  has_meddled = each(true, false)
  with_tool(() => {
    pull_tasks([("Call", ""), ("Pay", "")])
    _ = ok("done 1; reopen 1; rename 2 X; rename 2 Pay")
    if has_meddled {
      Peers.meddle(:mark("Call", true))
      expect_parked(["1: reopen  (conflict: someone has completed it)"])
    } else {
      expect ok("sync") == "Nothing is left to send.\n" and Peers.take_keys().is_empty()
    }
  })
}

test "changes that cancel out are sent after a retry if the server has moved on" {
  with_tool(() => {
    _ = ok("add Trip; sync; done 1; reopen 1")
    Peers.meddle(:mark("Trip", true))
    expect run_command("sync").exit_code == 4
    expect ok("retry 1; sync") == "Sent 1: reopen\nNothing is left to send.\n"
  })
}

test "a clash's reason says if someone moved the task to the top level or reopened it" {
  with_tool(() => {
    pull_tasks([("Trip", ""), ("Home", ""), ("Keys", "Home")])
    _ = ok("done 3; sync; move 3 --under 1; reopen 3; done 3")
    Peers.meddle(:move("Keys", none))
    Peers.meddle(:mark("Keys", false))
    expect_parked([
      "3: move under 1  (conflict: someone has moved it to the top level)",
      "3: complete  (conflict: someone has reopened it)",
    ])
  })
}

test "a delete waits for a subtask whose move clashes" {
  with_tool(() => {
    pull_tasks([("Trip", ""), ("Bags", "Trip"), ("Keys", "Trip")])
    _ = ok("move 3; delete 1")
    Peers.meddle(:move("Keys", "Bags"))
    expect_parked([
      "3: move to the top level  (conflict: someone has moved it under 2)",
      "1: delete  (waits for a subtask to be moved out of it)",
    ])

    _ = ok("retry 3; sync")
    expect Peers.list.lines() == ["Keys false"]
  })
}

test "a rejected change shows a clash, and is still rejected once that ends" {
  with_tool(() => {
    pull_tasks([("Hotel", "")])
    _ = ok("rename 1 Rome:bad")
    expect run_command("sync").exit_code == 4

    Peers.meddle(:rename("Hotel", "Booked"))
    expect_parked([`1: rename to "Rome:bad"  (conflict: someone has renamed it to "Booked")`])
    Peers.meddle(:rename("Booked", "Hotel"))
    expect_parked([`1: rename to "Rome:bad"  (rejected: status 422: not allowed)`])
  })
}

test "a move that clashes and makes a loop is parked as a loop" {
  with_tool(() => {
    pull_tasks([("Trip", ""), ("Home", ""), ("Keys", "")])
    _ = ok("move 3 --under 1")
    Peers.meddle(:move("Keys", "Home"))
    Peers.meddle(:move("Trip", "Keys"))
    _ = ok("pull")
    expect_parked([
      "3: move to the top level  (conflict: the parent that you chose is now inside it)",
    ])
  })
}

test "a change that's made after a pull showed my value starts from that" {
  with_tool(() => {
    pull_tasks([("Hotel", "")])
    _ = ok("rename 1 Rome")
    Peers.meddle(:rename("Hotel", "Rome"))
    expect ok("pull; rename 1 Milan; sync; list") == "[ ] 1 Milan\n"
  })
}

test "the title that a clash shows can't control the terminal" {
  with_tool(() => {
    park_rome()
    Peers.meddle(:rename("Booked", "a\nb\u{1b}"))
    expect ok("pull; queue").ends_with("renamed it to \"a\u{fffd}b\u{fffd}\")\n")
  })
}

// ## Clashes and lost replies

test "my own call's landing is no clash, whatever its repeat gets" {
  status = each<u16?>(none, 403, 500)
  later = each("Milan", "Hotel")
  with_tool(() => {
    pull_tasks([("Hotel", "")])
    _ = ok("rename 1 Rome")
    sync_without_reply()
    _ = ok("rename 1 {later}")
    Peers.intercept(status.map(code => FakeResponse { status: code }))
    if status is not none { _ = ok("pull") }

    Peers.intercept(none)
    _ = ok("sync")
    expect Peers.list.lines() == ["{later} false"]
  })
}

test "my own call's landing is a clash if I dropped that call" {
  with_tool(() => {
    pull_tasks([("Hotel", "")])
    _ = ok("rename 1 Rome")
    sync_without_reply()
    _ = ok("drop 1; rename 1 Milan")
    expect_parked([`1: rename to "Milan"  (conflict: someone has renamed it to "Rome")`])
  })
}

test "an unanswered edit isn't repeated over someone else's change" {
  has_landed = each(true, false)
  first = each("pull", "list")
  with_tool(() => {
    pull_tasks([("Hotel", "")])
    _ = ok("rename 1 Rome")
    if has_landed { sync_without_reply() } else { sync_without_arriving() }
    Peers.meddle(:rename(if has_landed { "Rome" } else { "Hotel" }, "Booked"))
    _ = ok(first)
    expect_parked([rome_or_booked])
    expect Peers.list.lines() == ["Booked false"]
  })
}

test "the fields of an unanswered edit that don't clash still go, even if they had landed" {
  has_landed = each(true, false)
  with_tool(() => {
    pull_tasks([("Hotel", ""), ("Trip", ""), ("Home", "")])
    _ = ok("rename 1 Rome; move 1 --under 2; done 1")
    if has_landed { sync_without_reply() } else { sync_without_arriving() }
    Peers.meddle(:rename(if has_landed { "Rome" } else { "Hotel" }, "Booked"))
    _ = ok("move 1 --under 3")
    expect run_command("sync").stdout.ends_with("Parked:\n  {rome_or_booked}\n")
    expect Peers.list.lines() == ["Trip false", "Home false", ">Booked true"]
  })
}

test "an unanswered edit is parked if it landed and someone undid it" {
  with_tool(() => {
    pull_tasks([("Call", "")])
    _ = ok("done 1; rename 1 Ring")
    sync_without_reply()
    Peers.meddle(:mark("Ring", false))
    expect ok("pull").starts_with("Sent 1: ")
    expect_parked(["1: complete  (conflict: someone has reopened it)"])
    expect Peers.list.lines() == ["Ring false"]
  })
}

test "an edit stays unanswered unless there's a list before its repeat, and one after" {
  lists = each(0, 1)
  with_tool(() => {
    pull_tasks([("Call", "")])
    _ = ok("done 1")
    sync_without_arriving()
    Peers.limit_lists(lists)
    outcome = run_command("sync")
    expect outcome.exit_code == 3 and outcome.stderr.contains("task 1")
    expect Peers.take_keys().size == lists

    Peers.limit_lists(none)
    expect ok("pull") == "Sent 1: complete\n[x] 1 Call\n" and Peers.take_writes().size == 1
  })
}

test "an edit to a new task whose reply was lost starts from what that call sent" {
  with_tool(() => {
    _ = ok("add Hotel")
    sync_without_reply()
    Peers.meddle(:rename("Hotel", "Booked"))
    _ = ok("rename t1 Rome; pull")
    expect_parked([rome_or_booked])
  })
}

test "whatever fails during a sync, an edit doesn't overwrite what someone does next" {
  with_tool(() => {
    pull_tasks([("Hotel:a", "")])
    _ = ok("rename 1 Hotel:mine")
    _ = simulate(() => run_command("sync"))
    scenarios.wait(1m)  // A call may still be on its way.
    Peers.meddle(:rename("Hotel", "Hotel:theirs"))

    // A power cut can undo a save that failed, so another is made before the queue is read.
    is_queued = ok("add Milk; queue").contains("rename")
    expect run_command("sync").exit_code == if is_queued { 4 } else { 0 }
    expect Peers.list.lines() == ["Hotel:theirs false", "Milk false"]
  })
}

// ## Titles that the server tidies

test "a title that the server tidied isn't someone else's change, but a later one is" {
  with_tool(() => {
    Peers.trim_titles()
    _ = ok("pull; add 'Milk '; sync; rename 1 Cream; sync")
    expect Peers.list.lines() == ["Cream false"]
    _ = ok("rename 1 'Tea '; sync; delete 1; sync")
    expect Peers.list.items.is_empty()

    expect ok("add 'Jam '; sync; list") == "[ ] 2 Jam\n"
    _ = ok("rename 2 Honey")
    Peers.meddle(:rename("Jam", "Figs"))
    expect_parked([`2: rename to "Honey"  (conflict: someone has renamed it to "Figs")`])
    expect Peers.list.lines() == ["Figs false"]
  })
}

test "a new title in the reply to another field's edit is someone else's" {
  with_tool(() => {
    pull_tasks([("Hotel", "")])
    Peers.meddle_later([Change.rename("Hotel", "Booked")])
    _ = ok("done 1; sync; rename 1 Rome")
    expect_parked([rome_or_booked])
  })
}

test "a reply is accepted without a title that can be read" {
  body = each(`{"id":1}`, `{"id":1,"title":null}`, `{"id":1,"title":7}`)
  with_tool(() => {
    Peers.intercept(FakeResponse { body })
    expect ok("add Milk; sync; list") == "[ ] 1 Milk\n"
  })
}

test "a tidied rename whose reply never arrives is parked" {
  with_tool(() => {
    Peers.trim_titles()
    pull_tasks([("Milk", "")])
    _ = ok("rename 1 'Tea '")
    sync_without_reply()
    expect_parked([`1: rename to "Tea "  (conflict: someone has renamed it to "Tea")`])
  })
}
