// Giving up a change, and what goes with it.
import server/scenarios { Peers, run_command }
import /src/fake_server { FakeServer }
import /src/main { ok, pull_tasks, refusal, sync_against, with_tool }

with scenarios
with Peers = FakeServer {}

// ## Parked changes

test "dropping a change drops what depends on it, and nothing else" {
  with_tool(() => {
    _ = ok("add Old; add Socks --under t1; sync")
    _ = ok("add Trip:bad; add Hat --under t3; move 2 --under t3; delete 1")
    expect run_command("sync").exit_code == 4
    expect ok("done 2; add Milk; drop t3") == """
      Dropped t3: add "Trip:bad"
      Dropped 2: move under t3
      Dropped t4: add "Hat" under t3
      Dropped 1: delete

      """
    expect ok("sync; list") == "[ ] 1 Old\n  [x] 2 Socks\n[ ] 3 Milk\n"
  })
}

test "a waiting change can be dropped by itself" {
  with_tool(() => {
    _ = ok("add Socks; sync; add Trip:bad; move 1 --under t2")
    expect run_command("sync").exit_code == 4
    expect ok("drop 1") == "Dropped 1: move under t2\n"
    expect ok("rename t2 Trip; sync; list") == "[ ] 1 Socks\n[ ] 2 Trip\n"
  })
}

test "a task's rejected change is dropped before its waiting one" {
  with_tool(() => {
    _ = ok("add Socks; sync; add Trip:bad; move 1 --under t2; rename 1 Socks:bad")
    expect run_command("sync").exit_code == 4
    expect ok("drop t1") == "Dropped 1: rename to \"Socks:bad\"\n"
    expect ok("rename t2 Trip; sync; list") == "[ ] 2 Trip\n  [ ] 1 Socks\n"
  })
}

test "dropping a move drops the one that would then make a loop, and no other" {
  with_tool(() => {
    Peers.pin(["Socks"])
    _ = ok("add Trip; add Socks --under t1; add Hat; add Junk; sync; move 2; move 1 --under 2")
    expect run_command("sync").exit_code == 4
    expect ok("move 3 --under 1; delete 4; drop 2")
      == "Dropped 2: move to the top level\nDropped 1: move under 2\n"
    expect ok("sync; list") == "[ ] 1 Trip\n  [ ] 2 Socks\n  [ ] 3 Hat\n"
  })
}

test "dropping a rejected delete brings back what it hid" {
  with_tool(() => {
    Peers.pin(["Trip"])
    _ = ok("add Trip; sync; add Socks --under 1; delete 1")
    expect run_command("sync").exit_code == 4 and Peers.list.last_id == 1
    expect ok("list") == "No tasks.\n1 change is parked. See `outbox queue`.\n"
    expect ok("drop 1; sync; list") == "[ ] 1 Trip\n  [ ] 2 Socks\n"
  })
}

// ## Unanswered calls

test "a call that's never answered can be dropped" {
  with_tool(() => {
    _ = ok("add Trip; add Milk")
    expect sync_against(500).exit_code == 3
    expect run_command("drop t2") == refusal("a call for task t1 has had no answer, so sync first")
    expect ok("drop t1").ends_with("The server may have acted on the first of these already.\n")
    expect ok("sync; list") == "[ ] 1 Milk\n"
  })
}

test "a delete that's never answered can be dropped, even if it only follows from another" {
  with_tool(() => {
    _ = ok("add Trip; add Junk --under t1; sync; move 2; move 1 --under 2; delete 2")
    expect sync_against(500).exit_code == 3
    expect ok("drop 1").starts_with("Dropped 1: delete\n")
    _ = ok("sync")
    expect Peers.list.lines() == ["Trip false"]
  })
}

test "a new task that's never answered is reported as it was when it's dropped" {
  with_tool(() => {
    _ = ok("add Trip")
    expect sync_against(500).exit_code == 3
    expect ok("rename t1 Tour; done t1; drop t1")
      .starts_with("Dropped t1: add \"Tour\", completed\n")
  })
}

// ## Tasks that I moved under a deleted one

test "a drop takes a clashing move under a deleted task, before that task has gone as after" {
  with_tool(() => {
    pull_tasks([("Old", ""), ("Keys", ""), ("Work", "")])
    _ = ok("move 2 --under 1; delete 1")
    Peers.meddle(:move("Keys", "Work"))
    expect ok("pull; drop 2") == "Dropped 2: move under 1\nDropped 2: delete\n"
    expect ok("list") == "[ ] 3 Work\n  [ ] 2 Keys\n"
    expect ok("queue") == "1 call to send:\n  1: delete\n"
    _ = ok("sync")
    expect Peers.take_writes() == ["DELETE tasks 1"]
  })
}

test "a parked delete that's dropped doesn't come back through a move under another" {
  with_tool(() => {
    pull_tasks([("Old", ""), ("Keys", "")])
    _ = ok("move 2 --under 1; delete 2; delete 1")
    Peers.meddle(:rename("Keys", "Fob"))
    expect ok("pull; retry 1; drop 2") == "Dropped 2: delete\nDropped 2: move under 1\n"
    expect ok("sync; pull") == "[ ] 2 Fob\n"
  })
}

test "a waiting delete that's dropped doesn't come back through the move behind it" {
  with_tool(() => {
    pull_tasks([("Old", ""), ("Trip", ""), ("Bags", "Trip"), ("Keys", "Trip")])
    _ = ok("move 4; move 2 --under 1; delete 1")
    Peers.meddle(:move("Keys", "Bags"))
    expect ok("pull; drop 2") == "Dropped 2: delete\nDropped 2: move under 1\n"
    expect ok("retry 4; sync; pull") == "[ ] 2 Trip\n  [ ] 3 Bags\n[ ] 4 Keys\n"
  })
}
