// New tasks that I delete while the call that adds them is unanswered.
import server/scenarios { Peers, run_command, set_peer, write_file }
import /src/fake_server { FakeServer }
import /src/main { ok, pull_tasks, sync_without_reply, with_tool }
import ./restoring { expect_not_restored, no_task_to_restore }

with scenarios
with Peers = FakeServer {}

// ## Deleting one

test "a task whose reply was lost can still be deleted" {
  with_tool(() => {
    _ = ok("add Trip")
    sync_without_reply()

    set_peer("server", :down)
    expect run_command("sync").exit_code == 3

    set_peer("server", :ok)
    expect ok("delete t1; sync; list") == "No tasks.\n" and Peers.list.items.is_empty()
  })
}

test "the queue has the deletes that will follow a deleted addition's call" {
  with_tool(() => {
    pull_tasks([("Hat", "")])
    _ = ok("add Trip; add Bags --under t1")
    sync_without_reply()
    expect ok("move 1 --under t1; delete t1; list") == "No tasks.\n"
    expect ok("queue") == """
      Sent with no answer, and to be sent again:
        t1: add "Trip"
      2 calls to send:
        t1: delete
        1: delete

      """

    _ = ok("sync")
    expect Peers.list.items.is_empty()
    expect Peers.take_writes() == [
      `POST tasks {"title":"Trip","parent":null,"done":false}`,
      "DELETE tasks 2",
      "DELETE tasks 1",
    ]
  })
}

// The server has Trip, but its reply was lost. I've since renamed it and deleted it.
fn delete_unanswered_trip() {
  _ = ok("pull; add Trip; add Bags --under t1; add Tickets --under t1")
  sync_without_reply()
  _ = Peers.take_writes()
  expect ok("rename t1 Rome; delete t1; list") == "No tasks.\n"
  expect_not_restored("t1", "a call for task t1 has had no answer, so pull first")
}

test "the server never hears of a deleted addition's changes and new subtasks" {
  first = each("pull", "list")
  with_tool(() => {
    delete_unanswered_trip()
    _ = ok("{first}; sync")
    expect Peers.take_writes() == ["DELETE tasks 1"] and Peers.list.items.is_empty()
  })
}

test "a deleted addition whose call is given up is forgotten, and what it held is deleted" {
  is_dropped = each(true, false)
  with_tool(() => {
    pull_tasks([("Hat", "")])
    _ = ok("add Trip:bad; add Bags --under t1")
    sync_without_reply()
    _ = ok("move 1 --under t2; delete t1")
    if is_dropped {
      expect ok("drop t1").starts_with("Dropped t1: add \"Trip:bad\"\nThe server")
    }

    expect ok("pull; queue") == "1 call to send:\n  1: delete\n"
    expect_not_restored("t1", no_task_to_restore("t1"))
  })
}

test "a deleted addition takes no task that I never saw, whatever becomes of its call" {
  (title, command) = each(("Trip", "pull"), ("Trip:bad", "pull"), ("Trip", "drop t1"))
  with_tool(() => {
    pull_tasks([("Home", ""), ("Old", "Home")])
    _ = ok("delete 2; add {title}")
    Peers.meddle(:add("Passport", "Old"))
    sync_without_reply()
    _ = ok("move 1 --under t1; delete t1; {command}")
    outcome = run_command("sync")
    expect outcome.exit_code == 4 and outcome.stdout.count("    3 \"Passport\"\n") == 2
    expect Peers.list.has(3)
  })
}

// ## Restoring one

test "a deleted addition can be restored after a pull" {
  with_tool(() => {
    _ = ok("add Milk")
    sync_without_reply()
    _ = ok("delete t1")
    expect_not_restored("t1", "a call for task t1 has had no answer, so pull first")
    expect ok("pull; restore t1; sync; pull") == "[ ] 1 Milk\n"
  })
}

test "a deleted addition is restored with my changes and its new subtasks" {
  with_tool(() => {
    delete_unanswered_trip()
    expect ok("pull; restore t1") == "Restored 1 \"Rome\"\n"
    expect ok("list") == """
      [ ] 1 Rome  (queued)
        [ ] t2 Bags  (queued)
        [ ] t3 Tickets  (queued)

      """

    _ = ok("sync")
    expect Peers.take_writes().size == 3
    expect Peers.list.lines() == ["Rome false", ">Bags false", ">Tickets false"]
  })
}

test "a deleted addition keeps its changes if it went with a new task that was never sent" {
  with_tool(() => {
    _ = ok("add Trip; add Bags --under t1")
    sync_without_reply()
    _ = ok("done t1; add Junk; move t1 --under t3; delete t3; pull; restore t1")
    expect ok("sync; pull") == "[x] 1 Trip\n  [ ] 2 Bags\n"
  })
}

test "a task that went with a deleted addition is restored under it" {
  with_tool(() => {
    pull_tasks([("Hat", "")])
    _ = ok("add Trip")
    sync_without_reply()
    expect ok("move 1 --under t1; delete t1; pull; restore t1; sync; pull")
      == "[ ] 2 Trip\n  [ ] 1 Hat\n"
  })
}

test "a deleted addition that an earlier version forgot is restored as its call sent it" {
  saved: [Str] = [
    `{"unanswered":{"call":{"create":["t1",{"title":"Trip","place":"top","is_done":false}]},`,
    `"key":"first"},"last_temporary":1}`,
  ]
  with_tool(() => {
    _ = ok("pull")
    write_file("data/outbox.json", saved.join(""))
    expect_not_restored("t1", "a call for task t1 has had no answer, so pull first")
    expect ok("pull; restore t1; sync; pull") == "[ ] 1 Trip\n"
  })
}
