// Taking back a delete.
import tasks
import server/scenarios { Peers, read_file, run_command, set_peer }
import /src/fake_server { FakeServer }
import /src/main {
  expect_no_call, expect_parked, ok, pull_tasks, refusal, sync_against, sync_without_arriving,
  sync_without_reply, with_tool,
}
import ./clashes { park_rome, rome_or_booked }
import ./disputes { delete_trip, disputed_trip }

with scenarios
with Peers = FakeServer {}

pub fn expect_not_restored(id: Str, message: Str) {
  saved = read_file("data/outbox.json")
  expect run_command("restore {id}") == refusal(message)
  expect read_file("data/outbox.json") == saved
}

pub fn no_task_to_restore(id: Str) -> Text {
  "there's no task {id}: one that the server has deleted, or never had, can't be restored"
}

// ## What comes back

test "a restored task comes back with its subtasks, and needs no call" {
  with_tool(() => {
    pull_tasks([("Trip", ""), ("Bags", "Trip"), ("Tickets", "Trip")])
    Peers.meddle(:mark("Tickets", true))
    before = ok("pull")
    expect ok("delete 1; restore 1") == "Restored 1 \"Trip\"\n" and ok("list") == before
    expect_no_call()
  })
}

test "a restored task comes back with my other changes" {
  with_tool(() => {
    pull_tasks([("Trip", ""), ("Bags", "Trip")])
    expect ok("rename 2 Cases; add Passport --under 1; delete 1; restore 1; list") == """
      [ ] 1 Trip
        [ ] 2 Cases  (queued)
        [ ] t1 Passport  (queued)

      """

    _ = ok("sync")
    expect Peers.take_writes().size == 2
    expect Peers.list.lines() == ["Trip false", ">Cases false", ">Passport false"]
  })
}

test "a restore brings back no subtask that I deleted separately or moved out" {
  with_tool(() => {
    pull_tasks([("Trip", ""), ("Bags", "Trip"), ("Tickets", "Trip"), ("Keys", "Trip")])
    _ = ok("delete 2; move 4; delete 1")
    expect_not_restored("2", "task 2 is under a deleted task, so restore 1 first")
    expect_not_restored("3", "task 3 is under a deleted task, so restore 1 first")
    expect ok("restore 1; list") == "[ ] 1 Trip\n  [ ] 3 Tickets\n[ ] 4 Keys  (queued)\n"

    _ = ok("sync")
    expect Peers.take_writes() == [`PATCH tasks 4 {"parent":null}`, "DELETE tasks 2"]
  })
}

test "a parked delete can be taken back, which shows what has been fetched" {
  with_tool(() => {
    pull_tasks([("Trip", ""), ("Bags", "Trip")])
    _ = ok("delete 1")
    Peers.meddle(:rename("Bags", "Locker"))
    expect_parked([disputed_trip, `  2 "Locker"`])
    expect ok("restore 1; list") == "[ ] 1 Trip\n  [ ] 2 Locker\n"
    expect ok("queue") == "Nothing to send.\n"
    expect_no_call()
  })
}

test "a restored task's other parked changes stay parked, and it has my title" {
  with_tool(() => {
    park_rome()
    expect ok("delete 1; restore 1") == "Restored 1 \"Rome\"\n"
    expect_parked([rome_or_booked])
    expect ok("rename 1 'a\nb'; delete 1; restore 1") == "Restored 1 \"a\u{fffd}b\"\n"
  })
}

test "a task that I moved under a forgotten one is restored in that one's place" {
  with_tool(() => {
    pull_tasks([("Trip", ""), ("Hat", "")])
    _ = ok("add Bags --under 1; move 2 --under t1; delete t1")
    expect ok("delete 1; restore 1; list") == "[ ] 1 Trip\n"
    expect ok("restore 2; sync; pull") == "[ ] 1 Trip\n  [ ] 2 Hat\n"
  })
}

test "a restore puts my task in the place of its parent, if someone has deleted that" {
  with_tool(() => {
    pull_tasks([("Trip", ""), ("Bags", "Trip")])
    _ = ok("rename 2 Cases; add Hat --under 2; delete 1")
    Peers.meddle(:delete("Bags"))
    expect ok("pull; restore 1; sync; pull") == "[ ] 1 Trip\n  [ ] 3 Hat\n"
  })
}

// ## What's refused

test "the outermost delete has to be taken back first" {
  with_tool(() => {
    pull_tasks([("Trip", ""), ("Bags", "Trip")])
    before = ok("add Hat --under 2; list")
    _ = ok("delete 2; delete 1")
    expect_not_restored("t1", "task t1 is under a deleted task, so restore 1 first")
    _ = ok("restore 1")
    expect_not_restored("t1", "task t1 is under a deleted task, so restore 2 first")
    expect ok("restore 2; list") == before
  })
}

test "a delete can be taken back after a sync that reached nobody, but not after one that sent it" {
  with_tool(() => {
    pull_tasks([("Trip", "")])
    _ = ok("delete 1")
    set_peer("server", :down)
    expect run_command("sync").exit_code == 3
    _ = ok("restore 1")

    set_peer("server", :ok)
    expect_no_call()
    _ = ok("delete 1; sync")
    expect_not_restored("1", no_task_to_restore("1"))
    expect ok("list") == "No tasks.\n"
  })
}

test "a swapped id can be restored, but not a task that's shown, forgotten or unknown" {
  with_tool(() => {
    expect ok("pull; add Milk; sync; delete t1; restore t1") == "Restored 1 \"Milk\"\n"
    expect_not_restored("t1", "you haven't deleted task 1")
    _ = ok("add Junk; delete t2")
    expect_not_restored("t2", no_task_to_restore("t2"))
    expect_no_call()
    expect_not_restored("99", no_task_to_restore("99"))
    expect run_command("restore").exit_code == 2 and run_command("restore x").exit_code == 2
    expect ok("--help").contains("restore")
  })
}

// ## Restoring around a sync

test "a restore and a sync at once either keep the task or refuse" {
  with_tool(() => {
    pull_tasks([("Trip", "")])
    _ = ok("delete 1")
    commands = ["sync", "restore 1"]
    outcomes = simulate(only: [], () => tasks.map_index(2, at => run_command(commands[at])))
    is_on_server = Peers.list.has(1)
    expect outcomes[0].exit_code == 0 and outcomes[1].exit_code == if is_on_server { 0 } else { 1 }
    expect ok("list") == if is_on_server { "[ ] 1 Trip\n" } else { "No tasks.\n" }
  })
}

test "a delete that got no answer is only taken back once a pull shows that it didn't land" {
  has_landed = each(true, false)

  // On the server 2 is still under 1, so the one call stands for both deletes.
  (id, left) = each(("1", "[ ] 1 Trip\n"), ("2", "[ ] 2 Bags\n"))
  with_tool(() => {
    pull_tasks([("Trip", ""), ("Bags", "Trip")])
    _ = ok("move 2; delete 2; delete 1")
    if has_landed { sync_without_reply() } else { sync_without_arriving() }
    expect_not_restored(id, "a call for task 1 has had no answer, so pull first")

    _ = ok("pull")
    if has_landed {
      expect_not_restored(id, no_task_to_restore(id))
    } else {
      expect ok("restore {id}; sync; pull") == left
    }
  })
}

test "an unanswered call that can't have deleted the task doesn't hold up its restore" {
  change = each("delete 3", "rename 1 Tour", "add Hat --under 2")
  with_tool(() => {
    pull_tasks([("Trip", ""), ("Bags", "Trip"), ("Junk", "")])
    _ = ok(change)
    sync_without_reply()
    before = ok("list; queue")
    expect ok("delete 1; restore 1; queue") == before
    expect ok("sync; pull").contains("\n  [ ] 2 Bags\n") and Peers.take_writes().size == 1
  })
}

test "a delete that's restored and made again isn't parked for its first 500" {
  with_tool(() => {
    pull_tasks([("Trip", "")])
    _ = ok("delete 1")
    expect sync_against(500).exit_code == 3
    _ = ok("pull; restore 1; delete 1")
    expect sync_against(500).exit_code == 3
  })
}

test "whatever fails during a sync, a task that's then restored is still on the server" {
  with_tool(() => {
    pull_tasks([("Trip", ""), ("Bags", "Trip")])
    _ = ok("delete 1")
    _ = simulate(() => run_command("sync"))
    scenarios.wait(1m)  // A call may still be on its way.
    if run_command("restore 1").exit_code == 0 {
      expect ok("sync; pull") == "[ ] 1 Trip\n  [ ] 2 Bags\n"
    } else {
      expect ok("sync; pull") == "No tasks.\n"
    }
  })
}

// ## Deletes that only followed from the restored one

test "a restore takes back the parked delete that followed from a clashing move" {
  with_tool(() => {
    delete_trip()
    Peers.meddle(:move("Hat", "Home"))
    _ = ok("pull")
    expect_not_restored("4", "task 4 is under a deleted task, so restore 1 first")
    expect ok("restore 1; list").contains("\n  [ ] 4 Hat  (parked)\n")
    expect_parked(["4: move under 1  (conflict: someone has moved it under 5)"])
    expect ok("retry 4; sync; pull").contains("\n  [ ] 4 Hat\n[ ] 5 Home\n")
  })
}

test "a restore takes back the delete behind a clashing move of a task that was new" {
  with_tool(() => {
    pull_tasks([("Trip", ""), ("Home", "")])
    _ = ok("add Hat")
    sync_without_reply()
    _ = ok("move t1 --under 1; delete 1; pull")
    Peers.meddle(:move("Hat", "Home"))
    _ = ok("pull; restore 1")
    expect_parked(["3: move under 1  (conflict: someone has moved it under 2)"])
  })
}

test "a restore leaves the delete of a moved task that I deleted by its own id" {
  with_tool(() => {
    pull_tasks([("Trip", ""), ("Hat", ""), ("Home", "")])
    _ = ok("move 2 --under 1; delete 1; restore 1; delete 2; delete 1")
    Peers.meddle(:move("Hat", "Home"))
    expect ok("pull; restore 1; sync; pull") == "[ ] 1 Trip\n[ ] 3 Home\n"
  })
}

test "a restore takes back a delete that followed from a move and was rejected" {
  with_tool(() => {
    pull_tasks([("Trip", ""), ("Bags", "Trip")])
    Peers.pin(["Trip", "Bags"])
    _ = ok("move 2; move 1 --under 2; delete 2")
    expect run_command("sync").stdout.contains("1: delete  (rejected")

    Peers.pin([])
    expect ok("restore 2; retry 2; sync; pull") == "[ ] 2 Bags\n  [ ] 1 Trip\n"
  })
}

test "once the deleted task has gone, each that I moved under it is restored with its subtasks" {
  with_tool(() => {
    pull_tasks([("Trip", ""), ("Bags", ""), ("Hat", ""), ("Keys", ""), ("Home", "")])
    _ = ok("move 2 --under 1; move 3 --under 2; move 4 --under 1; delete 1")
    Peers.meddle(:move("Hat", "Home"))
    Peers.meddle(:delete("Trip"))
    _ = ok("pull; restore 2")
    expect run_command("sync").stdout == """
      Sent 4: delete
      Parked:
        3: move under 2  (conflict: someone has moved it under 5)

      """
  })
}
