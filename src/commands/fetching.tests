// Fetching the server's list, and fitting the queue to what other people have done to it.
import server/scenarios { Behavior, Peers, checkpoint, run_command, set_peer_behavior }
import /src/fake_server { FakeServer }
import /src/main { ok, pull_tasks, with_tool }

with scenarios
with Peers = FakeServer {}

test "a pull shows the queued changes on top of the server's list" {
  with_tool(() => {
    _ = ok("add Trip; sync; done 1")
    Peers.meddle(:add("Socks", "Trip"))
    Peers.meddle(:rename("Trip", "Tour"))
    expect ok("pull") == "[x] 1 Tour  (queued)\n  [ ] 2 Socks\n"
    expect ok("list") == "[x] 1 Tour  (queued)\n  [ ] 2 Socks\n"
  })
}

test "a task that I added under a deleted one is sent if someone moves its parent out" {
  with_tool(() => {
    pull_tasks([("Trip", ""), ("Bags", "Trip")])
    _ = ok("add Hat --under 2; delete 1")
    Peers.meddle(:move("Bags", none))
    expect ok("sync; list") == "[ ] 2 Bags\n  [ ] 3 Hat\n"
    expect Peers.take_writes()
      == [`POST tasks {"title":"Hat","parent":2,"done":false}`, "DELETE tasks 1"]
  })
}

test "work on a task that someone deleted is parked, and can be added again" {
  with_tool(() => {
    _ = ok("add Trip; sync; rename 1 Tour; add Socks --under 1")
    Peers.meddle(:delete("Trip"))
    expect run_command("sync").stdout == """
      Parked:
        t3: add "Tour"  (conflict: it was task 1, which someone has deleted)
        t2: add "Socks" under t3  (waits for t3 to be added)

      """
    expect ok("retry t3; sync; list") == "[ ] 2 Tour\n  [ ] 3 Socks\n"
  })
}

test "a move that would now make a loop is parked" {
  with_tool(() => {
    _ = ok("add Trip; add Socks; sync; move 2 --under 1")
    Peers.meddle(:move("Trip", "Socks"))
    expect run_command("sync").stdout.contains("the parent that you chose is now inside it")
    expect ok("drop 2; list") == "[ ] 2 Socks\n  [ ] 1 Trip\n"
  })
}

// ## Lists that are wrong or slow

test "a list that can't be right is refused" {
  body = each(
    "<html>Sign in</html>",
    `{}`,
    `{"tasks":[{"id":1,"title":"Loop","parent":1,"done":false}]}`,
    `{"tasks":[{"id":1,"title":"Orphan","parent":9,"done":false}]}`,
    `{"tasks":[{"id":1,"title":"A","done":false},{"id":1,"title":"B","done":false}]}`,
  )
  with_tool(() => {
    _ = ok("add Trip; sync")
    set_peer_behavior("server", Behavior { body })
    expect run_command("pull").exit_code == 3
    expect ok("list") == "[ ] 1 Trip\n"
  })
}

test "a list that's slow to arrive is fetched, as long as it keeps coming" {
  send_duration = each(15s, 2m)
  title = "a".repeat(50_000)
  body = "\{\"tasks\":[\{\"id\":1,\"title\":\"{title}\",\"done\":false\}]\}"
  with_tool(() => {
    set_peer_behavior("server", Behavior { body, send_duration })
    expect ok("pull") == "[ ] 1 {title}\n"
  })
}

test "a list that doesn't come, or stops coming, is given up after three tries" {
  behavior = each(
    Behavior { response: each(:stall, :drop, :status(503)) },
    Behavior { body: `{"tasks":[]}`, send_duration: 1h },
  )
  with_tool(() => {
    set_peer_behavior("server", behavior)
    since = checkpoint()
    expect run_command("pull").exit_code == 3 and since.outgoing_calls("").size == 3
  })
}
