// What a rejection parks, and how it's fixed or retried.
import server/scenarios { CommandResult, FakeResponse, Peers, run_command }
import /src/fake_server { FakeServer }
import /src/main { ok, refusal, sync_against, sync_without_reply, with_tool }

with scenarios
with Peers = FakeServer {}

// ## What counts as a rejection

test "a status that isn't about the change parks nothing" {
  response = each(
    FakeResponse { status: each(302, 401, 407, 408, 425, 429, 500, 503) },
    FakeResponse { status: 403, headers: [("retry-after", "1")] },
  )
  with_tool(() => {
    Peers.intercept(response)
    _ = ok("add Trip")
    expect run_command("sync").exit_code == 3

    Peers.intercept(none)
    _ = ok("sync")
    expect Peers.list.lines() == ["Trip false"]
  })
}

test "a 4xx that's about the change parks it" {
  status: u16 = each(400, 403, 404, 409, 413, 422)
  with_tool(() => {
    expect ok("add Trip") == "t1\n" and sync_against(status).exit_code == 4
    expect ok("queue") == "Parked:\n  t1: add \"Trip\"  (rejected: status {status})\n"
  })
}

// ## What it holds up

test "a rejected task is parked with what depends on it, until it's fixed" {
  with_tool(() => {
    _ = ok("add Socks; sync; add Trip:bad; add Hat --under t2; move 1 --under t3; done 1; add Milk")
    expect run_command("sync") == CommandResult {
      exit_code: 4,
      stdout: """
        Sent 1: complete
        Sent t4: add "Milk" (now 2)
        Parked:
          t2: add "Trip:bad"  (rejected: status 422: not allowed)
          t3: add "Hat" under t2  (waits for t2 to be added)
          1: move under t3  (waits for t3 to be added)

        """,
    }

    expect ok("list") == """
      [ ] 2 Milk
      [ ] t2 Trip:bad  (parked)
        [ ] t3 Hat  (parked)
          [x] 1 Socks  (parked)
      3 changes are parked. See `outbox queue`.

      """

    _ = Peers.take_writes()
    expect run_command("sync").exit_code == 4 and Peers.take_writes().is_empty()

    _ = ok("rename t2 Trip; sync")
    expect Peers.list.lines() == ["Milk false", "Trip false", ">Hat false", ">>Socks true"]
  })
}

test "a rejected field doesn't hold up the others in its call" {
  with_tool(() => {
    _ = ok("add Trip; add Socks; sync; rename 2 Socks:bad; move 2 --under 1; done 2")
    expect run_command("sync").exit_code == 4
    expect Peers.list.lines() == ["Trip false", ">Socks true"]
    expect ok("queue")
      == "Parked:\n  2: rename to \"Socks:bad\"  (rejected: status 422: not allowed)\n"
  })
}

test "a move waits for its new parent to leave the task" {
  with_tool(() => {
    Peers.pin(["Socks"])
    _ = ok("add Trip; add Socks --under t1; sync; move 2; move 1 --under 2")
    expect run_command("sync").stdout == """
      Parked:
        2: move to the top level  (rejected: status 422: not allowed)
        1: move under 2  (waits for 2 to be moved out of it)

      """
  })
}

test "a delete waits for a subtask whose move was rejected" {
  with_tool(() => {
    Peers.pin(["Socks"])
    _ = ok("add Trip; add Socks --under t1; sync; move 2; delete 1")
    expect run_command("sync").stdout == """
      Parked:
        2: move to the top level  (rejected: status 422: not allowed)
        1: delete  (waits for a subtask to be moved out of it)

      """
  })
}

// ## Releasing it

test "a fix that's made before the rejection arrives is sent" {
  (bad, fix) = each(("add Hat:bad", "rename t2 Hat"), ("rename 1 Trip:bad", "rename 1 Tour"))
  with_tool(() => {
    _ = ok("add Trip; sync; {bad}")
    sync_without_reply()
    expect ok("{fix}; sync; queue") == "Nothing to send.\n"
  })
}

test "a rejected change can be sent again" {
  with_tool(() => {
    Peers.pin(["Trip"])
    _ = ok("add Trip; sync; done 1")
    expect run_command("retry 1") == refusal("no change to task 1 has been rejected")
    expect run_command("drop 1") == refusal("no change to task 1 is parked")
    expect run_command("sync").exit_code == 4

    Peers.pin([])
    _ = ok("retry 1; sync")
    expect Peers.list.lines() == ["Trip true"]
  })
}
