// The commands that change and show the list with no server.
import server/scenarios { Peers, run_command }
import /src/fake_server { FakeServer }
import /src/main { ok, refusal, with_tool }

with scenarios
with Peers = FakeServer {}

test "the list shows the changes before they're sent" {
  with_tool(() => {
    expect ok("list") == "No tasks.\n"
    expect ok("add Trip") == "t1\n"
    _ = ok("add Pack --under t1; add Sox; add Junk; rename t3 'Wool socks'; move t3 --under t2")
    expect ok("done t2; done t3; reopen t2; delete t4; list") == """
      [ ] t1 Trip  (queued)
        [ ] t2 Pack  (queued)
          [x] t3 Wool socks  (queued)

      """
    expect ok("move t3; delete t1; list") == "[x] t3 Wool socks  (queued)\n"
  })
}

test "the queue has the folded changes, parents first" {
  with_tool(() => {
    expect ok("add Junk; done t1; delete t1; queue") == "Nothing to send.\n"
    expect ok("add Sox; add Trip; rename t2 Socks; move t2 --under t3; done t2; queue") == """
      2 calls to send:
        t3: add "Trip"
        t2: add "Socks" under t3, completed

      """
  })
}

test "a change that makes no sense is refused" {
  with_tool(() => {
    before = ok("add Trip; add Pack --under t1; list")
    expect run_command("done 7") == refusal("there's no task 7")
    expect run_command("add Socks --under t9") == refusal("there's no task t9")
    expect run_command("move t1 --under t2") == refusal("task t1 can't go inside itself")
    expect run_command("add ' '").exit_code == 2
    expect run_command("done Trip").exit_code == 2
    expect ok("list") == before
  })
}

test "a title can't control the terminal" {
  with_tool(() => {
    expect ok("add 'a\nb\u{1b}'; list") == "[ ] t1 a\u{fffd}b\u{fffd}  (queued)\n"
  })
}
