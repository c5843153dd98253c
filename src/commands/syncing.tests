// What a sync sends to a server that accepts it all.
import tasks
import server/scenarios { Peers, checkpoint, run_command, set_peer }
import /src/fake_server { FakeServer }
import /src/main { ok, sync_against, with_tool }
import /src/model { Change, Step }

with scenarios
with Peers = FakeServer {}

test "a sync sends parents first, and swaps the temporary ids" {
  with_tool(() => {
    expect ok("add Socks; add Trip; move t1 --under t2; done t1; sync") == """
      Sent t2: add "Trip" (now 1)
      Sent t1: add "Socks" under 1, completed (now 2)
      Nothing is left to send.

      """
    expect ok("list") == "[ ] 1 Trip\n  [x] 2 Socks\n"

    _ = ok("add Hat --under t2; rename t1 Boots; move 2; delete t2; sync")
    expect Peers.take_writes() == [
      `POST tasks {"title":"Trip","parent":null,"done":false}`,
      `POST tasks {"title":"Socks","parent":1,"done":true}`,
      `PATCH tasks 2 {"title":"Boots","parent":null}`,
      `DELETE tasks 1`,
    ]
  })
}

test "a task that's added and deleted offline causes no calls, even if a sync was tried" {
  connection = each(scenarios.PeerResponse.down, :ok)
  with_tool(() => {
    set_peer("server", connection)
    _ = ok("add Junk; add More --under t1; done t2")
    expect sync_against(401).exit_code == 3

    set_peer("server", :ok)
    since = checkpoint()
    expect ok("delete t1; sync") == "Nothing is left to send.\n"
    expect since.outgoing_calls("").is_empty()
  })
}

test "a temporary id still works after later syncs" {
  with_tool(() => {
    expect ok("add Trip; sync; pull; done t1; sync; add Hat --under t1; sync; list")
      == "[x] 1 Trip\n  [ ] 2 Hat\n"
  })
}

test "whatever fails during a sync, each change lands once" {
  with_tool(() => {
    _ = ok("add Old; add Socks --under t1; sync; add Trip; move 2 --under t3; delete 1")
    _ = simulate(() => run_command("sync"))
    _ = ok("rename t3 Tour; done 2; sync")
    scenarios.wait(1m)  // A call may still be on its way.
    expect Peers.list.lines() == ["Tour false", ">Socks true"] and Peers.list.last_id == 3
    expect ok("list") == "[ ] 3 Tour\n  [x] 2 Socks\n"
  })
}

test "two syncs and a new task at once lose nothing and repeat nothing" {
  with_tool(() => {
    _ = ok("add Trip; add Pack --under t1")
    set_peer("server", :flaky(30))
    commands = ["sync", "sync", "add Socks --under t2"]
    _ = simulate(only: [], () => tasks.map_index(3, at => run_command(commands[at])))

    set_peer("server", :ok)
    _ = ok("sync")
    expect Peers.list.lines() == ["Trip false", ">Pack false", ">>Socks false"]
  })
}

// ## Generated commands

pub type Ride = List<Step> where it.size <= 12

// Words a change as the command that makes it, with the ids that the list shows.
pub fn command_for(change: Change, listed: Str) -> Text {
  match change {
    :add(title, parent) => "add {title}{under(parent, listed)}"
    :rename(name, title) => "rename {id_in(listed, name)} {title}"
    :move(name, parent) => "move {id_in(listed, name)}{under(parent, listed)}"
    :mark(name, is_done) => "{if is_done { "done" } else { "reopen" }} {id_in(listed, name)}"
    :delete(name) => "delete {id_in(listed, name)}"
  }
}

fn under(parent: Text?, listed: Str) -> Text {
  if parent is some(name) { " --under {id_in(listed, name)}" } else { "" }
}

fn id_in(listed: Str, name: Str) -> Text {
  words = listed.words().list()
  at = words.find_where(word => word.starts_with("{name}:")) else panic("{name} isn't listed")
  words[at - 1]
}

// The other generated tests record the server's answers themselves. This one leaves that to main.
test "generated commands leave the server as every change would, with no needless call" (
  ride: Ride,
) {
  set_time_limit(120s)
  with_tool(() => {
    _ = ok("add n1:a; add n2:a --under t1; add n3:a --under t2; add n4:a; sync")
    _ = Peers.take_writes()
    before = copy Peers.list
    var list = copy before
    for step in ride {
      change = list.aim(step) else continue
      exit_code: u8 = if list.apply(change) { 0 } else { 1 }
      expect run_command(command_for(change, ok("list"))).exit_code == exit_code
    }

    // This server rejects a bad title, so those are fixed before the train arrives.
    for item in list.items.filter(held => model.is_bad(held.title)) {
      name = model.name_in(item.title)
      fix = Change.rename(name, "{name}:b")
      expect list.apply(fix)
      _ = ok(command_for(fix, ok("list")))
    }

    expect ok("sync; queue") == "Nothing to send.\n"
    expect Peers.list.lines() == list.lines()
    expect Peers.take_writes().size == model.fewest_calls(before, list)
  })
}
