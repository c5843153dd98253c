// New tasks that are parked though the server may have them already.
import server/scenarios { CommandResult, FakeResponse, Peers, run_command }
import /src/fake_server { FakeServer }
import /src/main { Trouble, ok, sync_against, sync_through, sync_without_reply, with_tool }
import /src/model

with scenarios
with Peers = FakeServer {}

// ## Repeating the first call

test "a parked task that the server has already is created once, whatever releases it" {
  (release, expected) = each(
    ("retry t1", "[ ] 1 Milk\n"),
    ("rename t1 Cream; add Lid --under t1", "[ ] 1 Cream\n  [ ] 2 Lid\n"),
  )
  with_tool(() => {
    _ = ok("add Milk")
    sync_without_reply()
    parked = """
      Parked:
        t1: add "Milk"  (rejected: status 403; the server may have it already)

      """
    expect sync_against(403) == CommandResult { exit_code: 4, stdout: parked }
    expect ok("queue") == parked

    _ = ok("retry t1")
    expect sync_against(403) == CommandResult { exit_code: 4, stdout: parked }
    expect ok("{release}; sync; list") == expected and ok("pull") == expected
    expect ok("delete t1; sync; pull") == "No tasks.\n"
  })
}

test "a task that was changed before its first call was refused is created once" {
  with_tool(() => {
    _ = ok("add Milk")
    sync_without_reply()
    _ = ok("done t1")
    expect sync_against(403).exit_code == 4
    expect ok("retry t1; sync; pull") == "[x] 1 Milk\n"
  })
}

test "a parked task whose second call is left unanswered is created once" {
  with_tool(() => {
    _ = ok("add Milk")
    sync_without_reply()
    expect sync_against(403).exit_code == 4
    _ = ok("retry t1")
    expect sync_against(500).exit_code == 3
    expect ok("sync; pull") == "[ ] 1 Milk\n"
  })
}

test "a task whose first call is refused again is sent under a new key" {
  with_tool(() => {
    _ = ok("add Milk:bad")
    sync_without_reply()
    expect run_command("sync").exit_code == 4
    first = Peers.take_keys()[0]

    Peers.set_strict(false)
    expect ok("retry t1; sync; pull") == "[ ] 1 Milk:bad\n"
    expect Peers.take_keys() is [repeated, fresh] and repeated == first and fresh != first
  })
}

test "a repeat that was cut off and is then refused doesn't park its task again" {
  with_tool(() => {
    _ = ok("add Milk:bad")
    sync_without_reply()
    expect run_command("sync").exit_code == 4

    Peers.set_strict(false)
    _ = ok("retry t1")
    sync_without_reply()
    expect ok("sync; pull") == "[ ] 1 Milk:bad\n"
  })
}

table Reaction | command: Str {
  retry        | "retry t2"
  rename       | "rename t2 Milk:a"
  finish       | "done t2"
  move         | "move t2 --under 1"
  pull         | "pull"
}

test "no run of troubles makes a task twice, if the server knows its keys whenever it works" (
  title: model.Word,
  rounds: [(Trouble, Reaction); 6],
) {
  set_time_limit(120s)
  with_tool(() => {
    _ = ok("add Shop; sync; add Milk:{title}; add Lid --under t2")
    sync_without_reply()
    for (trouble, reaction) in rounds {
      sync_through(trouble)

      // A retry is refused if nothing is parked.
      expect run_command(reaction.command).exit_code <= if reaction is :retry { 1 } else { 0 }
    }

    expected = "[ ] 1 Shop\n  [x] 2 Cream\n    [ ] 3 Lid\n"
    _ = ok("rename t2 Cream; done t2; move t2 --under 1; rename t3 Lid")  // This fixes all of them.
    expect ok("sync; list") == expected
    expect ok("pull") == expected and Peers.list.last_id == 3
  })
}

// ## Merging a task with its copy

// Leaves t2 parked, and the server's copy of it in the list as 2.
fn park_beside_copy() {
  _ = ok("add Shop; sync; add Milk --under 1")
  sync_without_reply()
  expect sync_against(403).exit_code == 4
}

test "a task takes the changes to the server's copy too, and wins where they clash" {
  (changes, expected) = each(
    ("rename t2 Cream; rename 2 Oat; done 2", "Shop false,>Cream true"),
    (
      "add Cap --under 2; add Lid --under t2; retry t2",
      "Shop false,>Milk false,>>Cap false,>>Lid false",
    ),
    ("add Cap --under 2; delete 2; retry t2", "Shop false,>Milk false"),
    ("move t2; delete 1", "Milk false"),
    ("move 2; delete 1", "Milk false"),
    ("delete t2", "Shop false,>Milk false"),
    ("drop t2", "Shop false,>Milk false"),
  )
  with_tool(() => {
    park_beside_copy()
    expect ok("{changes}; sync; list") == ok("pull")
    expect Peers.list.lines().join(",") == expected and Peers.list.has(2)
  })
}

test "a parked task doesn't win over what someone did to its copy, whenever they did it" {
  when = each("before it's listed", "before a pull", "before the sync")
  with_tool(() => {
    _ = ok("add Shop; sync; add Milk --under 1")
    sync_without_reply()
    if when == "before it's listed" { Peers.meddle(:rename("Milk", "Oat")) }
    expect sync_against(403).exit_code == 4
    _ = ok("rename t2 Cream; done t2")
    if when != "before it's listed" { Peers.meddle(:rename("Milk", "Oat")) }
    if when == "before a pull" { _ = ok("pull") }

    expect run_command("sync").stdout
      .ends_with("2: rename to \"Cream\"  (conflict: someone has renamed it to \"Oat\")\n")
    expect Peers.list.lines() == ["Shop false", ">Oat true"]
  })
}

test "my own accepted change to a task's copy is no clash, even if it replaced theirs" {
  has_meddled = each(true, false)
  with_tool(() => {
    park_beside_copy()
    if has_meddled { Peers.meddle(:rename("Milk", "Soy")) }
    _ = ok("pull; rename 2 Oat")
    expect run_command("sync").exit_code == 4
    expect ok("pull; rename t2 Cream; sync; list") == "[ ] 1 Shop\n  [ ] 2 Cream\n"
  })
}

test "a task that was moved under its own copy is parked as a loop" {
  with_tool(() => {
    park_beside_copy()
    _ = ok("move t2 --under 2")
    expect run_command("sync").stdout.contains("the parent that you chose is now inside it")
    expect ok("drop t2; list") == "[ ] 1 Shop\n  [ ] 2 Milk\n"
  })
}

test "a task whose copy has been deleted is parked, and is neither lost nor made again unasked" {
  with_tool(() => {
    park_beside_copy()
    _ = ok("delete 2")
    expect run_command("sync").exit_code == 4
    _ = ok("retry t2")
    expect run_command("sync").stdout
      .ends_with("(conflict: it was task 2, which someone has deleted)\n")
    expect ok("retry t2; sync; pull") == "[ ] 1 Shop\n  [ ] 3 Milk\n"
  })
}

test "a first call is repeated as it was after its parent has gone, even if that reply is lost" {
  with_tool(() => {
    park_beside_copy()
    Peers.meddle(:move("Milk", none))
    Peers.meddle(:delete("Shop"))
    _ = ok("move t2")
    sync_without_reply()
    expect ok("queue") == "Sent with no answer, and to be sent again:\n  t2: add \"Milk\" under 1\n"
    expect ok("sync; list") == "[ ] 2 Milk\n"
  })
}

test "a task that's older than a parked task's first call isn't taken for its copy" {
  with_tool(() => {
    park_beside_copy()
    before = ok("rename t2 Cream; list")
    Peers.intercept(FakeResponse { body: `{"id":1}` })
    expect run_command("sync").exit_code == 3 and ok("list") == before
  })
}
