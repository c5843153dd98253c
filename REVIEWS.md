# Reviews

## 2027-01-07, at e3cb47e

Two bugs. Both were seen in the built program, against test/task_server.py with faults added. Each
case starts with an empty folder and a `pull`.

### Bugs

**1. `restore` reports success, but loses the subtasks and edits of a new task whose reply was
lost.** The server has no tasks.

    add Trip; add Bags --under t1; add Tickets --under t1
    sync          # the server adds Trip, and the connection drops before each reply: exit 3
    rename t1 Rome
    delete t1
    restore t1    # exit 1, "pull first"
    pull
    restore t1

- Right: `Restored 1 "Rome"`, with Bags and Tickets queued under it. The ticket and README.md say
  that a task comes back with its subtasks and my other changes, and the ticket names those added
  offline. Their exception is a task deleted *before it's sent*, and this one was sent. For this
  very case README.md says to pull and try again.
- Seen: `Restored 1 "Trip"`, exit 0, and no warning. `list` has only Trip, `queue` has nothing, and
  `restore t2` is refused. Bags, Tickets and the rename are gone for good. NOTES.md says that such
  a task "comes back as that call sent it", but not that its new subtasks are lost.

**2. Dropping an unrelated change undoes the `retry` of a delete.** The server has 1 Trip, 2 Bags
under it, and 3 Other.

    delete 2; delete 1
                  # someone adds 4 New under 2
    rename 3 TITLE  # of 41 characters, which the server rejects
    sync          # parks both deletes and the rename
    retry 1       # `queue` now has one call to send, "1: delete"
    drop 3
    sync

- Right: the sync deletes 1 and exits 0. I agreed to lose task 4, nobody has changed anything since,
  and task 3 has nothing to do with it. A rejection mustn't hold up an unrelated change (SPEC.md,
  rule 4), and README.md says that `retry` deletes them all.
- Seen: `drop` prints only the rename, but parks the delete of 1 again, as "someone has changed what
  it would take". The sync makes no write, and exits 4. Nothing is lost.

### For the owner to decide

Each was tried, and could hurt a user. README.md or NOTES.md names all but the first two.

- **`drop` doesn't spare what `restore` does.** The server has 1 A, 2 Keys under it, and 3 B. I
  delete 1 and 3. Someone renames 1 and moves 2 under 3, and I `pull`. After `restore 1`, the delete
  of 3 is parked for Keys. After `drop 1` it isn't, and the sync deletes Keys with no warning.
- **A server that tidies titles causes false conflicts.** If it trims spaces, and says so in its
  reply, then `add "Milk "`, `sync`, `delete 1`, `sync` parks the delete as someone else's change.
  The API doesn't say whether a server may do that.
- **A sync that stops between two deletes can take a subtask of the one that's left.** With the same
  three tasks, I run `move 2 --under 3`, `delete 1` and `delete 3`. The first delete lands, and the
  second gets a 403, or just a 401. `restore 3` succeeds without Keys, and doesn't say so.
- **A task can be deleted out of a restored one.** The server has 1 A, 2 B and 3 Keys. I run
  `move 3 --under 1`, `delete 1` and `delete 2`, and someone moves 3 under 2. After `pull` and
  `restore 2`, the sync deletes Keys, and never shows their move.
- **`restore` drops my edit without a word** if someone deleted that subtask while it was hidden.
  Had I not deleted its parent, the edit would have been parked as a new task.
- **Deleting a new task also deletes the server's tasks that I'd moved under it.** `restore t1` is
  refused, and doesn't say that they can be restored by their own ids.
- **A second copy.** A new task lands but gets a 500, and another that parks it. After `retry`, a
  proxy's 403 to the repeat makes the sync add it again, and exit 0.
- **A subtask that someone adds between the fetch and my delete is lost,** with exit 0.

### What else was tried, with no bug found

- 10,000 random sessions of every command, with other people's changes, rejections, lost replies and
  500s. They looked for panics, lost work, second copies, deletes and overwrites that I hadn't
  agreed to, and traces of a delete that was restored straight away.
- 12,000 random trials of a later restore, against the same session without that delete. 23
  differed. The 8 that were read (all 4 in which nobody else deleted a task, and 4 of the rest) came
  from rules in NOTES.md.
- A connection that drops before a 401 or 403, redirects, a `Retry-After` of an hour, and replies
  with no length. Titles with dashes, quotes, newlines, emoji, bad UTF-8 and half a surrogate pair.
- The saved file cut at every byte, and reached through links. 60 adds and 20 syncs at once, and 60
  syncs that were sent a kill at a random moment.
- 500,000 tasks: `pull`, `list`, `queue`, `delete` and `restore` each took under 2 s, and a sync
  about 0.3 s for each write.
