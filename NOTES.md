# Notes

## Open questions
None.

## Rules that must always hold
1. After a sync, the server has the list that I was shown, which is the list that sending every one
   of my changes would have given.
2. A task that I add and delete offline causes no calls, and no other task takes more than one call
   unless the server rejects something or fails to answer.
3. A parent reaches the server before its children, and the server never sees a temporary id.
4. A rejection holds up only the changes that depend on it, and those stay until I fix or drop them.
5. No call deletes a task that's still in my list.
6. Whenever the connection or the power fails, no change is lost, and no task is created twice.
7. No sync deletes a task in its fetched list unless I deleted it while it was shown, or retried the
   parked delete that holds it.
8. No task is created twice if the server, asked again under the first key, says that it has it.
9. A change that always gets a 500 doesn't hold up unrelated ones for good, and stays until I fix or
   drop it.
10. No sync overwrites someone else's value in its fetched list, or deletes a task that they renamed
    or reopened, unless I made, fixed or retried that change after fetching theirs.
11. If nobody else changes the list and I drop no unanswered call, nothing clashes. If no call fails
    either, looking for clashes adds no call and changes none.
12. If I delete one of the server's tasks and restore it straight away, the list and the next sync's
    calls are as if I'd done neither.
13. `restore` takes no task out of my list.
14. While a task's delete is parked, no subtask that I was deleting only along with it gets a delete
    of its own.
15. A change that `drop` says it dropped isn't sent afterwards, and `drop` leaves unrelated changes
    as they were.
16. A task that `restore` brings back has all the changes and new subtasks that I had queued for it,
    unless someone has deleted what they belong to.

## Other rules
- A new task is one change, with all that was done to it offline. So a task that was added and then
  moved under a rejected task waits for that task, and one whose last title is rejected isn't
  created with an earlier title.
- "The same list" means the same titles, nesting and completion. Real ids may differ, since parents
  are created first. Siblings are shown in the order of their ids, with new tasks last.
- Where other people's changes conflict with mine, mine are parked as below, even though sending
  every change would give another list.
- After a rejection, the list may differ from what every change would give. If I rename a task twice
  and the second title is rejected, the first is never sent. If I move a task from one deleted task
  to another, it goes with the first even if the second's delete is rejected. Calls are also
  reordered, so a server with a quota can reject an addition that I'd made room for by a delete.
- A task that I added under a deleted one is sent if someone moves its parent out of the deleted
  task.
- A title can't be blank. Any other limit is the server's.
- The list includes parked changes, and says how many there are.
- If an edit with several fields is rejected, each is sent by itself, and only the bad one is
  parked.
- A new task waits for its parent. A move waits for its new parent to be added, or to leave the task
  that's moving. A delete waits for the subtasks that were moved out of it.
- While a delete is parked, edits to the tasks that it hides are sent, but new tasks under it
  aren't. Dropping the delete shows them again.
- A delete that the server rejected is sent again once one of its subtasks has been moved, unless it
  only follows from another that hasn't landed.
- A task that was moved under a deleted one gets a delete of its own, after those of the tasks above
  it. If that's rejected, it takes the deleted one's place. If I retry it, it's sent even while a
  delete above it is parked.
- `drop` takes a task's rejected changes, or if it has none, its waiting ones. It prints all that it
  dropped. The delete of a task that was moved under a deleted one takes that move with it, if the
  delete is unanswered or the other is about to be sent.
- A task's title, parent and completion clash separately. My change starts from the value that the
  server was last known to have when I made it, including by my own accepted calls. It's parked
  while the fetched list has neither that value nor mine, even if I had reversed it.
- If the reply to a title that I sent gives another, that one counts as mine, and the list shows it.
- Retrying a change, or making it again, starts it from the value that was last fetched. A `pull`
  doesn't, even one that shows my value.
- A rejected change that clashes shows the clash. If the clash ends by itself, the change is still
  rejected. A move that's parked as a loop keeps that reason.
- If someone deletes a task that I edited or put others under, it's parked as a new task. `retry`
  adds it again.
- If someone's move makes mine a loop, mine is parked, and becomes a move to the top level.
- If someone puts a task under one that I deleted, at any depth, and it's in my list or I hadn't
  fetched it, my delete is parked. A `pull` doesn't change that. `retry` agrees to lose all that the
  delete holds by then, and it's parked again if more arrives.
- My delete is parked in the same way if a fetch shows that someone has renamed or reopened a task
  that it would take. It stays parked, and names that task, even if they then undo that.
- A parked delete also names the subtasks of a task that was moved in. One that's parked because it
  has come to hold another's tasks names what that one named. One that an earlier version parked
  names all that it hides.
- The tasks that such a delete hides still count as being in my list when others move or delete
  them. Any other delete of mine that comes to hold them is parked too. A later `delete` leaves the
  earlier ones as they are.
- If I move a task under one that I delete, and someone moves it elsewhere, it isn't deleted. Its
  move clashes, and the delete that only follows from that move is parked too, until I retry or drop
  that task, or restore the one that I deleted. It's still deleted if they moved it into another
  that I had deleted, even if I then restore that one.
- `restore` also takes back the deletes that only followed from that one. If an earlier version
  queued the delete, those have to be restored by their own ids.
- `restore` doesn't take back a delete that was sent and got no answer until a `pull` shows that the
  server still has the tasks. It waits in the same way if any unanswered delete may have taken a
  task that would come back.
- So it does for a new task that I deleted while its call was unanswered. If I deleted it with an
  earlier version, it comes back as that call sent it.
- If a task is under several that I've deleted, `restore` names the outermost.
- A task that I moved under a deleted one can be restored by its own id once that one has gone or
  been forgotten. It comes back in that one's place.
- If someone has moved a task from one of my deletes to another, restoring the first parks the
  second, unless I've retried that since.
- A subtask that someone deleted while my delete hid it doesn't come back, even if I'd edited it.
  What I had put under it takes its place.
- A call is tried up to three times. One that's still unanswered is settled by the next `sync` or
  `pull` before any other is sent, so a new task that's deleted in the meantime is still created,
  and then deleted. Until then, only that call can be dropped. An unanswered delete isn't repeated:
  if the server's list still has the task, it's sent or parked like any other delete.
- An unanswered edit is only repeated if a fetch shows that each of its fields has the value that it
  started from or the one that it sent. Otherwise each field is sent afresh or parked by itself.
- The list is fetched again after that repeat, and the edit stays unanswered until it has been. A
  field that then lacks the value that was sent is parked, since someone has undone it.
- If I delete a new task while its call is unanswered, and the repeat is refused or gets a 500, that
  call is given up. The task is then forgotten, as it is if I drop the call. Any copy shows in my
  list, where I can delete it. One that turns up under a task that I've deleted parks that delete,
  as anyone's task would.
- If a repeated call is refused, it stays unanswered unless the list can then be fetched, since a
  proxy or a sign-in page may have refused it.
- Each change that always gets a 500 stops one sync, and one more after each `retry`. A `pull` may
  park an addition or an edit, and doesn't start the count again for a delete. An edit that's parked
  for a 500 stays parked even if the list shows that it landed.
- A parked new task and the server's copy of it are listed as two tasks until a sync finds that
  they're one. That task then has the changes and the subtasks of both, and **where I changed both,
  the parked task wins.** So a queued delete of the copy takes only the copy's subtasks, and
  deleting or dropping the parked task leaves the copy. A move under its own copy is parked as a
  loop.
- My changes to that parked task start from what its call sent. So they clash with what someone else
  has done to the copy, even if I'd fetched that.
- If that copy has already gone from the server, the task is parked as one that someone has deleted.
- A new task's calls that may have landed are all repeated, oldest first, when its turn comes to be
  sent. If a later call for it is unanswered, they go ahead of that one too, unless no task has
  turned up in the list since they were made. A task that an earlier version parked has no saved
  key, and is sent afresh.
- A command that changes anything waits for a sync that's running. `list` and `queue` don't.
- A saved file that's damaged is reported and left alone. That includes one whose tasks and
  unanswered call don't fit together, or that would give out a temporary id twice.
- A list of over 256 MiB from the server is refused. A list may take any time to arrive, but a try
  is given up after 10 s of silence.
