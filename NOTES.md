# Notes

## Open questions
- **Which server?** SPEC.md names none, so the program defines a small JSON API, which README.md
  gives. It relies on the server to honor `Idempotency-Key` on every write.
- **Does deleting a task delete its subtasks?** It's taken to, here and on the server.
- **Is a new task one change or several?** It's taken as one, with all that was done to it offline.
  So a task that was added and then moved under a rejected task waits for that task.

## Rules that must always hold
1. After a sync, the server has the list that I was shown, which is the list that sending every one
   of my changes would have given.
2. A task that I add and delete offline causes no calls, and no other task takes more than one call
   unless the server rejects something.
3. A parent reaches the server before its children, and the server never sees a temporary id.
4. A rejection holds up only the changes that depend on it, and those stay until I fix or drop them.
5. No call deletes a task that's still in my list.
6. Whenever the connection or the power fails, no change is lost, and no task is created twice.
