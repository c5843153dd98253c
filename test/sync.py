#!/usr/bin/env python3
# Tries the built program against a real socket: a ride with no connection, and then a long list.
import os
import socket
import subprocess
import sys
import threading
import time

sys.dont_write_bytecode = True
import task_server

TOKEN = "placeholder-token"


def outbox(*arguments, code=0, token=TOKEN):
    settings = {"OUTBOX_DIR": "data", "OUTBOX_URL": os.environ["URL"], "OUTBOX_TOKEN": token}
    command = [os.environ["PROGRAM"], *map(str, arguments)]
    run = subprocess.run(command, env={**os.environ, **settings}, capture_output=True, text=True)
    assert run.returncode == code, run
    return (run.stdout + run.stderr).strip()


trip = outbox("add", "Trip")
outbox("done", outbox("add", "Pack", "--under", trip))
outbox("delete", outbox("add", "Junk"))
essay = outbox("add", "x" * 41)
outbox("add", "Outline", "--under", essay)
outbox("sync", code=3)


def claim_huge_body(listener):
    with listener.accept()[0] as connection:
        connection.recv(4096)
        connection.sendall(b"HTTP/1.1 200\r\ncontent-length:6854775807\r\n\r\na")


# A list that claims to be huge is refused for its size, before any memory is set aside for it.
with socket.create_server(("127.0.0.1", int(os.environ["PORT"]))) as listener:
    threading.Thread(target=claim_huge_body, args=[listener], daemon=True).start()
    message = outbox("pull", code=3)
    assert "its body is over" in message, message

server = task_server.Server(int(os.environ["PORT"]), TOKEN)
threading.Thread(target=server.serve_forever, daemon=True).start()
outbox("sync", code=3, token="wrong")
server.calls.clear()
assert "the title is too long" in outbox("sync", code=4)
assert server.calls == ["GET /tasks"] + ["POST /tasks"] * 3, server.calls

outbox("rename", essay, "Essay ✓")
outbox("sync")
assert outbox("pull") == "[ ] 1 Trip\n  [x] 2 Pack\n[ ] 3 Essay ✓\n  [ ] 4 Outline"

# 5,000 tasks, with ten subtasks to a parent, and 200 changes to them.
for number in range(5, 5001):
    server.write("POST", None, {"title": f"Task {number}", "parent": number // 10 or None, "done": False})
assert len(outbox("pull").splitlines()) == 5000

started = time.monotonic()
for number in range(1000, 1050):
    outbox("add", "New", "--under", number)
    outbox("done", number + 1000)
    outbox("move", number + 2000, "--under", number)
    outbox("delete", number + 3000)
queued = time.monotonic()
before = outbox("list").count("\n")

server.calls.clear()
outbox("sync")
assert len(server.calls) == 1 + 200 and len(server.tasks) == before + 1 == 5000
assert outbox("list") == outbox("pull")
print(f"200 changes took {queued - started:.1f} s to queue, {time.monotonic() - queued:.1f} s to sync")

# Someone renames every task, after I've renamed one and deleted another with its subtasks.
outbox("rename", 5, "Mine")
outbox("delete", 1)
for task in server.tasks.values():
    task["title"] = "Theirs"
taken = sorted(number for number in server.tasks if server.is_inside(number, 1))
server.calls.clear()
assert outbox("sync", code=4).splitlines() == [
    "Parked:",
    "  1: delete  (conflict: someone has changed what it would take)",
    *(f'    {number} "Theirs"' for number in taken),
    '  5: rename to "Mine"  (conflict: someone has renamed it to "Theirs")',
]
assert server.calls == ["GET /tasks"] and len(taken) > 1000

# Taking that delete back shows all its tasks again, with their titles, and costs no write.
assert outbox("restore", 1) == 'Restored 1 "Theirs"'
listed = outbox("list")
assert listed.count("Theirs") == len(server.tasks) - 1
outbox("delete", 1)
assert "restore 1 first" in outbox("restore", taken[-1], code=1)
outbox("restore", 1)
server.calls.clear()
outbox("sync", code=4)
assert outbox("list") == listed and server.calls == ["GET /tasks"]
