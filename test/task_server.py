"""A task server that keeps its list in memory, for the scripts here and for trying the program.

    python3 test/task_server.py PORT

It follows the API in README.md, and rejects a title of over 40 characters.
"""
import http.server
import json
import sys


class Server(http.server.HTTPServer):
    def __init__(self, port, token=None):
        super().__init__(("127.0.0.1", port), Handler)
        self.token = token
        self.tasks = {}
        self.last_id = 0
        self.answers = {}  # by idempotency key
        self.calls = []

    def is_inside(self, task_id, ancestor):
        while task_id not in (None, ancestor):
            task_id = self.tasks[task_id]["parent"]
        return task_id is not None

    def write(self, method, task_id, fields):
        if method != "POST" and task_id not in self.tasks:
            return 404, {"error": "no such task"}
        if method == "DELETE":
            for member in [other for other in self.tasks if self.is_inside(other, task_id)]:
                del self.tasks[member]
            return 204, None

        parent = fields.get("parent")
        if len(fields.get("title", "")) > 40:
            return 422, {"error": "the title is too long"}
        if parent is not None and (parent not in self.tasks or self.is_inside(parent, task_id)):
            return 422, {"error": "the task can't go there"}
        if method == "POST":
            task_id = self.last_id = self.last_id + 1
        self.tasks[task_id] = {**self.tasks.get(task_id, {"id": task_id}), **fields}
        return (201 if method == "POST" else 200), self.tasks[task_id]


class Handler(http.server.BaseHTTPRequestHandler):
    def answer(self):
        server = self.server
        server.calls.append(f"{self.command} {self.path}")
        body = self.rfile.read(int(self.headers.get("Content-Length", 0)))
        if server.token and self.headers["Authorization"] != f"Bearer {server.token}":
            return 401, {"error": "wrong token"}
        if self.command == "GET":
            return 200, {"tasks": list(server.tasks.values())}

        key = self.headers["Idempotency-Key"]
        if key not in server.answers:
            task_id = None if self.command == "POST" else int(self.path.split("/")[-1])
            server.answers[key] = server.write(self.command, task_id, json.loads(body or "{}"))
        return server.answers[key]

    def respond(self):
        status, value = self.answer()
        body = b"" if value is None else json.dumps(value).encode()
        self.send_response(status)
        self.send_header("Content-Length", str(len(body)))
        self.send_header("Connection", "close")
        self.end_headers()
        self.wfile.write(body)

    do_GET = do_POST = do_PATCH = do_DELETE = respond

    def log_message(self, *_):
        pass


if __name__ == "__main__":
    Server(int(sys.argv[1])).serve_forever()
