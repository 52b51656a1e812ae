"""rank.py HOST PORT: loads the neighborhood on standard input, and ranks the closure of each lane."""
import json
import socket
import sys


def call(server, method, params):
    request = {"jsonrpc": "2.0", "id": 1, "method": method, "params": params}
    print(json.dumps(request), file=server, flush=True)
    for line in server:
        message = json.loads(line)
        if "error" in message:
            sys.exit(message["error"]["message"])
        if "result" in message:
            return message["result"]
    sys.exit("the server closed the connection")


with socket.create_connection((sys.argv[1], int(sys.argv[2]))) as connection:
    server = connection.makefile("rw", encoding="utf-8")
    call(server, "load", json.load(sys.stdin))
    comparison = call(server, "compare", {"progress_every": 0})

baseline = comparison["baseline"]
if baseline["status"] == "finished":
    print("With every lane open, the drill ends in minute {minutes}, and strands {stranded}.".format(**baseline))
else:
    print("With every lane open, the drill was cut short.")

row = "{rank:>4}  {stranded:>8}  {cut_off:>7}  {minutes:>7}  {lane}"
print(row.format(rank="rank", stranded="stranded", cut_off="cut off", minutes="minutes", lane="blocked lane"))
for entry in comparison["ranking"]:
    print(row.format(**entry))

unranked = [entry["lane"] for entry in comparison["cut_short"]] + comparison["not_started"]
if unranked:
    print("These didn't finish, and may be worse than rank 1:", ", ".join(unranked))
