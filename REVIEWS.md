# Reviews

## 2027-01-09, after backups were added
One bug, which is about speed. No wrong answer was found.

### Bug: a town with one crowded block takes minutes to plan
The input is a street grid within the quotas, with 900 blocks and 74,950 people. One block has 30,000, as a stadium might, and the rest have 50 each. There are 100 shelters of 750, spread through the town. Pipe this script's output into `python3 examples/send.py 127.0.0.1 9000`:

    import json
    w, n = 100, 900
    ends = [(i, i + 1) for i in range(n) if (i + 1) % w] + [(i, i + w) for i in range(n - w)]
    town = dict(
        blocks=[dict(name=f"b{i}", people=50 if i else 30000) for i in range(n)],
        shelters=[dict(name=f"s{j}", size=750) for j in range(100)],
        lanes=[{"name": f"l{k}", "from": f"b{a}", "to": f"b{b}", "minutes": 1 + k * k % 11,
                "capacity": 15 + k % 11} for k, (a, b) in enumerate(ends)]
        + [{"name": f"d{j}", "from": f"b{9 * j + 1}", "to": f"s{j}", "minutes": 1, "capacity": 100}
           for j in range(100)])
    for id, (method, params) in enumerate([("load", town), ("scenario", {"progress_every": 0})]):
        print(json.dumps(dict(jsonrpc="2.0", id=id, method=method, params=params)))

- **The right answer** is this plan in seconds. README.md gives 1 to 6 for a street grid at the quotas, or up to 30 with every shelter on one side, and test/run.py asks for seconds "whatever its layout". The same town takes 0.3 s with shelters of 75,000, and finishes in the same minute. With 83 people in every block, it takes 1.4 s.
- **The program** took 222 s, and 260 s beside two other calls. It then answered `finished`, with `minutes` 1001. With shelters of 900 it took 63 s, and with 1,500 it took 10. A `compare` plans the town again for each closure. A cancel was still answered at once.
- It isn't just this town. Five others like it, with 35,000 to 75,000 people, took 22 to 128 s. Of 944 random grids, 25 took over 10 s, and most of those had a few crowded blocks.

### Known gaps, for the owner to decide
README.md or NOTES.md allows each of these, and each was tried.
- **A plan within the quotas can run out of memory.** A grid of 100 by 10 blocks, with 100 people in each and ten shelters at one end, sent progress up to minute 1,327 and then got -32603 after 54 s. A `compare` of it did too, though that gives no routes. Should it at least get its outcome?
- **Rank 1 may not be the worst closure.** Blocks a and b have 10 people each, and a 1-minute lane to one shelter of 20, with capacities 1 and 10. In a `compare` with `max_minutes` 5, a's lane has rank 1. b's lane strands as many and takes ten times as long, but it's under `cut_short`. A client has to read `status`.
- **A rehearsal that's cut short can show nobody stranded when some will be.** Close a's lane in that town, give a the `start` 9, and stop at minute 5. `rehearse` says 0 are stranded, and `scenario` says 10.
- **The diverted know that their backup is full without going there** (the open question in NOTES.md). With a full backup 20 minutes away, they were inside another shelter a minute after being turned away. People with only a card would walk there first, so the rehearsal can flatter a bad backup.
- **A large answer's `cards` can't always be sent back.** On a grid of 38 by 25 blocks, with its shelters in one corner and lane names of 30 bytes, they came to over 1 MiB. Sending them got -32600, which closes the connection. Leaving out the filled-in `lanes` would avoid it.
- **A duplicate key counts as not being JSON.** A card with `backup` twice gets -32700, which closes the connection. The neighborhood and any running calls go with it.
- **A call outlives a client that has gone, if it sends no notices.** The town in the bug above, with `progress_every` 0, was still using a whole core 35 s after its client closed the socket.

### What else was tried
- About 170,000 random neighborhoods of up to 21 places, on the built server, with closures, ties, shelters of size 0, late starts, roundabout cards and backups. Every rehearsal's whole answer matched a new model that was written from NOTES.md, and came out the same when its `cards` were sent back. Every plan was replayed, and checked for head-on meetings, for who gets scarce room, and for whether enlarging things agrees with its bottlenecks. For a tenth of them, both kinds of comparison agreed with the single calls.
- Misspelled, null, repeated and out-of-range parameters, odd ids and names, an empty neighborhood, and drills that end in minute 1,440 exactly.
- Eight calls at once with a `load` and a cancel among them, a stranger's cancel, a repeated id, and a shutdown while busy, followed by a restart.
- A rehearsal at the quotas with a backup on every card took 0.4 s, and comparing 20 closures of it took 9.
