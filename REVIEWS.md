# Reviews

## 2027-01-09, after backups were added
One bug, which is about speed. No wrong answer was found.

### Bug: a town with one crowded block takes minutes to plan
The input is a street grid within the quotas, with 900 blocks and 74,950 people. One block has 30,000, as a stadium might, and the rest have 50 each. There are 100 shelters of 750, spread through the town. Pipe this script's output into `python3 examples/send.py 127.0.0.1 9000`:

    import json
    w, n = 100, 900
    ends = [(i, i + 1) for i in range(n) if (i + 1) % w] + [(i, i + w) for i in range(n - w)]
    town = dict(
        blocks=[dict(name=f"b{i}", people=50 if i else 30000) for i in range(n)],
        shelters=[dict(name=f"s{j}", size=750) for j in range(100)],
        lanes=[{"name": f"l{k}", "from": f"b{a}", "to": f"b{b}", "minutes": 1 + k * k % 11,
                "capacity": 15 + k % 11} for k, (a, b) in enumerate(ends)]
        + [{"name": f"d{j}", "from": f"b{9 * j + 1}", "to": f"s{j}", "minutes": 1, "capacity": 100}
           for j in range(100)])
    for id, (method, params) in enumerate([("load", town), ("scenario", {"progress_every": 0})]):
        print(json.dumps(dict(jsonrpc="2.0", id=id, method=method, params=params)))

- **The right answer** is this plan in seconds. README.md gives 1 to 6 for a street grid at the quotas, or up to 30 with every shelter on one side, and test/run.py asks for seconds "whatever its layout". The same town takes 0.3 s with shelters of 75,000, and finishes in the same minute. With 83 people in every block, it takes 1.4 s.
- **The program** took 222 s, and 260 s beside two other calls. It then answered `finished`, with `minutes` 1001. With shelters of 900 it took 63 s, and with 1,500 it took 10. A `compare` plans the town again for each closure. A cancel was still answered at once.
- It isn't just this town. Five others like it, with 35,000 to 75,000 people, took 22 to 128 s. Of 944 random grids, 25 took over 10 s, and most of those had a few crowded blocks.

### Known gaps, for the owner to decide
README.md or NOTES.md allows each of these, and each was tried.
- **A plan within the quotas can run out of memory.** A grid of 100 by 10 blocks, with 100 people in each and ten shelters at one end, sent progress up to minute 1,327 and then got -32603 after 54 s. A `compare` of it did too, though that gives no routes. Should it at least get its outcome?
- **Rank 1 may not be the worst closure.** Blocks a and b have 10 people each, and a 1-minute lane to one shelter of 20, with capacities 1 and 10. In a `compare` with `max_minutes` 5, a's lane has rank 1. b's lane strands as many and takes ten times as long, but it's under `cut_short`. A client has to read `status`.
- **A rehearsal that's cut short can show nobody stranded when some will be.** Close a's lane in that town, give a the `start` 9, and stop at minute 5. `rehearse` says 0 are stranded, and `scenario` says 10.
- **The diverted know that their backup is full without going there** (the open question in NOTES.md). With a full backup 20 minutes away, they were inside another shelter a minute after being turned away. People with only a card would walk there first, so the rehearsal can flatter a bad backup.
- **A large answer's `cards` can't always be sent back.** On a grid of 38 by 25 blocks, with its shelters in one corner and lane names of 30 bytes, they came to over 1 MiB. Sending them got -32600, which closes the connection. Leaving out the filled-in `lanes` would avoid it.
- **A duplicate key counts as not being JSON.** A card with `backup` twice gets -32700, which closes the connection. The neighborhood and any running calls go with it.
- **A call outlives a client that has gone, if it sends no notices.** The town in the bug above, with `progress_every` 0, was still using a whole core 35 s after its client closed the socket.

### What else was tried
- About 170,000 random neighborhoods of up to 21 places, on the built server, with closures, ties, shelters of size 0, late starts, roundabout cards and backups. Every rehearsal's whole answer matched a new model that was written from NOTES.md, and came out the same when its `cards` were sent back. Every plan was replayed, and checked for head-on meetings, for who gets scarce room, and for whether enlarging things agrees with its bottlenecks. For a tenth of them, both kinds of comparison agreed with the single calls.
- Misspelled, null, repeated and out-of-range parameters, odd ids and names, an empty neighborhood, and drills that end in minute 1,440 exactly.
- Eight calls at once with a `load` and a cancel among them, a stranger's cancel, a repeated id, and a shutdown while busy, followed by a restart.
- A rehearsal at the quotas with a backup on every card took 0.4 s, and comparing 20 closures of it took 9.

## 2027-01-09, a second look
One new bug, in when a plan sends people off. The slow planning above is still there, and isn't confined to crowded blocks. No count, finishing time or rank was found to be wrong.

### Bug: a plan keeps people at home while their lane and shelter stand empty
Block near is 1 minute from a hall and 2 from a park. Block far is 30 minutes beyond near. Pipe this into `python3 examples/send.py 127.0.0.1 9000`:

    {"jsonrpc":"2.0","id":1,"method":"load","params":{"blocks":[{"name":"near","people":10},{"name":"far","people":10}],"shelters":[{"name":"hall","size":10},{"name":"park","size":100}],"lanes":[{"name":"far-near","from":"far","to":"near","minutes":30,"capacity":10},{"name":"near-hall","from":"near","to":"hall","minutes":1,"capacity":10},{"name":"near-park","from":"near","to":"park","minutes":2,"capacity":10}]}}
    {"jsonrpc":"2.0","id":2,"method":"scenario","params":{"progress_every":0}}

- **The right answer** has near's people set off for the park at once, and sheltered in minute 2. Nobody else uses that lane or the park, and the drill still ends in minute 31. A `rehearse` with cards for the same two routes does just that. NOTES.md allows a longer walk, and a timeline that lags because the plan has to leave a near shelter to others. That accounts for one minute here. No rule forbids the rest in so many words, but no association would tell a block to stay home for half an hour after an earthquake, to nobody's gain.
- **The program** gave near's route `"enters":[29],"arrives":31`, and a `timeline` with nobody sheltered until minute 31. With far 300 minutes away, near waits for 299.
- The wait can be outdoors too. Make the park's lane 1 minute long and start it at the hall, and near's people stand outside the empty hall from minute 1 to 30 before walking on.
- It's common where walks are uneven. Of about 248,000 finished plans for up to 7 places, with lanes of 1 to 30 minutes, 3% had someone who could be sheltered at least 20 minutes sooner in the lane and shelter room that was left. In ten grids of 225 blocks, with lanes of 1 to 4 minutes, nobody could gain more than 6 on their own route.

### More on the slow planning above
A town with the same number in every block can take a minute. In the script above, use this:

    w, n = 10, 900
    ends = [(i, i + 1) for i in range(n) if (i + 1) % w] + [(i, i + w) for i in range(n - w)]
    town = dict(
        blocks=[dict(name=f"b{i}", people=100) for i in range(n)],
        shelters=[dict(name=f"s{j}", size=950) for j in range(90)] + [dict(name="park", size=100000)],
        lanes=[{"name": f"l{k}", "from": f"b{a}", "to": f"b{b}", "minutes": 1 + k * k % 11,
                "capacity": 5 + k % 11} for k, (a, b) in enumerate(ends)]
        + [{"name": f"d{j}", "from": f"b{17 * j % n}", "to": f"s{j}", "minutes": 1, "capacity": 100}
           for j in range(90)]
        + [{"name": "out", "from": "b0", "to": "park", "minutes": 15, "capacity": 200}])

It took 54 s on an idle machine, where README.md gives 1 to 6, or 30 at most. With shelters of 100,000 it took 1 s. A branching town of only 20,000 people took 48 s. Of about 3,600 large towns, 23 took over 30 s.

### Known gaps, for the owner to decide
NOTES.md or README.md allows each of these, and each was tried.
- **A refused `load` leaves the next call to answer for the old town.** Load a town of 10 people, and then one of 500 with a lane of 0 minutes. A `scenario` sent behind it says `finished`, with 10 sheltered and none stranded. If that `load` had no id, there's no error at all. Should a refused `load` leave no neighborhood?
- **When room is short, cutting a block off can rank as harmless.** Blocks a and b have 10 people each, and lanes of 2 and 1 minutes to one shelter of 10. Closing a's only lane ties for last with closing a dead end, since 10 are stranded either way. The ranking doesn't show that a can no longer reach any shelter.
- **A shutdown can drop answers.** With seven plans for 98,000 people and a comparison on one connection, two calls were answered as cut short. Then the connection was reset, and six got nothing.

### What else was tried
- About 3,200 random neighborhoods of up to 70 places, with lanes of up to 700 minutes. Each was planned whole, cut short at a random minute, and planned again with a cancel, which stopped half of them. Every plan was replayed, and checked for head-on meetings, loops and walking past spare room, and finished ones for who gets scarce room. A progress count agreed with the plan cut short in that minute, and no rehearsal beat its plan.
- The large towns above were grids, trees, rings and towns split by a river, many of them short of room. None got an error, though the slowest were stopped at 45 s. No answer came more than 4 s after its last progress notice.
- 148 large rehearsals with no backups got the same answers from a build made before backups were added.
- A comparison with 2.8 million notices, and 6,000 loads with three calls each on one connection. Memory stayed under 25 MiB.
- 17 MB of requests sent before reading, a small call beside 64 large ones (answered within 10 ms), and a line left unfinished for a minute.
- CRLF, a byte order mark, bad UTF-8, control characters and emoji in names, very deep nesting, and numbers such as `10.0`, `1e1` and 2^64 + 10.
