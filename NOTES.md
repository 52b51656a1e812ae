# Notes

## Rules that must always hold
They hold for plans and for rehearsals, unless they name one.

1. Every person is counted exactly once, in every minute, as waiting, walking, sheltered or stranded.
2. No lane takes more people in a minute than its capacity, and no shelter takes more than its size.
3. Nobody uses a closed lane.
4. A scenario is only called finished when everyone who can reach shelter has done so. If it's planned, no plan could have finished sooner.
5. A scenario that was cut short is never ranked as though it had finished.
6. Canceling a comparison stops all of its scenarios, and nobody else's. While its connection lasts, each call is answered once, and nothing more is heard of it afterward.
7. In a rehearsal, nobody sets off before their start, or leaves their card before they themselves meet a closed lane or are turned away.
8. A finished rehearsal strands exactly as many as `scenario` with the same closures, and never ends sooner.
9. A backup changes nothing in a rehearsal until someone from its block is diverted.
10. In a finished plan, nobody could arrive sooner by their own route while everyone else's walks stay as they are.
11. Of two ranked closures that strand the same number, the one that cuts more people off ranks ahead.
12. No call that's sent after a refused `load` is answered from an earlier neighborhood.

## Other rules
### People and lanes
- People go one by one, so a household may be split, and a block's people may take different routes to different shelters.
- A lane's capacity is the number of people who may enter it in one minute, from both ends together. Every lane can be walked both ways.
- People may wait at any block or outside any shelter, in any number, and may walk on past a shelter. Someone who is waiting between two lanes counts as waiting.
- A shelter of size 0 is still a shelter. In a plan it can be a bottleneck, and those who can reach no other are stranded for `no_room`. A card may name it, even as a backup, which is then full from the start.
- Blocks and shelters share one set of names, and lanes have another. Two lanes may join the same places.

### Plans
- The stranded are those with no open way to a shelter, and those for whom the shelters that they can reach have no room. When room is short, those who can arrive first get it, whatever their need: a finished plan leaves nobody at home who could get to a shelter, in the lane room that's left, before someone who is sheltered there.
- Nobody meets others head-on in a lane, and nobody's route visits a place twice.
- The plan is the quickest for the last person. It isn't always the shortest walk for each.
- Someone who can't arrive any sooner may still wait, at home or on the way. Rule 10 doesn't cover a plan that was cut short.
- A timeline can lag behind the progress notices, since the plan that ends soonest may have to leave a near shelter to people who come later.
- In a plan that was cut short, only those who would arrive in the time allowed set off. The rest wait at home.
- `bottlenecks` is left out if there was nobody to route, or if the call was stopped before its first minute.

### Rehearsals
- Shortest and nearest mean walking minutes. Ties go to the shelter first in `load`, then at each place to the lane first in `load`.
- Nobody acts before their `start`, or while in a lane. Each minute, from 0 through `max_minutes`, has four steps, and is counted after the last:
  1. Whoever's next lane is closed is diverted: they drop their card's route for good.
  2. Shelters take in, while room lasts, those whose card ends there and any diverted people there who aren't bound for a backup elsewhere. Those turned away are diverted.
  3. Diverted people choose afresh the shortest open walk to the backup that they're bound for, or else to the nearest shelter that has room now. With neither, they're stranded from this minute.
  4. People enter their next lane, up to its capacity. The rest wait.
- Diverted people are bound for their card's `backup` while it has room and an open walk leads to it. They give it up at once when it's full or cut off, and don't walk to it first.
- Step 2 goes by the backups that had room when it began. If it fills one, it's taken again, so those who were bound for that one go into any shelter where they stand, in the same minute, while room is left. Their `last_arrival` is the minute that they go in, however long they stood outside.
- At a shelter or lane, first go those who reached their present place earliest (`start` counts as reaching home), then by home block in `load` order, then those still on their card, then those at the lane's `from` end.
- People may pass head-on, and the diverted may retrace their steps.
- A card for a block with no people is checked like any other, and then has no effect.
- A cancel or a shutdown stops a rehearsal between two minutes, so it always has minute 0.

### Calls and connections
- A comparison's children aren't calls of their own. They run one at a time under the parent's id, and can only be canceled together.
- If one child needs too much memory, the whole comparison gets -32603, with no ranking. Only the `child` notices that were already sent remain.
- A lane can't be listed twice in `closed` or `closures`, or be in both.
- A running call keeps the neighborhood that it began with, whatever becomes of a later `load`.
- A line is a `load` if it's an object whose `method` says so. One that gets -32600, as when its id is in use or its `params` is misspelled, leaves no neighborhood too. A batch is refused unread, so a `load` inside one changes nothing.
- A request without an id gets no answer, even an error. A `load` or `cancel` is still obeyed, but a `scenario`, `rehearse` or `compare` isn't run. Blank lines are skipped.
- A cancel that comes after the last person is routed, or after a rehearsal's last minute, leaves the scenario finished.
- A client that closes its sending side still gets its answers, and its last line needs no newline. The calls of one that has gone are stopped once a write to it fails.
- A shutdown answers running calls as cut short, but waits only 4 seconds. If very large plans take longer than that to write out, their connection is reset with no answers.
- A connection is closed after ten minutes with no calls, or after a minute of not reading or of silence partway through a line.
