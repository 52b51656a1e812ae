# Notes

## Rules that must always hold
They hold for plans and for rehearsals, unless they name one.

1. Every person is counted exactly once, in every minute, as waiting, walking, sheltered or stranded.
2. No lane takes more people in a minute than its capacity, no shelter takes more than its size, and nobody uses a closed lane.
3. A scenario is only called finished when everyone who can reach shelter has done so.
4. No plan could end sooner than a finished one, and nobody in it could arrive sooner by their own route while everyone else's walks stay as they are.
5. A finished rehearsal strands exactly as many as `scenario` with the same closures, and never ends sooner.
6. In a rehearsal, nobody sets off before their start, or leaves their card before they themselves meet a closed lane or are turned away. A backup changes nothing until someone from its block is diverted.
7. A scenario that was cut short is never ranked as though it had finished. Of two ranked closures that strand the same number, the one that cuts more people off ranks ahead.
8. Canceling a comparison stops all of its scenarios, and nobody else's. While its connection lasts, each call is answered once, and nothing more is heard of it afterward.
9. No call that's sent after a refused `load` is answered from an earlier neighborhood. Any line that's a JSON object with that `method` is a `load`, even if it gets -32600. A batch is refused unread, so a `load` inside one changes nothing.

## Other rules
These are the ones that neither SPEC.md nor README.md gives.

### People and lanes
- People go one by one, so a household may be split, and a block's people may take different routes to different shelters.
- Every lane can be walked both ways, and both ends share its capacity. Only in a rehearsal may people pass head-on, or retrace their steps once they're diverted.
- People may wait at any block or outside any shelter, in any number, and may walk on past a shelter. Someone who is waiting between two lanes counts as waiting.
- A shelter of size 0 is still a shelter. In a plan it can be a bottleneck, and those who can reach no other are stranded for `no_room`. A card may name it, even as a backup, which is then full from the start.
- Blocks and shelters share one set of names, and lanes have another. Two lanes may join the same places.

### Plans
- When room is short, those who can arrive first get it, whatever their need: a finished plan leaves nobody at home who could get to a shelter, in the lane room that's left, before someone who is sheltered there.
- A plan is the quickest for the last person, and not always the shortest walk for each. It may leave a near shelter to people who come later, so its timeline can lag behind the progress notices. Someone who can't arrive any sooner may still wait, at home or on the way.
- In a plan that was cut short, only those who would arrive in the time allowed set off, and they may wait without need. The rest stay at home.
- `bottlenecks` is left out if there was nobody to route, or if the call was stopped before its first minute.

### Rehearsals
- Shortest and nearest mean walking minutes. Ties go to the shelter first in `load`, then at each place to the lane first in `load`.
- Each minute, from 0 through `max_minutes`, has four steps, and is counted after the last. They only affect people who have started and aren't in a lane. Diverted people are *bound for* their card's backup while it has room and an open walk leads to it.
  1. Whoever's next lane is closed is diverted: they drop their card's route for good.
  2. Shelters take in, while room lasts, those whose card ends there and any diverted people there who aren't bound for a backup elsewhere. Those turned away are diverted. This step goes by the backups that had room when it began, and is taken again if it fills one. A `last_arrival` is the minute that people go in, however long they stood outside.
  3. Diverted people choose afresh the shortest open walk to the backup that they're bound for, or else to the nearest shelter that has room now. With neither, they're stranded from this minute.
  4. People enter their next lane, up to its capacity. The rest wait.
- At a shelter or lane, first go those who reached their present place earliest (`start` counts as reaching home), then by home block in `load` order, then those still on their card, then those at the lane's `from` end.
- A card for a block with no people is checked like any other, and then has no effect.

### Calls and connections
- A comparison's children aren't calls of their own. They run one at a time, and can only be canceled together. If one needs too much memory, the whole comparison gets -32603, with no ranking, and only the `child` notices that were already sent remain.
- A lane can't be listed twice in `closed` or `closures`, or be in both.
- A request without an id gets no answer, even an error. A `load` or `cancel` is still obeyed, but a `scenario`, `rehearse` or `compare` isn't run. Blank lines are skipped.
- A cancel or a shutdown stops a rehearsal between two minutes, so it always has minute 0. A cancel that comes after its last minute, or after a plan's last person is routed, leaves the scenario finished.
- A client that closes its sending side still gets its answers, and its last line needs no newline.
- A connection is closed after ten minutes with no calls, or after a minute of not reading or of silence partway through a line.
