# Notes

## Open questions about the spec
- **May a household be split?** The spec speaks of households, but only gives block populations. So people are routed one by one, and a block's people may take different routes to different shelters.
- **What is a lane's capacity?** It's taken as the number of people who may enter the lane in one minute, from both ends together. Every lane can be walked both ways.
- **Who is stranded?** Those with no open way to a shelter, and those for whom the shelters that they can reach have no room. When room is short, those who can arrive first get it. That's taken to mean that a finished plan leaves nobody at home who could get to a shelter, in the lane room that's left, before someone who is sheltered there. So distance decides, and not need. Is that what the association wants?
- **Which closure matters most?** The one that strands the most people, and among those, the one whose drill takes longest.
- **Are a comparison's children calls of their own?** No. They run one at a time under the parent's id, and can only be canceled together.
- **Should a comparison go on when one child needs too much memory?** Now the whole call gets -32603, with no ranking, and only the `child` notices that were already sent remain. It could list that closure apart and try the rest. It takes a plan with millions of lane entries, such as 100,000 people who each walk 60 lanes.

## Rules that must always hold
1. Every person is counted exactly once, in every minute, as waiting, walking, sheltered or stranded.
2. No lane takes more people in a minute than its capacity, and no shelter takes more than its size.
3. Nobody uses a closed lane.
4. A scenario is only called finished when everyone who can reach shelter has done so, and no plan could have finished sooner.
5. A scenario that was cut short is never ranked as though it had finished.
6. Canceling a comparison stops all of its scenarios, and nobody else's. While its connection lasts, each call is answered once, and nothing more is heard of it afterward.

## Other rules
- People may wait at any block or outside any shelter, in any number, and may walk on past a shelter. Someone who is waiting between two lanes counts as waiting.
- Nobody meets others head-on in a lane, and nobody's route visits a place twice.
- The plan is the quickest for the last person. It isn't always the shortest walk for each.
- A timeline can lag behind the progress notices, since the plan that ends soonest may have to leave a near shelter to people who come later.
- In a plan that was cut short, only those who would arrive in the time allowed set off. The rest wait at home.
- `bottlenecks` is left out if there was nobody to route, or if the call was stopped before its first minute.
- A shelter of size 0 is still a shelter. It can be a bottleneck, and those who can reach no other are stranded for `no_room`.
- Blocks and shelters share one set of names, and lanes have another. Two lanes may join the same places.
- A lane can't be listed twice in `closed` or `closures`, or be in both.
- A running call keeps the neighborhood that it began with, and a `load` that's refused keeps the old one.
- A request without an id gets no answer, even an error. A `load` or `cancel` is still obeyed, but a `scenario` or `compare` isn't run. Blank lines are skipped.
- A cancel that comes after the last person is routed leaves the scenario finished.
- A client that closes its sending side still gets its answers, and its last line needs no newline. The calls of one that has gone are stopped once a write to it fails.
- A shutdown answers running calls as cut short, but waits only 4 seconds. If very large plans take longer than that to write out, their connection is reset with no answers.
- A connection is closed after ten minutes with no calls, or after a minute of not reading or of silence partway through a line.
