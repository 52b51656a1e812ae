# Notes

## Open questions about the spec
- **May a household be split?** The spec speaks of households, but only gives block populations. So people are routed one by one, and a block's people may take different routes to different shelters.
- **What is a lane's capacity?** It's taken as the number of people who may enter the lane in one minute, from both ends together. Every lane can be walked both ways.
- **Who is stranded?** Those with no open way to a shelter, and those for whom the shelters that they can reach have no room. When room is short, those who can arrive first get it.
- **Which closure matters most?** The one that strands the most people, and among those, the one whose drill takes longest.

## Rules that must always hold
1. Every person is counted exactly once, in every minute, as waiting, walking, sheltered or stranded.
2. No lane takes more people in a minute than its capacity, and no shelter takes more than its size.
3. Nobody uses a closed lane.
4. A scenario is only called finished when everyone who can reach shelter has done so, and no plan could have finished sooner.
5. A scenario that was cut short is never ranked as though it had finished.
6. Canceling a comparison stops all of its scenarios, and nobody else's. Each call is answered once, and nothing more is heard of it afterward.
