"""The towns that the scripts load. Each is the parameters of a `load`."""
import random


def describe(blocks, shelters, lanes):
    """A block is (name, people), a shelter (name, size), and a lane (name, from, to, minutes, capacity)."""
    return {
        "blocks": [dict(zip(["name", "people"], block)) for block in blocks],
        "shelters": [dict(zip(["name", "size"], shelter)) for shelter in shelters],
        "lanes": [dict(zip(["name", "from", "to", "minutes", "capacity"], lane)) for lane in lanes],
    }


# Grids whose lanes are drawn at random. Their blocks are named "x,y".

def random_grid(width, height, people, shelters, room, max_capacity, seed=1):
    """Each shelter is beside a random block."""
    rng = random.Random(seed)
    cells = [(x, y) for x in range(width) for y in range(height)]
    ends = [(f"{x},{y}", f"{x + 1},{y}") for x, y in cells if x + 1 < width]
    ends += [(f"{x},{y}", f"{x},{y + 1}") for x, y in cells if y + 1 < height]
    ends += [("%d,%d" % rng.choice(cells), f"s{i}") for i in range(shelters)]
    return describe(
        [(f"{x},{y}", people) for x, y in cells],
        [(f"s{i}", room) for i in range(shelters)],
        [(f"l{i}", a, b, rng.randint(1, 4), rng.randint(1, max_capacity))
         for i, (a, b) in enumerate(ends)],
    )


def largest_grid(room, max_capacity):
    """1,000 blocks, 100,000 people, 100 shelters and 2,000 lanes."""
    town = random_grid(40, 25, 100, 100, room, max_capacity)
    del town["lanes"][:-2000]
    return town


def one_sided_grid(people, shelters, room, max_capacity, depth, stretch, seed=1):
    """500 blocks, with every shelter in the first `depth` streets and walks `stretch` times as long."""
    town = random_grid(25, 20, people, shelters, room, max_capacity, seed)
    rng = random.Random(seed)
    for lane in town["lanes"][-shelters:]:
        lane["from"] = f"{rng.randrange(depth)},{rng.randrange(20)}"
    for lane in town["lanes"]:
        lane["minutes"] *= stretch
    return town


# Towns whose lanes are listed one by one, between blocks that go by their numbers.

def with_one_shelter(people, ends, name_size=0):
    """The shelter has the next number, and room for all. A lane is (from, to, capacity), and takes a minute."""
    return describe(
        [(str(i), count) for i, count in enumerate(people)],
        [(str(len(people)), sum(people))],
        [(f"l{i}".ljust(name_size, "-"), str(a), str(b), 1, capacity)
         for i, (a, b, capacity) in enumerate(ends)],
    )


def with_shelters(people, lanes, shelters):
    """A lane is (block, block, minutes, capacity), and a shelter is (block, size, minutes, capacity)."""
    ways = [(f"b{a}", f"b{b}", minutes, capacity) for a, b, minutes, capacity in lanes]
    ways += [(f"b{block}", f"s{j}", *lane) for j, (block, _, *lane) in enumerate(shelters)]
    return describe(
        [(f"b{i}", count) for i, count in enumerate(people)],
        [(f"s{j}", size) for j, (_, size, *_) in enumerate(shelters)],
        [(f"{k}:{a}-{b}", a, b, minutes, capacity) for k, (a, b, minutes, capacity) in enumerate(ways)],
    )


def streets(blocks, width):
    """The ends of a grid's lanes: first those along its rows, and then those between them."""
    along = [(i, i + 1) for i in range(blocks - 1) if (i + 1) % width]
    return along + [(i, i + width) for i in range(blocks - width)]


def uneven_grid(people, width, least_capacity, shelters):
    """The lanes' times and capacities vary in a fixed pattern."""
    lanes = [(a, b, 1 + k * k % 11, least_capacity + k % 11)
             for k, (a, b) in enumerate(streets(len(people), width))]
    return with_shelters(people, lanes, shelters)


def draw_tight_town(seed):
    """A town near the quotas, of any shape, with crowded blocks or none, and little room to spare."""
    rng = random.Random(seed)
    blocks, width = rng.choice([500, 900, 1000]), rng.choice([4, 10, 20, 50, 100])
    count = rng.choice([3, 10, 30, 60, 100])
    shape = rng.choice(["grid", "grid", "grid", "river", "branches", "ring"])
    ends = streets(blocks, width)
    if shape == "river":
        ends = [(a, b) for a, b in ends if not a < blocks // 2 <= b or a % 5 == 4]
    elif shape == "branches":
        ends = [(rng.randrange(max(i - width, 0), i), i) for i in range(1, blocks)]
        ends += rng.sample(streets(blocks, width), 100)
    elif shape == "ring":
        ends = [(i, (i + 1) % blocks) for i in range(blocks)]
        ends += [(i, (i + width) % blocks) for i in rng.sample(range(blocks), 400)]
    longest, narrowest = rng.choice([1, 4, 11, 30]), rng.choice([1, 5, 15, 40])
    lanes = [(a, b, rng.randint(1, longest), narrowest + rng.randrange(11))
             for a, b in ends[:2000 - count]]

    population, crowds = rng.choice([50_000, 100_000]), rng.choice([0, 1, 1, 3, 10])
    people = [population * (6 if crowds else 10) // 10 // blocks] * blocks
    for _ in range(crowds):
        people[rng.choice([0, rng.randrange(blocks)])] += population * 4 // 10 // crowds

    size = int(population * rng.choice([0.5, 0.9, 1, 1.05, 1.2])) // count + 1
    reach = rng.choice([blocks, blocks, blocks // 2, blocks // 10])
    shelters = [(rng.randrange(reach), size, 1, 100) for _ in range(count)]
    if rng.random() < 0.3:
        shelters[-1] = (0, 100_000, 15, 200)
    return with_shelters(people, lanes, shelters)


def draw_long_town(seed):
    """Everyone walks to one end. Longer towns have shorter names, to keep answers under 100 MB."""
    rng = random.Random(seed)
    width = rng.choice([6, 8, 10, 20, 40])
    shelters = [(j, 100_000 // width + 1, 1, 100) for j in range(width)]
    town = uneven_grid([100] * 1000, width, rng.randint(90 // width, 20), shelters)
    for k, lane in enumerate(town["lanes"]):
        lane["name"] = str(k).ljust(width - 2, "-")
    return town
