// The cards that are handed out, one to a block: as a client writes them, and once they're checked
// and filled in.
import json { Json }
import ./neighborhood { Minutes, Mistake, Neighborhood }
import ./positions { positions_where }
import ./scenario { Scenario }
import ./signposts { Signpost }

// These are any text, and not Names, so that the refusal of a bad one can name the card's block.
pub data CardEntry is Json {
  block: Text,
  shelter: Text,
  lanes: List<Text>?,
  start: Minutes = 0,
  backup: Text? = none,
}

// `backup` is the shelter that its people make for if they're diverted.
pub data Card { shelter: Size, lanes: List<Size>, start: Minutes, backup: Size? = none }

// Each place's card. Shelters have none, and nor do blocks that can't reach any room.
pub type Cards = Frozen<List<Card?>>

// Cards are written before anyone knows which lanes will be closed, so this takes no scenario.
pub fn fill_in(neighborhood: Frozen<Neighborhood>, entries: [CardEntry]) -> Cards {
  claim if succeeds { hands_out(neighborhood, entries, result) }
  claim if succeeds { adds_no_backup(neighborhood, entries, result) }

  places = neighborhood.places
  var guide = Guide { all_open: Scenario { neighborhood, closed: Set() } }
  var cards = List<Card?>.filled(places.size, none)
  for i, entry in entries {
    invariant hands_out(neighborhood, entries[..i], cards)
    invariant adds_no_backup(neighborhood, entries, cards)

    block = places.find_where(place => not place.is_shelter and place.name == entry.block)
      else fail entry.mistake("there's no such block")
    if cards[block] is not none { fail entry.mistake("the block already has a card") }
    cards[block] = guide.read(block, entry)
  }

  with_room = positions_where(places.size, place => places[place].room > 0)
  nearest = signposts.toward(guide.all_open, with_room)
  for block, place in places {
    if not place.is_shelter and cards[block] is none and nearest[block] is some(signpost) {
      lanes = follow(neighborhood, nearest, block)
      cards[block] = Card { shelter: signpost.shelter, lanes, start: 0 }
    }
  }

  Frozen.of(cards)
}

// Each entry's block has the card that it describes.
pub spec fn hands_out(neighborhood: Neighborhood, entries: [CardEntry], cards: [Card?]) -> Bool {
  cards.size == neighborhood.places.size and every entry in entries {
    any block, place in neighborhood.places {
      place.name == entry.block and cards[block] is some(card) and says(neighborhood, card, entry)
    }
  }
}

// Only a block that has an entry has a backup.
spec fn adds_no_backup(neighborhood: Neighborhood, entries: [CardEntry], cards: [Card?]) -> Bool {
  every block, card in cards {
    card?.backup is none
      or entries.any(entry => neighborhood.places.get(block)?.name == entry.block)
  }
}

spec fn says(neighborhood: Neighborhood, card: Card, entry: CardEntry) -> Bool {
  card.start == entry.start
    and neighborhood.places.get(card.shelter)?.name == entry.shelter
    and has_backup_of(neighborhood, card, entry)
    and if entry.lanes is some(names) { are_named(neighborhood, card.lanes, names) }
}

// The card has a backup just if the entry names one, and it's that shelter, which isn't its own.
spec fn has_backup_of(neighborhood: Neighborhood, card: Card, entry: CardEntry) -> Bool {
  backup = card.backup else return entry.backup is none
  backup != card.shelter
    and neighborhood.places.get(backup) is some(place)
    and place.is_shelter
    and entry.backup == place.name
}

spec fn are_named(neighborhood: Neighborhood, lanes: [Size], names: [Text]) -> Bool {
  lanes.size == names.size
    and every i, name in names { neighborhood.lanes.get(lanes[i])?.name == name }
}

fn CardEntry.mistake(self, problem: Str) -> Mistake {
  Mistake { message: "the card for '{@block}' is wrong: {problem}" }
}

fn CardEntry.find_shelter(self, neighborhood: Neighborhood, name: Str) -> Size {
  neighborhood.places.find_where(place => place.is_shelter and place.name == name)
    else fail @mistake("no shelter is named '{name}'")
}

// Many cards may name one shelter, so its signposts are only worked out once.
type Guide { all_open: Scenario, toward_shelter: Map<Size, List<Signpost?>> = Map() }

fn Guide.read(edit self, block: Size, entry: CardEntry) -> Card {
  claim if succeeds { says(@all_open.neighborhood, result, entry) }

  neighborhood = @all_open.neighborhood
  shelter = entry.find_shelter(neighborhood, entry.shelter)
  lanes = if entry.lanes is some(names) {
    read_walk(neighborhood, block, shelter, names) catch e { fail entry.mistake(e.message) }
  } else {
    @shortest_walk(block, shelter) else fail entry.mistake("no walk leads to '{entry.shelter}'")
  }

  name = entry.backup else return Card { shelter, lanes, start: entry.start }
  backup = entry.find_shelter(neighborhood, name)
  if backup == shelter { fail entry.mistake("its backup is its own shelter") }
  if @shortest_walk(block, backup) is none { fail entry.mistake("no walk leads to '{name}'") }
  Card { shelter, lanes, start: entry.start, backup }
}

fn Guide.shortest_walk(edit self, block: Size, shelter: Size) -> List<Size>? {
  toward = @toward_shelter.get_or_insert_by(shelter, () => signposts.toward(@all_open, [shelter]))
  if toward[block] is none { return none }
  follow(@all_open.neighborhood, toward, block)
}

fn read_walk(neighborhood: Neighborhood, block: Size, shelter: Size, names: [Text]) -> List<Size> {
  claim if succeeds { are_named(neighborhood, result, names) }

  places = neighborhood.places
  var lanes = List<Size>(), place = block, visited = Set.of([block])
  for i, name in names {
    invariant are_named(neighborhood, lanes, names[..i])

    lane = neighborhood.find_lane(name)
    place = neighborhood.lanes[lane].other_end(place)
      else fail Mistake { message: "lane '{name}' doesn't start at '{places[place].name}'" }
    if not visited.add(place) {
      fail Mistake { message: "it visits '{places[place].name}' twice" }
    }

    lanes.push(lane)
  }

  if place != shelter {
    fail Mistake { message: "its lanes don't lead to '{places[shelter].name}'" }
  }

  lanes
}

// The lanes that the signposts lead along from a block.
fn follow(neighborhood: Neighborhood, toward: [Signpost?], block: Size) -> List<Size> {
  var lanes = List<Size>(), place = block
  while toward[place]?.lane is some(lane) {
    lanes.push(lane)
    place = neighborhood.lanes[lane].other_end(place) else panic("a signpost's lane is elsewhere")
  }

  lanes
}
