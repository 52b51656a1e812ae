// How full each shelter is, as the answers to plans and rehearsals both give it.
import ./neighborhood { Neighborhood }

pub data ShelterUse { shelter: Text, people: Size, size: Size }

// `arrived` has the people who are sheltered at each place.
pub fn shelter_uses(neighborhood: Neighborhood, arrived: [Size]) -> List<ShelterUse> {
  var shelters = List<ShelterUse>()
  for number, place in neighborhood.places {
    if place.is_shelter {
      shelters.push(ShelterUse { shelter: place.name, people: arrived[number], size: place.room })
    }
  }

  shelters
}
