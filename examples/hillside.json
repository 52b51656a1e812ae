{
  "blocks": [{"name": "elm", "people": 30}, {"name": "oak", "people": 20}],
  "shelters": [{"name": "school", "size": 40}, {"name": "park", "size": 100}],
  "lanes": [
    {"name": "elm-oak", "from": "elm", "to": "oak", "minutes": 1, "capacity": 10},
    {"name": "oak-school", "from": "oak", "to": "school", "minutes": 2, "capacity": 10},
    {"name": "elm-park", "from": "elm", "to": "park", "minutes": 4, "capacity": 5}
  ]
}
