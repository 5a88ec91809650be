{
  "closing_depot": "south",
  "depots": {
    "south": {"km_to": {"north": 30, "east": 31}},
    "north": {"km_to": {"south": 300, "north": 9}},
    "east": {"km_to": {"south": 5}},
    "west": {"km_to": {"north": 1}}
  },
  "positions": {
    "s1": {"depot": "south", "pay": 650},
    "n1": {"depot": "north", "pay": 650},
    "n2": {"depot": "north", "pay": 600},
    "e1": {"depot": "east", "pay": 650},
    "w1": {"depot": "west", "pay": 650}
  },
  "employees": {
    "ann": {"position": "s1", "service_date": "2001-01-01", "choices": ["e1", "n1"], "travel_limit_km": 30},
    "bob": {"position": "n1", "service_date": "2015-01-01", "choices": ["w1", "n2"], "travel_limit_km": 0}
  }
}
