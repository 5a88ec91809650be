{
  "closing_depot": "south",
  "depots": {"south": {"km_to": {"north": 30, "east": 80}}, "north": {"km_to": {"east": 50}}, "east": {}},
  "positions": {
    "s1": {"depot": "south", "pay": 650},
    "s2": {"depot": "south", "pay": 650, "is_reserved": true},
    "n1": {"depot": "north", "pay": 700, "requires": ["hazmat"], "is_reserved": true},
    "e1": {"depot": "east", "pay": 650, "is_reserved": true},
    "n2": {"depot": "north", "pay": 650, "is_reserved": true},
    "n3": {"depot": "north", "pay": 520}
  },
  "employees": {
    "ann": {"position": "s1", "service_date": "2001-01-01", "choices": ["s2", "n1", "e1", "n2"], "travel_limit_km": 40},
    "eva": {"position": "n2", "service_date": "2020-01-01", "choices": ["n3"]}
  }
}
