{
  "closing_depot": "south",
  "depots": {"south": {"km_to": {"north": 30, "east": 80}}, "north": {"km_to": {"east": 50}}, "east": {}},
  "positions": {
    "s1": {"depot": "south", "pay": 650},
    "n1": {"depot": "north", "pay": 650, "is_reserved": true},
    "e1": {"depot": "east", "pay": 650, "kind": "driver", "is_reserved": true},
    "n2": {"depot": "north", "pay": 600}
  },
  "employees": {
    "ann": {"position": "s1", "service_date": "2001-01-01", "choices": ["n1", {"depot": "east", "kind": "driver"}, "n2"]}
  }
}
