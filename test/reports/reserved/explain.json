{
  "closing_depot": "south",
  "depots": {"south": {"km_to": {"north": 30, "east": 80}}, "north": {"km_to": {"east": 50}}, "east": {}},
  "positions": {
    "s1": {"depot": "south", "pay": 700},
    "n1": {"depot": "north", "pay": 700},
    "n2": {"depot": "north", "pay": 700, "is_reserved": true},
    "n3": {"depot": "north", "pay": 650},
    "e1": {"depot": "east", "pay": 600},
    "e2": {"depot": "east", "pay": 700, "is_reserved": true}
  },
  "employees": {
    "ann": {"position": "s1", "service_date": "2001-01-01", "choices": ["n1"]},
    "bob": {"position": "n1", "service_date": "2010-01-01", "choices": ["n2", "n3", "e1", "e2"]},
    "eva": {"position": "n3", "service_date": "2020-01-01", "choices": []}
  }
}
