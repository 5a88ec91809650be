{
  "closing_depot": "south",
  "depots": {"south": {"km_to": {"north": 30}}, "north": {}},
  "positions": {
    "s1": {"depot": "south", "pay": 650},
    "s2": {"depot": "south", "pay": 650},
    "n1": {"depot": "north", "pay": 650},
    "n2": {"depot": "north", "pay": 650},
    "n3": {"depot": "north", "pay": 900},
    "n4": {"depot": "north", "pay": 650, "requires": ["van", "hazmat", "crane"]}
  },
  "employees": {
    "kid": {"position": "s2", "service_date": "2022-01-01", "choices": ["n4", "n2", "n4"], "qualifications": ["van"]},
    "ann": {"position": "s1", "service_date": "2001-01-01", "choices": ["n1"]},
    "bob": {"position": "n1", "service_date": "2005-01-01", "choices": ["n2"]}
  }
}
