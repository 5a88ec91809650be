{
  "closing_depot": "south",
  "depots": {"south": {}, "north": {}},
  "positions": {
    "s1": {"depot": "south", "pay": 650},
    "s2": {"depot": "south", "pay": 650},
    "n1": {"depot": "north", "pay": 700},
    "n2": {"depot": "north", "pay": 650, "kind": "driver", "is_reserved": true},
    "n3": {"depot": "north", "pay": 680, "kind": "driver", "is_reserved": true}
  },
  "employees": {
    "ann": {"position": "s1", "service_date": "2001-01-01", "choices": ["n1", {"depot": "north", "kind": "driver"}]},
    "bob": {"position": "s2", "service_date": "2002-01-01", "choices": ["n3", "n2"]},
    "eva": {"position": "n1", "service_date": "2020-01-01", "choices": []}
  }
}
