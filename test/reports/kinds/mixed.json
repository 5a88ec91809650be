{
  "closing_depot": "south",
  "depots": {"south": {"km_to": {"north": 30}}, "north": {}},
  "positions": {
    "s1": {"depot": "south", "pay": 650},
    "s2": {"depot": "south", "pay": 650},
    "s3": {"depot": "south", "pay": 650},
    "n1": {"depot": "north", "pay": 650, "kind": "driver"},
    "n2": {"depot": "north", "pay": 650, "kind": "driver"},
    "p1": {"depot": "north", "pay": 520, "kind": "picker"},
    "p2": {"depot": "north", "pay": 520, "kind": "picker"}
  },
  "employees": {
    "ann": {"position": "s1", "service_date": "2001-01-01", "choices": [{"depot": "north", "kind": "driver"}, "n1", {"depot": "north", "kind": "picker"}]},
    "bob": {"position": "s2", "service_date": "2002-01-01", "choices": ["p2", {"depot": "north", "kind": "picker"}]},
    "cho": {"position": "s3", "service_date": "2003-01-01", "choices": [{"depot": "north", "kind": "picker"}, "n1", {"depot": "north", "kind": "driver"}]},
    "dev": {"position": "n1", "service_date": "2010-01-01", "choices": ["n1", {"depot": "north", "kind": "driver"}]},
    "eva": {"position": "n2", "service_date": "2020-01-01", "choices": []}
  }
}
