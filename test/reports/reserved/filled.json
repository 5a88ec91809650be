{
  "closing_depot": "south",
  "depots": {"south": {"km_to": {"north": 30}}, "north": {}},
  "positions": {
    "s1": {"depot": "south", "pay": "650.00"},
    "s2": {"depot": "south", "pay": 650},
    "s3": {"depot": "south", "pay": 650},
    "n1": {"depot": "north", "pay": 600.5, "is_reserved": true, "kind": "Van", "requires": ["van"]},
    "N1": {"depot": "north", "pay": 400},
    "n3": {"depot": "north", "pay": 650, "is_reserved": true}
  },
  "employees": {
    "ann": {"position": "s1", "service_date": "2001-01-01", "choices": ["n1", "N1"], "qualifications": ["van"]},
    "bob": {"position": "s2", "service_date": "2010-01-01", "choices": [{"depot": "north", "kind": "Van"}], "qualifications": ["van"]},
    "cho": {"position": "s3", "service_date": "2015-01-01", "choices": ["n1", "n3"], "qualifications": ["van"]},
    "eva": {"position": "n3", "service_date": "2020-01-01", "choices": []}
  }
}
