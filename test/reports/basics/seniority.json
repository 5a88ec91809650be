{
  "closing_depot": "south",
  "depots": {"south": {"km_to": {"north": 30}}, "north": {}},
  "positions": {
    "s1": {"depot": "south", "pay": 650},
    "s2": {"depot": "south", "pay": 650},
    "s3": {"depot": "south", "pay": 650},
    "n1": {"depot": "north", "pay": 650},
    "n2": {"depot": "north", "pay": 650},
    "n3": {"depot": "north", "pay": 650}
  },
  "employees": {
    "E9": {"position": "s1", "service_date": "2010-05-01", "choices": ["n1", "n2", "n3"]},
    "E10": {"position": "s2", "service_date": "2010-05-01", "choices": ["n1"]},
    "kim": {"position": "s3", "service_date": "2020-01-01", "choices": ["n1", "n2"], "is_protected": true},
    "bob": {"position": "n2", "service_date": "2010-05-01", "choices": []},
    "cho": {"position": "n3", "service_date": "2010-05-02", "choices": []}
  }
}
