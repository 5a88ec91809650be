{
  "closing_depot": "south",
  "depots": {
    "south": { "km_to": { "north": 30, "east": 80 } },
    "north": { "km_to": { "east": 60 } },
    "east": {}
  },
  "positions": {
    "south-lead": { "depot": "south", "pay": 720, "requires": ["van"] },
    "south-driver": { "depot": "south", "pay": 640, "requires": ["van"] },
    "south-picker": { "depot": "south", "pay": 520 },
    "north-lead": { "depot": "north", "pay": 720, "requires": ["van"] },
    "north-driver": { "depot": "north", "pay": 655.50, "requires": ["van"] },
    "north-picker": { "depot": "north", "pay": 520 },
    "east-driver": { "depot": "east", "pay": 660, "requires": ["van"] },
    "east-loader": { "depot": "east", "pay": 560, "requires": ["forklift"] }
  },
  "employees": {
    "ann": {
      "position": "south-lead", "service_date": "2004-03-01", "qualifications": ["van"],
      "travel_limit_km": 40, "choices": ["north-lead", "east-driver", "north-driver"]
    },
    "bob": {
      "position": "north-driver", "service_date": "2011-06-13", "qualifications": ["van"],
      "choices": ["east-loader", "north-picker"]
    },
    "cho": {
      "position": "south-driver", "service_date": "2014-09-22", "qualifications": ["van"],
      "choices": ["north-lead", "north-picker", "east-driver"]
    },
    "dev": {
      "position": "north-lead", "service_date": "2016-01-04", "qualifications": ["van"],
      "is_protected": true, "choices": []
    },
    "eva": {
      "position": "north-picker", "service_date": "2020-11-02", "qualifications": ["forklift"],
      "travel_limit_km": 60, "choices": ["east-loader"]
    },
    "fay": { "position": "south-picker", "service_date": "2023-05-15", "choices": ["north-picker"] }
  }
}
