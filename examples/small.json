{
  "closing_depot": "south",
  "depots": { "south": {}, "north": {} },
  "positions": {
    "south-driver": { "depot": "south", "pay": 700 },
    "north-lead": { "depot": "north", "pay": 750 },
    "north-driver": { "depot": "north", "pay": 650 },
    "north-picker": { "depot": "north", "pay": 520 }
  },
  "employees": {
    "ann": { "position": "south-driver", "service_date": "2004-03-01", "choices": ["north-lead", "north-driver"] },
    "bob": { "position": "north-driver", "service_date": "2011-06-13", "choices": ["north-picker"] },
    "cho": { "position": "north-lead", "service_date": "1999-09-22", "choices": [] }
  }
}
