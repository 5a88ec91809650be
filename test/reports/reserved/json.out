{
  "outcomes": {
    "ann": {
      "outcome": "moves",
      "from": "s1",
      "to": "n2",
      "pay": 600.00,
      "protected_pay": 50.00,
      "passed_over": [
        {
          "position": "n1",
          "reason": "reserved"
        },
        {
          "position": "e1",
          "reason": "reserved",
          "choice": {
            "depot": "east",
            "kind": "driver"
          }
        }
      ]
    }
  },
  "chains": [
    [
      "ann"
    ]
  ]
}
