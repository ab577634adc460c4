{
  "seconds": 120,
  "street": {
    "outline": [
      [0, 30], [30, 30], [30, 0], [42, 0], [42, 30], [72, 30],
      [72, 42], [42, 42], [42, 72], [30, 72], [30, 42], [0, 42]
    ],
    "gates": {
      "west": [[0, 30], [0, 42]],
      "north": [[30, 0], [42, 0]],
      "east": [[72, 30], [72, 42]],
      "south": [[30, 72], [42, 72]]
    }
  },
  "flows": [
    { "from": "west", "to": "east", "per_minute": 60 },
    { "from": "east", "to": "west", "per_minute": 60 },
    { "from": "north", "to": "south", "per_minute": 60 },
    { "from": "south", "to": "north", "per_minute": 60 }
  ],
  "lights": [
    { "name": "west", "line": [[28, 30], [28, 42]], "from": ["west"], "red": [[16, 40]], "cycle": 40 },
    { "name": "east", "line": [[44, 30], [44, 42]], "from": ["east"], "red": [[16, 40]], "cycle": 40 },
    { "name": "north", "line": [[30, 28], [42, 28]], "from": ["north"], "red": [[0, 20], [36, 40]], "cycle": 40 },
    { "name": "south", "line": [[30, 44], [42, 44]], "from": ["south"], "red": [[0, 20], [36, 40]], "cycle": 40 }
  ]
}
