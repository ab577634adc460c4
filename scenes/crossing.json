{
  "seconds": 24,
  "warm_up": 15,
  "street": {
    "outline": [[0, 0], [48, 0], [48, 18], [0, 18]],
    "gates": { "west": [[0, 0], [0, 18]], "east": [[48, 0], [48, 18]] }
  },
  "flows": [
    { "from": "west", "to": "east", "per_minute": 220 },
    { "from": "east", "to": "west", "per_minute": 220 }
  ],
  "walkers": [
    { "name": "Lan", "path": [[1, 23, 20], [11, 24, 9], [12, 24, 9], [22, 25, -2]] }
  ]
}
