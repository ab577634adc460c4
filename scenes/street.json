{
  "seconds": 20,
  "warm_up": 10,
  "street": {
    "outline": [[0, 0], [40, 0], [40, 9], [0, 9]],
    "gates": { "west": [[0, 0], [0, 9]], "east": [[40, 0], [40, 9]] }
  },
  "flows": [
    { "from": "west", "to": "east", "per_minute": 100 },
    { "from": "east", "to": "west", "per_minute": 100 }
  ],
  "walkers": [{ "name": "Lan", "path": [[2, 20, 10], [14, 20, -1]] }]
}
