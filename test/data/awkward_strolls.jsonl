{"seconds": 90, "seed": 879, "street": {"outline": [[0, 0], [40, 0], [40, 3.765], [0, 3.765]], "gates": {"west": [[0, 0], [0, 3.765]], "east": [[40, 0], [40, 3.765]]}}, "flows": [{"from": "west", "to": "east", "per_minute": 20, "speed": 5}], "walkers": [{"name": "Lan", "radius": 0.3, "path": [[5.4863, 43, 0.465], [95.4863, -92.0, 0.465]]}]}
{"seconds": 90, "seed": 879, "street": {"outline": [[0, 0], [40, 0], [40, 3.525], [0, 3.525]], "gates": {"west": [[0, 0], [0, 3.525]], "east": [[40, 0], [40, 3.525]]}}, "flows": [{"from": "west", "to": "east", "per_minute": 20, "speed": 5}], "walkers": [{"name": "Lan", "radius": 0.3, "path": [[8.6081, 43, 0.225], [98.6081, -92.0, 0.225]]}]}
{"seconds": 90, "seed": 308, "street": {"outline": [[0, 0], [40, 0], [40, 4.96], [0, 4.96]], "gates": {"west": [[0, 0], [0, 4.96]], "east": [[40, 0], [40, 4.96]]}}, "flows": [{"from": "west", "to": "east", "per_minute": 20, "speed": 5}], "walkers": [{"name": "Lan", "radius": 0.6992, "path": [[10.4056, 43, 3.6992], [100.4056, 37.674, 3.6992]]}]}
{"seconds": 90, "seed": 994, "street": {"outline": [[0, 0], [40, 0], [40, 5.013], [0, 5.013]], "gates": {"west": [[0, 0], [0, 5.013]], "east": [[40, 0], [40, 5.013]]}}, "flows": [{"from": "west", "to": "east", "per_minute": 20, "speed": 5}], "walkers": [{"name": "Lan", "radius": 0.2222, "path": [[12.0835, 43, 3.2222], [102.0835, -19.189, 3.2222]]}]}
{"seconds": 90, "seed": 882, "street": {"outline": [[0, 0], [40, 0], [40, 6.093], [0, 6.093]], "gates": {"west": [[0, 0], [0, 6.093]], "east": [[40, 0], [40, 6.093]]}}, "flows": [{"from": "west", "to": "east", "per_minute": 20, "speed": 2}], "walkers": [{"name": "Lan", "radius": 0.7047, "path": [[13.6443, 15.0538, 2.3883], [103.6443, -41.4887, 2.3883]]}], "fps": 60}
{"seconds": 90, "seed": 205, "street": {"outline": [[0.0, -2.8885], [26.1965, -2.8885], [44.7201, 15.6352], [40.6352, 19.7201], [23.8035, 2.8885], [0.0, 2.8885]], "gates": {"west": [[0.0, -2.8885], [0.0, 2.8885]], "east": [[44.7201, 15.6352], [40.6352, 19.7201]]}}, "flows": [{"from": "west", "to": "east", "per_minute": 20, "speed": 5}], "walkers": [{"name": "Lan", "radius": 0.3, "path": [[0, 42.3867, 17.9686], [38.5706, 24.8296, 0.4115], [84.8555, -4.9659, 0.4115]]}]}
