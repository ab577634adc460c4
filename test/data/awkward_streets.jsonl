{"seconds": 300, "fps": 24, "seed": 1720, "street": {"outline": [[22.8, 7.9], [7.7, 16.6], [-4.6, 7.6], [-8.5, 3.5], [-7.6, -4.0], [-3.0, -14.6], [3.8, -4.1]], "islands": [[[-2.87, 7.69], [-3.07, 5.59], [1.12, 7.14]], [[-1.6, -6.23], [1.3, -4.81], [-4.1, -2.75]]], "gates": {"a": [[7.7, 16.6], [-4.6, 7.6]], "b": [[-4.6, 7.6], [-8.5, 3.5]]}}, "flows": [{"from": "a", "to": "b", "per_minute": 3, "speed": 12}]}
{"seconds": 300, "fps": 5, "seed": 881, "street": {"outline": [[20.9, 2.6], [14.5, 13.1], [7.7, 12.5], [-0.9, 9.3], [-2.2, 5.0], [-15.3, 6.8], [-6.5, -0.6], [-13.6, -5.1], [-5.3, -6.8], [-1.4, -5.5], [4.0, -15.5], [10.0, -14.1], [17.7, -3.9]], "islands": [[[1.62, -4.04], [-2.33, -0.78], [-1.35, -5.04]]], "gates": {"a": [[-6.5, -0.6], [-13.6, -5.1]], "b": [[14.5, 13.1], [7.7, 12.5]]}}, "flows": [{"from": "a", "to": "b", "per_minute": 3, "speed": 12}]}
{"seconds": 300, "fps": 1, "seed": 2675, "street": {"outline": [[12.8, 0.1], [14.5, 15.4], [10.8, 22.0], [-2.8, 18.3], [-7.3, 5.8], [-4.1, 1.6], [-14.7, -3.7], [-8.3, -7.8], [-6.7, -22.6], [0.8, -23.7], [2.6, -3.8], [8.9, -1.9]], "islands": [], "gates": {"a": [[-7.3, 5.8], [-4.1, 1.6]], "b": [[-6.7, -22.6], [0.8, -23.7]]}}, "flows": [{"from": "a", "to": "b", "per_minute": 3, "speed": 5}]}
{"seconds": 300, "fps": 5, "seed": 2432, "street": {"outline": [[15.4, 2.1], [3.1, 2.5], [5.9, 21.5], [1.2, 14.7], [-8.5, 20.2], [-16.9, 7.6], [-3.8, -0.0], [-3.4, -1.3], [-7.1, -7.0], [-6.7, -19.5], [2.1, -5.4], [10.0, -11.9], [6.5, -2.9]], "islands": [], "gates": {"a": [[6.5, -2.9], [15.4, 2.1]], "b": [[10.0, -11.9], [6.5, -2.9]]}}, "flows": [{"from": "a", "to": "b", "per_minute": 3, "speed": 30}]}
{"seconds": 300, "fps": 24, "seed": 8819, "street": {"outline": [[18.1, 1.4], [6.5, 5.2], [5.9, 23.7], [-2.7, 13.3], [-11.0, 9.6], [-10.1, 0.6], [-12.1, -3.9], [-9.6, -19.3], [1.1, -11.3], [3.8, -4.4], [14.9, -5.0]], "islands": [[[-5.19, -0.72], [-7.75, -1.09], [-7.14, 3.17]], [[-3.58, 6.14], [-3.3, 5.77], [-8.7, 5.22]]], "gates": {"a": [[-10.1, 0.6], [-12.1, -3.9]], "b": [[-2.7, 13.3], [-11.0, 9.6]]}}, "flows": [{"from": "a", "to": "b", "per_minute": 3, "speed": 30, "via": []}]}
{"seconds": 300, "fps": 5, "seed": 3903, "street": {"outline": [[22.3, 4.2], [19.4, 15.1], [11.5, 21.0], [-0.3, 3.9], [-5.4, 14.3], [-4.1, 2.7], [-8.4, 2.8], [-13.2, -1.0], [-13.8, -11.8], [-7.8, -21.9], [-0.2, -3.1], [3.0, -12.6], [5.9, -4.3], [13.0, -5.2]], "islands": [[[3.2, -0.87], [4.38, -3.56], [1.52, 1.06]], [[-0.43, 0.77], [0.04, -0.69], [0.87, 2.58]]], "gates": {"a": [[-0.3, 3.9], [-5.4, 14.3]], "b": [[11.5, 21.0], [-0.3, 3.9]]}}, "flows": [{"from": "a", "to": "b", "per_minute": 3, "speed": 30, "via": []}]}
{"seconds": 300, "fps": 24, "seed": 9210, "street": {"outline": [[13.1, 6.1], [1.6, 7.4], [-4.5, 3.4], [-15.2, 7.3], [-2.8, -2.9], [0.1, -22.3], [9.5, -2.6]], "islands": [[[-0.31, 0.17], [0.32, -3.07], [-0.26, -5.11]]], "gates": {"a": [[-2.8, -2.9], [0.1, -22.3]], "b": [[-4.5, 3.4], [-15.2, 7.3]]}}, "flows": [{"from": "a", "to": "b", "per_minute": 3, "speed": 30, "via": [[[-0.07, -5.28], [-2.51, 1.72]]]}]}
