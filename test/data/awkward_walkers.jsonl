{"seconds": 130, "fps": 6, "street": {"outline": [[19.73, -3.79], [10.99, 12.47], [0.44, 14.16], [-4.81, 6.52], [-16.9, -1.25], [-10.21, -6.76], [-0.63, -7.5], [11.83, -16.31]], "islands": [], "gates": {"a": [[-10.21, -6.76], [-0.63, -7.5]], "b": [[0.44, 14.16], [-4.81, 6.52]]}}, "flows": [{"from": "a", "to": "b", "per_minute": 2, "speed": 5}], "walkers": [{"name": "w0", "radius": 0.3, "path": [[0, -5.56, 7.06]]}]}
{"seconds": 130, "fps": 6, "street": {"outline": [[11.7, 1.21], [2.86, 3.32], [6.56, 16.63], [-7.84, 16.67], [-10.2, 5.32], [-11.01, -6.02], [-5.24, -10.7], [5.05, -20.56], [4.5, -5.23]], "islands": [[[3.14, -6.4], [0.84, -8.02], [3.53, -4.96]], [[-7.93, -7.99], [-6.77, -6.83], [-5.3, -6.49]]], "gates": {"a": [[11.7, 1.21], [2.86, 3.32]], "b": [[5.05, -20.56], [4.5, -5.23]]}}, "flows": [{"from": "a", "to": "b", "per_minute": 2, "speed": 5, "via": [[[-3.01, 3.44], [-6.11, 2.02]]]}, {"from": "b", "to": "a", "per_minute": 0}], "walkers": [{"name": "w0", "radius": 1, "path": [[0, 5.61, -7.19]]}]}
{"seconds": 130, "fps": 6, "street": {"outline": [[4.55, -0.01], [8.67, 8.42], [-3.91, 11.73], [-20.43, 6.23], [-3.62, -8.21], [5.22, -5.97]], "islands": [[[2.53, -3.31], [2.43, -2.23], [2.51, -4.55]], [[-1.58, -5.61], [-2.88, -7.79], [-3.29, -5.56]]], "gates": {"a": [[4.55, -0.01], [8.67, 8.42]], "b": [[-3.62, -8.21], [5.22, -5.97]]}}, "flows": [{"from": "a", "to": "b", "per_minute": 2, "speed": 5, "via": [[[-3.05, 1.27], [-4.32, 0.5]]]}, {"from": "b", "to": "a", "per_minute": 0}], "walkers": [{"name": "w0", "radius": 0.3, "path": [[0, 2.08, -7.44]]}]}
{"seconds": 130, "fps": 6, "street": {"outline": [[12.34, 1.28], [16.58, 9.88], [6.48, 12.39], [3.46, 15.43], [-6.42, 12.16], [-3.91, 3.46], [-21.39, 2.31], [-8.01, -1.15], [-10.82, -12.54], [-5.71, -10.28], [3.78, -14.08], [5.52, -9.83], [3.93, -1.58]], "islands": [[[-3.22, -4.92], [-2.24, -4.75], [-4.54, -5.88]], [[-5.75, 0.66], [-4.11, 0.44], [-5.37, 0.51]]], "gates": {"a": [[-8.01, -1.15], [-10.82, -12.54]], "b": [[-5.71, -10.28], [3.78, -14.08]]}}, "flows": [{"from": "a", "to": "b", "per_minute": 2, "speed": 30}, {"from": "b", "to": "a", "per_minute": 0}], "walkers": [{"name": "w0", "radius": 0.3, "path": [[0, -3.51, -6.48]]}]}
{"seconds": 130, "fps": 6, "street": {"outline": [[17.9, -0.52], [9.3, 6.57], [7.11, 10.57], [1.55, 11.94], [-3.78, 9.18], [-9.65, 10.91], [-10.3, 1.85], [-13.12, -2.16], [-14.4, -15.89], [-6.2, -17.16], [0.27, -21.79], [8.12, -15.65], [8.84, -6.2]], "islands": [], "gates": {"a": [[-3.78, 9.18], [-9.65, 10.91]], "b": [[-9.65, 10.91], [-10.3, 1.85]]}}, "flows": [{"from": "a", "to": "b", "per_minute": 2, "speed": 5, "via": [[[3.55, -5.24], [1.09, -9.56]]]}, {"from": "b", "to": "a", "per_minute": 0}], "walkers": [{"name": "w0", "radius": 0.3, "path": [[0, -5.23, 0.01]]}]}
{"seconds": 130, "fps": 6, "street": {"outline": [[11.89, 0.27], [17.58, 10.31], [7.45, 12.4], [-0.18, 11.13], [-1.63, 4.64], [-4.59, 4.18], [-16.72, 3.76], [-10.81, -4.18], [-10.5, -8.87], [-2.34, -4.87], [2.14, -10.02], [12.9, -14.41], [10.03, -4.42]], "islands": [], "gates": {"a": [[2.14, -10.02], [12.9, -14.41]], "b": [[-1.63, 4.64], [-4.59, 4.18]]}}, "flows": [{"from": "a", "to": "b", "per_minute": 2, "speed": 5}, {"from": "b", "to": "a", "per_minute": 0}], "walkers": [{"name": "w0", "radius": 0.3, "path": [[0, 4.78, 3.29]]}]}
{"seconds": 130, "fps": 6, "street": {"outline": [[6.3, 0.72], [4.36, 2.69], [0.97, 7.2], [-3.36, 11.86], [-4.96, 2.63], [-14.63, -0.21], [-3.43, -2.76], [-8.05, -17.28], [3.83, -15.06], [7.49, -4.78]], "islands": [], "gates": {"a": [[6.3, 0.72], [4.36, 2.69]], "b": [[-8.05, -17.28], [3.83, -15.06]]}}, "flows": [{"from": "a", "to": "b", "per_minute": 2, "speed": 12, "via": [[[5.93, -3.23], [4.07, -2.81]]]}, {"from": "b", "to": "a", "per_minute": 0}], "walkers": [{"name": "w0", "radius": 0.3, "path": [[0, 4.46, 3.94]]}, {"name": "w1", "radius": 0.3, "path": [[0, -0.7, -1.41]]}, {"name": "w2", "radius": 0.3, "path": [[0, 2.01, 3.24]]}]}
{"seconds": 130, "fps": 6, "street": {"outline": [[8.0, 1.54], [7.36, 7.04], [2.25, 19.65], [-8.59, 11.99], [-9.72, 3.39], [-6.27, -1.63], [-9.21, -12.77], [5.45, -18.08], [16.78, -12.73]], "islands": [], "gates": {"a": [[-8.59, 11.99], [-9.72, 3.39]], "b": [[-9.21, -12.77], [5.45, -18.08]]}}, "flows": [{"from": "a", "to": "b", "per_minute": 2, "speed": 12}, {"from": "b", "to": "a", "per_minute": 0}], "walkers": [{"name": "w0", "radius": 0.3, "path": [[0, -3.25, 7.21]]}, {"name": "w1", "radius": 0.3, "path": [[0, -1.4, -0.07]]}, {"name": "w2", "radius": 0.3, "path": [[0, 7.09, -0.03]]}]}
