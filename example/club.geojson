{"type": "FeatureCollection", "features": [
{"type": "Feature", "properties": {"name": "Lake loop"}, "geometry": {"type": "LineString", "coordinates": [[8.0, 47.0, 1000], [8.003944, 47.0, 1005], [8.007889, 47.0, 1010], [8.010519, 47.001799, 1010], [8.007889, 47.003598, 1012], [8.005917, 47.001799, 1008], [8.003971, 47.000027, 1005], [8.0, 47.000036, 1000]]}},
{"type": "Feature", "properties": {"name": "Summit"}, "geometry": {"type": "LineString", "coordinates": [[8.000026, 46.999973, 1000], [8.001972, 46.999955, 1003], [8.003944, 46.999982, 1005], [8.003944, 46.998201, 1025], [8.004996, 46.998165, 1035], [8.003944, 46.998129, 1045], [8.004996, 46.998093, 1055], [8.004996, 46.996402, 1090], [8.005023, 46.998093, 1055], [8.003958, 46.998111, 1045], [8.004983, 46.998156, 1035], [8.003971, 46.99821, 1025], [8.003971, 46.999991, 1005], [8.000013, 47.000018, 1000]]}},
{"type": "Feature", "properties": {"name": "Ridge and bridge"}, "geometry": {"type": "LineString", "coordinates": [[8.003944, 46.998921, 1017], [8.006311, 46.9991, 1018], [8.006837, 47.00054, 1017], [8.009204, 47.0009, 1010], [8.011833, 47.0009, 1020]]}},
{"type": "Feature", "properties": {"hike": "Lake loop", "text": "Swimming spot"}, "geometry": {"type": "Point", "coordinates": [8.009072, 47.002519]}},
{"type": "Feature", "properties": {"hike": "Summit", "text": "Slippery after rain"}, "geometry": {"type": "Point", "coordinates": [8.00447, 46.998174]}}
]}
