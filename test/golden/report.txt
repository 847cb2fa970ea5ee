Drawn:   2 hikes, 0.34 km
Network: 3 segments, 4 junctions, 0.26 km
Limits:  tolerance 10 m, height gap 4 m

Hike  Largest shift  Mean shift    Drawn    Route  Steps
Lake          0.0 m       0.0 m  0.15 km  0.15 km      2
Peak          3.3 m       1.3 m  0.18 km  0.19 km      2

Notes that moved farther than the tolerance:
Peak  38.0 m  to S3  {"hike":"Peak","text":"View"}
