{"type":"Feature","properties":{"name":"H0"},"geometry":{"type":"LineString","coordinates":[
[8.0,47.0,100.0], [8.00261649,47.0,100.0], [8.00261041,47.0000125,101.58],
[8.00261676,46.99999984,99.7], [8.00263761,47.00001039,97.56], [8.00260484,47.00001208,99.6],
[8.00264344,46.99998209,99.67], [8.00264129,46.99999024,102.67], [8.00265075,46.99998311,97.15],
[8.00263182,47.0000158,99.29], [8.00261474,46.9999972,97.17], [8.002615,46.99999777,99.97],
[8.0026156,46.99999032,98.31], [8.00262752,46.99999244,97.13], [8.0026474,47.00000203,100.85],
[8.00261312,47.00001772,102.16], [8.0026097,46.99999398,101.33], [8.00264075,47.0000157,99.53],
[8.002647,47.00000613,98.82], [8.00263425,47.00001376,102.08], [8.00262992,47.0000032,97.21],
[8.00261611,47.0000107,99.49], [8.00261244,47.00000176,101.22], [8.00263882,46.99999549,99.63],
[8.00263008,47.00001002,100.13], [8.00262403,46.99999963,97.18], [8.00260563,47.00000732,102.9],
[8.00263454,46.99999617,98.02], [8.00262976,47.00001735,101.62], [8.00263172,47.00001296,98.39],
[8.00263037,47.00001628,100.47], [8.00262749,46.9999917,100.29], [8.00265368,46.99998222,101.7],
[8.0026465,47.00001389,101.44], [8.0026459,47.00000067,100.37], [8.00262575,46.99998403,102.22],
[8.00263332,46.9999892,100.03], [8.00262885,46.99999485,99.08], [8.00263167,47.00000444,100.67],
[8.00262744,46.99998302,98.38], [8.00261267,47.00000304,102.17], [8.00264534,47.00001069,101.9],
[8.00261677,47.0000123,101.04], [8.00260772,46.99998261,97.09], [8.00264308,46.99999099,97.66],
[8.00263621,46.9999944,97.42], [8.00261174,47.00000099,98.01], [8.0026177,47.00000761,99.73],
[8.00262028,46.99999906,97.14], [8.00262368,46.99999715,98.13], [8.00260907,47.00001439,100.06],
[8.00261434,47.0000038,101.9], [8.00260444,46.99998265,97.88], [8.00264115,46.99998777,101.23],
[8.00263901,47.00000161,98.32], [8.00265465,47.00001072,100.1], [8.00261508,47.00000534,99.37],
[8.00263363,46.99999357,100.79], [8.00260644,46.99999275,102.81], [8.00264939,46.99999303,102.15],
[8.00261967,47.00001581,101.46], [8.00262523,46.99999109,97.05], [8.00264279,47.0,100.0],
[8.00525928,47.0,100.0]
]}}
