{"type":"Feature","properties":{"name":"H1"},"geometry":{"type":"LineString","coordinates":[
[8.0,47.0,100.0], [8.00261649,47.0,100.0], [8.00261041,47.0000125,101.58],
[8.00261676,46.99999984,99.7], [8.00263761,47.00001039,97.56], [8.00260484,47.00001208,99.6],
[8.00264344,46.99998209,99.67], [8.00264129,46.99999024,102.67], [8.00265075,46.99998311,97.15],
[8.00263182,47.0000158,99.29], [8.00261474,46.9999972,97.17], [8.002615,46.99999777,99.97],
[8.0026156,46.99999032,98.31], [8.00262752,46.99999244,97.13], [8.0026474,47.00000203,100.85],
[8.00261312,47.00001772,102.16], [8.0026097,46.99999398,101.33], [8.00264075,47.0000157,99.53],
[8.002647,47.00000613,98.82], [8.00263425,47.00001376,102.08], [8.00262992,47.0000032,97.21],
[8.00261611,47.0000107,99.49], [8.00261244,47.00000176,101.22], [8.00263882,46.99999549,99.63],
[8.00263008,47.00001002,100.13], [8.00262403,46.99999963,97.18], [8.00260563,47.00000732,102.9],
[8.00263454,46.99999617,98.02], [8.00262976,47.00001735,101.62], [8.00263172,47.00001296,98.39],
[8.00263037,47.00001628,100.47], [8.00262749,46.9999917,100.29], [8.00265368,46.99998222,101.7],
[8.0026465,47.00001389,101.44], [8.0026459,47.00000067,100.37], [8.00262575,46.99998403,102.22],
[8.00263332,46.9999892,100.03], [8.00262885,46.99999485,99.08], [8.00263167,47.00000444,100.67],
[8.00262744,46.99998302,98.38], [8.00261267,47.00000304,102.17], [8.00264534,47.00001069,101.9],
[8.00261677,47.0000123,101.04], [8.00260772,46.99998261,97.09], [8.00264308,46.99999099,97.66],
[8.00263621,46.9999944,97.42], [8.00261174,47.00000099,98.01], [8.0026177,47.00000761,99.73],
[8.00262028,46.99999906,97.14], [8.00262368,46.99999715,98.13], [8.00260907,47.00001439,100.06],
[8.00261434,47.0000038,101.9], [8.00260444,46.99998265,97.88], [8.00264115,46.99998777,101.23],
[8.00263901,47.00000161,98.32], [8.00265465,47.00001072,100.1], [8.00261508,47.00000534,99.37],
[8.00263363,46.99999357,100.79], [8.00260644,46.99999275,102.81], [8.00264939,46.99999303,102.15],
[8.00261967,47.00001581,101.46], [8.00262523,46.99999109,97.05], [8.00264956,46.99998337,101.92],
[8.00265395,47.00000253,98.03], [8.00264898,47.00001705,101.22], [8.00263011,46.99999561,99.08],
[8.00261417,47.00000627,99.6], [8.00261355,46.99998577,101.0], [8.00261892,46.99999999,98.95],
[8.00264919,47.00001438,97.11], [8.00261391,46.9999938,102.92], [8.00264451,46.99999421,98.28],
[8.00263882,47.00001215,102.59], [8.00262143,47.00001376,101.12], [8.00262883,47.00001747,98.41],
[8.0026415,46.99998506,98.02], [8.00265126,46.99998967,101.55], [8.00263491,47.00001227,99.21],
[8.00262124,46.99999249,102.2], [8.00263511,47.00001635,102.32], [8.00261046,47.00000184,97.63],
[8.0026054,46.99998464,102.2], [8.00264479,47.00001182,99.05], [8.0026357,47.00001014,99.27],
[8.00263336,46.99999006,97.49], [8.00261737,47.00001406,100.39], [8.002652,46.99999848,98.66],
[8.00264474,47.00001179,97.07], [8.0026386,46.99998531,97.69], [8.00264989,46.99998345,98.44],
[8.00265532,46.99999716,97.69], [8.00261215,46.9999907,101.46], [8.00260875,47.00001478,99.27],
[8.00265437,47.00001472,98.76], [8.00261667,46.99999917,97.6], [8.00263764,46.99998344,97.06],
[8.00265502,46.99999264,100.58], [8.002627,46.99999328,97.38], [8.00265138,47.0000169,102.82],
[8.0026092,46.99998975,100.71], [8.00265488,47.00000154,101.13], [8.00263815,46.99999133,100.25],
[8.00261951,46.99999087,97.49], [8.00261811,47.00001739,99.69], [8.00263764,47.00000516,102.64],
[8.00262388,46.99999305,98.96], [8.00262,47.00001249,102.36], [8.00261927,46.99999404,100.27],
[8.0026338,47.00000345,98.47], [8.00260442,46.99999078,97.43], [8.00263233,46.99998456,97.45],
[8.00263676,46.99999247,101.75], [8.00262929,47.00001305,97.93], [8.00262972,47.00001061,97.46],
[8.00265327,46.99998824,101.66], [8.00265514,47.00001157,98.92], [8.00260897,47.00000052,102.52],
[8.00261878,47.00001417,97.85], [8.00265123,46.99998315,98.9], [8.00265084,47.00001093,102.44],
[8.00264756,47.00000886,101.14], [8.00261271,46.99999758,97.95], [8.00264094,47.00000604,98.52],
[8.00260673,47.00001667,101.85], [8.00263223,47.00000149,102.11], [8.00262719,46.99999625,99.03],
[8.00261691,46.99998289,100.88], [8.00262526,47.00000254,97.37], [8.00262201,46.99998699,97.75],
[8.00261697,47.00001184,99.39], [8.00262444,47.00000405,98.4], [8.00260374,47.00000103,100.01],
[8.00263747,46.99999778,101.12], [8.00264181,46.99999059,99.97], [8.00262853,46.99999011,99.47],
[8.00263282,47.00001464,102.51], [8.00261782,47.00000527,97.29], [8.00260711,47.00000042,102.26],
[8.00261173,47.00000957,102.3], [8.00261974,47.00000693,102.09], [8.00262289,47.00000724,101.42],
[8.00263462,47.00001282,102.38], [8.00265384,47.00000256,98.06], [8.00261652,46.99998984,100.42],
[8.0026432,46.99998389,101.09], [8.00264106,46.99999453,100.09], [8.00261201,47.00000827,97.24],
[8.00265495,47.00001108,100.77], [8.00261741,47.00001486,102.76], [8.00261066,47.00000992,102.05],
[8.00263804,47.00000721,99.67], [8.00265196,47.00001695,99.29], [8.00264556,46.99999759,97.99],
[8.00262046,46.99998656,102.45], [8.0026538,46.9999863,100.6], [8.00262481,46.99998626,98.77],
[8.0026164,47.00000898,97.02], [8.00261333,46.9999978,97.13], [8.00263635,47.0000038,102.01],
[8.00261421,46.99999226,100.25], [8.00261771,47.00000308,98.51], [8.00263929,47.00001047,101.85],
[8.00265455,47.00000163,99.94], [8.00264835,47.00000968,100.42], [8.0026235,46.99999223,97.65],
[8.00264582,46.99998626,101.48], [8.00263202,47.00001673,101.57], [8.00265455,46.99998692,100.0],
[8.00263346,46.99999321,100.02], [8.00262211,47.00000102,97.01], [8.00262661,46.99999818,98.83],
[8.00262435,47.00001019,101.1], [8.00262924,47.00000531,99.27], [8.00261407,46.99998215,98.67],
[8.0026348,47.00001373,101.98], [8.00263022,47.00001752,99.77], [8.00264724,46.99999672,101.47],
[8.00265529,46.999993,98.02], [8.00263595,47.00000111,99.16], [8.00260353,46.99999601,99.56],
[8.00262466,47.000013,100.51], [8.00264194,47.00001432,101.49], [8.00262926,47.00000884,100.84],
[8.00263746,47.00000467,99.44], [8.00263644,47.00000481,102.62], [8.0026445,47.00001246,101.6],
[8.00264623,47.00000379,99.1], [8.00261726,47.00000748,102.24], [8.00263197,46.99998748,102.0],
[8.00262883,46.99999882,97.27], [8.00263018,47.00000881,99.54], [8.00262202,47.00000564,97.12],
[8.00263002,47.00001605,101.14], [8.00262448,47.0000068,100.63], [8.00261433,46.99998948,102.32],
[8.0026175,46.9999847,101.98], [8.00263086,46.99999526,100.07], [8.00264209,46.99998807,100.92],
[8.00264087,47.00001133,98.62], [8.00263541,46.99999036,100.37], [8.00261241,47.00001043,102.2],
[8.00262068,46.99999001,102.78], [8.00264279,47.0,100.0], [8.00525928,47.0,100.0]
]}}
