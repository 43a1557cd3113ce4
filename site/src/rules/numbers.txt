1: par 4, from F2, door D-B, D3 C4 F3 2
2: par 5, from H3, door F-H, F3 E4 F5 2
3: par 7, from E5, door F-H, F3 E4 H3 2, pack A4, pack F6, pack H6
4: par 5, from A2, door C-E, E3 E4 C3 2, H2 G2 H4 2
5: par 6, from A3, door D-B, G3 H2 G5 2, B3 B2 D3 2, pack F4
6: par 7, from C4, door F-H, A3 A4 C3 2, F3 F2 F5 2, pack D4
7: par 6, from F3, door A-C, C3 C2 C5 1 light F2, G2 H3 G4 1
8: par 7, from B2, door D-F, B3 A3 B5 1, F3 G3 F5 1 light C3, pack H3
9: par 8, from A5, door A-C, F2 G2 D2 2, E3 F4 E5 2, A3 B4 C3 1 light D4, pack H5
10: par 6, from D3, door D-H, F3 G2 F5 2, E3 E2 E5 1, pack H6
11: par 6, from B2, door B-D, F3 E2 D3 1, B3 A4 B5 2, E4 E5 G4 2, pack H2
12: par 8, from E5, door D-F, C5 D4 A5 2, D3 E2 F3 2, C2 D2 C4 2, pack G3
13: par 8, from G2, door G-C, C3 D3 A3 2, G3 F4 G5 2
14: par 8, from D2, door E-A, A3 B2 C3 2, E3 D3 G3 2, pack D6
15: par 10, from E5, door G-C, C3 B2 A3 2, G3 F2 E3 2, B4 A4 B6 1, pack A2
16: par 8, from G5, door E-C, C3 B3 E3 1 light E5, B6 A6 B4 1, A3 A2 A5 2, F6 F5 H6 2, pack D4
17: par 9, from E2, door E-G, H5 G6 H3 2, A2 B3 C2 1 light B5, C6 D5 C4 1, G3 F3 G5 1 light F5, pack E4
18: par 10, from C5, door F-D, F3 E3 H3 1 light D2, B2 A3 B4 2, C6 B5 E6 2, D3 C3 D5 1, pack A4
19: par 9, from D4, door H-F, F3 G3 D3 1 light G5, B5 A6 B3 2, B2 C3 D2 1 light C5, H6 G6 H4 1, pack C6
20: par 7, from B4, door F-H, F3 G4 H3 1 light D2, A5 B6 C5 2, E3 E2 C3 1, pack A6
21: par 7, from C5, door B-D, H2 H3 F2 2, B3 C4 D3 2, A3 B4 A5 2, pack A2
22: par 9, from G6, door D-B, E4 F5 E6 1, B3 A4 B5 1 light E2, E3 F2 G3 1, D5 C4 D3 1, pack G2
23: par 8, from D6, door B-D, C5 D4 E5 2, B3 A4 B5 2, G3 F2 E3 2, pack C6, pack H6
24: par 8, from A2, door E-C, H5 G4 H3 1, C3 B3 E3 1 light F3, G2 H2 E2 1 light G5, D5 C6 F5 1, pack A6
25: par 9, from B3, door E-G, D6 C5 B6 2, G3 F2 E3 1 light E5, A3 A2 A5 2, pack F6
26: par 7, from G2, door B-D, B3 A3 B5 2, C3 D4 E3 1, H2 G3 H4 1, pack F2
27: par 9, from G6, door C-E, E3 D2 G3 1, E4 E5 C4 2, F4 F5 H4 2, C3 D3 A3 1 light E2, pack A4
28: par 9, from B4, door F-H, C2 B2 E2 1, F3 G2 F5 2, B3 A4 D3 1, pack E4, pack G6
29: par 9, from H2, door C-E, A2 A3 C2 2 light C4, E6 D5 C6 2, F4 G5 F6 2, E3 D2 E5 1 light G4, pack F2
30: par 8, from B2, door F-D, F3 F2 F5 1 light C3, A3 A2 A5 2, C6 D6 A6 1, pack G4
31: par 7, from C5, door D-B, B6 A6 D6 2, G3 H3 G5 2, B3 C3 B5 2, pack A5
32: par 9, from C5, door B-D, B3 B2 D3 1 light E3, A3 A2 A5 1, F3 E4 H3 1, G4 F4 G6 1, pack B4
33: par 7, from C4, door F-H, F3 F4 H3 2, A5 B4 C5 1, B3 A2 D3 1, pack G4, pack A4
34: par 9, from D6, door F-H, C6 C5 A6 1, H6 G5 H4 2, F3 E3 H3 1 light F6, A2 A3 C2 1 light B5, pack E2
35: par 7, from E2, door A-C, A3 A2 A5 1 light D4, B6 C5 D6 2, E3 F4 G3 1, pack G2
36: par 9, from B5, door B-D, B3 C2 D3 2, A3 A2 A5 2, G2 F2 G4 2, pack C5
37: par 7, from G2, door C-A, A3 A2 C3 1 light C5, H3 H2 F3 1, E4 D5 G4 1, B6 A5 D6 2, pack E3
38: par 9, from H5, door A-C, F3 E2 D3 2, A3 B2 C3 2, H2 H3 F2 1, pack H4, pack C6
39: par 9, from A2, door C-E, H5 G6 F5 2, D5 D6 D3 2, C3 B3 C5 1 light F3, G2 H3 E2 1 light G4, pack G3
40: par 8, from H3, door E-C, G3 F2 G5 1, C3 D2 C5 1 light F3, A3 A2 A5 1, pack E5
41: par 7, from E5, door A-C, H2 H3 F2 1, F5 G4 H5 2, C3 B3 E3 2, pack E6
42: par 8, from H5, door A-C, G2 H2 E2 1, A3 B2 C3 1 light C5, F6 E5 D6 2, C6 D5 A6 1, pack B5
43: par 7, from H4, door D-H, F3 E2 F5 2, C4 B4 C6 1, B3 A3 D3 2, pack A2, pack E3
44: par 8, from H2, door D-B, E6 F5 E4 2, H3 G2 H5 1 light G6, C4 B4 C2 2, D3 E2 D5 1 light G3, pack D6
45: par 9, from A2, door E-G, H5 G6 H3 1, C3 B4 A3 1, G3 H2 E3 1 light D4, pack A6
46: par 8, from E5, door F-B, F5 E6 F3 2, D3 C4 B3 2, G3 G2 G5 2, pack D2
47: par 7, from E6, door B-D, G2 H3 E2 2, B3 B2 D3 1 light E4, G3 H4 G5 1, A4 B5 A2 1, pack B4
48: par 8, from A5, door F-H, F3 G2 H3 2, A2 B3 A4 1, B2 C3 D2 1, pack C4, pack B5
4242: par 8, from E4, door C-A, C3 B3 C5 1 light F4, F6 G6 D6 2, H5 H4 F5 1, A3 B4 A5 1, pack D4
90018: par 7, from B5, door C-E, G3 G4 E3 1, C3 C4 A3 2, G2 H3 E2 2, pack H5, pack C5
20270101: par 8, from E4, door A-C, C3 D2 C5 2, A3 A2 A5 1, B4 B5 B2 1, pack H6
20270102: par 9, from H5, door E-G, G3 H3 G5 1 light D4, F4 E5 F6 2, A3 B4 A5 1, B6 B5 D6 2, pack E4
20270103: par 7, from G5, door C-E, B4 B5 B2 1, C3 D2 C5 2, H3 G2 H5 2, pack H6, pack B6
20270104: par 9, from B4, door H-D, A2 B2 A4 2 light A5, D6 C6 F6 1, F3 F2 D3 1 light C2, B5 C4 D5 2, pack E5
20270105: par 8, from C4, door D-H, F3 F4 H3 1 light D2, C6 D5 E6 2, D3 E4 B3 1, pack G5
20270106: par 7, from F2, door A-E, D4 E3 D2 2, C3 C2 C5 2, H3 H4 F3 2, pack G2
20270107: par 7, from A5, door C-E, H4 G3 H6 2, H2 H3 F2 2, C6 B5 C4 2, C3 B2 E3 1 light A4, pack B4
20270108: par 8, from B5, door F-H, C6 C5 E6 2, F3 F2 F5 2, D3 E4 D5 1, pack C4, pack E2
20270109: par 9, from E6, door B-D, B6 A6 D6 2, C5 B4 A5 2, H3 H2 H5 2 light E3, B3 B2 D3 1 light D5, pack E5
20270110: par 9, from D6, door F-D, D3 E4 D5 1 light C5, C2 D2 C4 2, B6 C6 B4 2, pack G5
20270111: par 6, from B3, door E-G, B4 B5 D4 2, A2 A3 C2 2, G3 F4 E3 2, pack D2
20270112: par 7, from G4, door E-G, G3 H3 E3 1 light E5, B4 A5 B2 1, C3 D4 C5 2, B6 A6 D6 2, pack H5
20270113: par 7, from B2, door H-F, F3 F2 F5 2, D3 D2 B3 2, E4 D4 E6 2, pack C6, pack B6
20270114: par 9, from G4, door D-H, F3 E4 F5 1 light C4, C6 B6 E6 2, B3 B2 B5 2 light E2, A4 A5 A2 2, pack F6
20270115: par 8, from H3, door D-B, B3 C4 D3 1 light E4, G2 F2 G4 2, F3 E2 F5 2, pack D5
20270116: par 8, from H4, door E-C, A2 B3 C2 1, E3 E4 G3 2, D3 E2 D5 1, pack D6
20270117: par 7, from G6, door C-E, C4 B5 C6 1, A3 B3 A5 1, C3 D2 E3 1 light D5, H2 G2 H4 1, pack E4
20270118: par 8, from C3, door H-D, B4 C4 B2 1, A3 A2 A5 2, F3 E3 H3 2, pack F4, pack E6
20270119: par 8, from D6, door B-D, A4 A5 C4 2, G6 G5 E6 1, H3 G4 F3 2 light H5, B3 A2 D3 1 light C6, pack B6
20270120: par 8, from G4, door C-E, E3 D4 G3 1, C3 C2 A3 1 light F4, H6 G5 F6 1, pack A2
20270121: par 7, from E4, door A-C, A3 B2 A5 2, B3 C2 D3 1, G5 H6 E5 2, pack H2
20270122: par 9, from G5, door A-E, H2 G3 F2 2, C5 C4 A5 1, C3 B4 E3 1 light F4, F6 G6 D6 2, pack A4
20270123: par 8, from G4, door B-D, B3 B2 D3 2, C4 B5 A4 2, H2 H3 F2 2, pack F5, pack F4
20270124: par 8, from A2, door D-B, G6 H6 E6 2, G2 F3 G4 1 light F5, B3 C2 B5 1 light E4, H3 H2 H5 1, pack E5
20270125: par 9, from A2, door D-F, F3 F4 H3 1, C4 D5 E4 1, D3 E2 B3 1 light B5, pack E3
20270126: par 7, from E4, door E-C, C3 D4 C5 2, B3 C2 B5 2, A3 A2 A5 1, pack B2
20270127: par 7, from C6, door D-B, C4 D5 E4 1, B6 A6 B4 2, H2 H3 F2 1, B3 A2 D3 1 light C5, pack G4
20270128: par 8, from F6, door F-H, F3 G3 F5 2, H5 G5 H3 2, A3 B4 A5 1, pack B6, pack E2
20270129: par 7, from B4, door F-H, C6 D5 E6 1, A2 B3 C2 2 light B5, F3 G4 D3 1 light C4, G5 F4 E5 1, pack H4
20270130: par 8, from H2, door C-G, A5 B6 C5 2, E3 F4 E5 1 light C3, A2 B2 A4 1, pack E2
20270131: par 8, from D4, door E-G, D3 C4 B3 2, G3 H3 G5 2, F3 E2 F5 1, pack D2
99999999: par 8, from H2, door G-C, A3 A2 A5 2 light D2, E3 F2 C3 1 light H3, D4 C5 F4 2, G4 F3 G6 1, pack H4
19 easy: par 6, from B5, door A-C, A3 B4 C3 2, F3 E2 F5 2, pack A4, pack A5
20 easy: par 5, from D2, door D-H, F3 F2 F5 2, pack H3, pack B4
21 easy: par 5, from G2, door C-E, C3 C2 E3 2, B3 B2 B5 2, pack G6
22 easy: par 5, from F4, door D-B, D3 E2 D5 1 light G2, H2 G3 H4 1, pack B6
23 easy: par 5, from C2, door A-E, C3 B4 C5 2, G2 F2 G4 1, pack A4, pack B6
24 easy: par 6, from G3, door D-H, F3 G2 D3 2, pack F4, pack D5
25 easy: par 6, from F6, door D-B, H2 G3 F2 2, B3 C3 B5 2, pack F5
26 easy: par 6, from G2, door C-A, E3 D4 C3 1, A3 B2 A5 1 light D2, pack D5
27 easy: par 5, from E2, door B-D, G3 F2 G5 2, B3 C4 D3 2, pack G6, pack B6
28 easy: par 5, from E3, door D-H, F3 G4 H3 2, pack B4, pack C5
4242 easy: par 6, from F5, door D-B, D3 E3 D5 1 light G2, H3 G4 F3 1, pack G5
20270301 easy: par 6, from H5, door F-D, F3 E3 H3 2, B2 A2 B4 2, pack D3
99999999 easy: par 5, from E3, door F-H, B3 C2 D3 1, F3 F2 F5 2, pack D2, pack A6
19 hard: par 13, from G4, door E-A, H3 G2 H5 2, A3 B4 A5 2 light D3, E3 D2 G3 1 light F5, pack G5, pack D6
20 hard: par 15, from H4, door F-B, B3 C4 D3 2, F3 E2 H3 2, A3 A2 A5 2
21 hard: par 12, from F5, door F-B, B3 B2 D3 1 light D5, A4 A3 A6 2, F3 G4 H3 2 light C4, pack B4
22 hard: par 11, from C6, door G-C, C3 C4 A3 2, G3 F2 G5 1 light D4, B6 A6 B4 1
23 hard: par 12, from B5, door E-A, E4 D5 E6 1, A3 B2 A5 2 light D4, E3 F2 C3 1 light B4, F5 F4 H5 1
24 hard: par 11, from H5, door G-C, A2 B3 A4 1, C3 D2 C5 1 light E3, G3 H3 G5 2 light D3, pack H4, pack D6
25 hard: par 13, from G6, door G-C, H3 H2 H5 1, C3 C2 A3 2, G3 G2 G5 2
26 hard: par 13, from E2, door H-D, D3 C4 B3 1 light E5, H3 G2 H5 1 light E4, D5 C6 B5 1, pack F6
27 hard: par 15, from H4, door E-A, A3 A2 A5 1 light D2, E3 F3 C3 2, G2 H2 E2 2
28 hard: par 13, from E6, door H-D, D3 E3 D5 1 light B3, A2 B2 A4 2 light D2, A6 B5 C6 1, H3 H4 F3 2
4242 hard: par 12, from D5, door F-B, B3 B2 D3 1 light E2, F3 E4 F5 2, G3 H2 G5 1
20270301 hard: par 12, from D4, door B-F, G4 G3 G6 2, F3 E4 D3 1 light F5, B3 C3 B5 2 light E2, pack H3
99999999 hard: par 12, from H2, door C-G, G3 H3 G5 1 light E5, C3 D2 C5 2 light F2, H6 H5 F6 1, pack F5, pack H4
