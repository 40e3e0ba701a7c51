What happened next in Saltmere?
Name: Ana
Reader 1 in this browser

One miss isn’t a habit. Reveal one more chart to see what your sketches have in common.

1. The road that would end traffic
- Right only on average. Your line averaged 26.2 min, and the real one 27 min. You were furthest out in 2023: 8 min under. Your line crossed the real one in 2018, from over to under.
- Played down the fall. From 2012 to 2015 it fell by 4.5 min, and your line ended where it began: too flat. From 2015 to 2024 it rose by 13 min, and your line rose by 8.5 min: too flat.
- Placed the low point late. The real low point came in 2015, and yours between 2012 and 2023. Timed by its last year, 2023, yours is 8 years later.

2. The robots move in
Not revealed yet.

3. No room in the classroom
Not revealed yet.

4. A city that locks its doors
Not revealed yet.

5. The last day of the dye works
Not revealed yet.

6. The herring years
Not revealed yet.

This code is for your teacher. Hand it in whole.
[trend-code]
gt8wq+1DQW5hoQJsLQGJWB9UaGUgcm9hZCB0aGF0IHdvdWxkIGVuZCB0cmFm
Zmljg3Odn7Mg6IMhB8Q+28TpDNhZ/FMIUvBVzFucY2xrSHEYefR+3ILQhOkN
OEogTghS5FfAXahheGlUbzB1GHkAfVRvnGPpGBnQB9EH0gfTB9QH1QfWB9cH
2AfZB9oH2wfcB90H3gffB+AH4QfiB+MH5AflB+YH5wfoB2wZnGMZnGMZnGMZ
nGMZnGMZnGMZnGMZnGMZnGMZnGMZnGMZ0IQBgTVT7A==
[end-of-code]
What happened next in Saltmere?
Name: Ben
Reader 1 in this browser

One miss isn’t a habit. Reveal one more chart to see what your sketches have in common.

1. The road that would end traffic
- About the right height. Your line averaged 27 min, and the real one 27 min.
- About the right slope. From 2012 to 2015 it fell by 4.5 min, and your line fell by 4.5 min: a good match. From 2015 to 2024 it rose by 13 min, and your line rose by 13 min: a good match.
- Caught the low point. The real low point came in 2015, and yours in 2015, right on time.

2. The robots move in
Not revealed yet.

3. No room in the classroom
Not revealed yet.

4. A city that locks its doors
Not revealed yet.

5. The last day of the dye works
Not revealed yet.

6. The herring years
Not revealed yet.

This code is for your teacher. Hand it in whole.
[trend-code]
gt8wq+1DQmVuoQJsLQGJWB9UaGUgcm9hZCB0aGF0IHdvdWxkIGVuZCB0cmFm
Zmljg3Odn7Mg6IMhB8Q+28TpDNhZ/FMIUvBVzFucY2xrSHEYefR+3ILQhOkN
OEogTghS5FfAXahheGlUbzB1GHkAfVRvnGPpGBnQB9EH0gfTB9QH1QfWB9cH
2AfZB9oH2wfcB90H3gffB+AH4QfiB+MH5AflB+YH5wfoB2wZ2FkZ/FMZCFIZ
8FUZzFsZnGMZbGsZSHEZGHkZ9H4Z3IIZ0IQB4XZKLg==
[end-of-code]
What happened next in Saltmere?
Name: Ana
Reader 1 in this browser

One miss isn’t a habit. Reveal one more chart to see what your sketches have in common.

1. The road that would end traffic
- About the right height. Your line averaged 27 min, and the real one 27 min.
- About the right slope. From 2012 to 2015 it fell by 4.5 min, and your line fell by 4.5 min: a good match. From 2015 to 2024 it rose by 13 min, and your line rose by 13 min: a good match.
- Caught the low point. The real low point came in 2015, and yours in 2015, right on time.

2. The robots move in
Not revealed yet.

3. No room in the classroom
Not revealed yet.

4. A city that locks its doors
Not revealed yet.

5. The last day of the dye works
Not revealed yet.

6. The herring years
Not revealed yet.

This code is for your teacher. Hand it in whole.
[trend-code]
gt8wq+1DQW5hoQJsLQGJWB9UaGUgcm9hZCB0aGF0IHdvdWxkIGVuZCB0cmFm
Zmljg3Odn7Mg6IMhB8Q+28TpDNhZ/FMIUvBVzFucY2xrSHEYefR+3ILQhOkN
OEogTghS5FfAXahheGlUbzB1GHkAfVRvnGPpGBnQB9EH0gfTB9QH1QfWB9cH
2AfZB9oH2wfcB90H3gffB+AH4QfiB+MH5AflB+YH5wfoB2wZ2FkZ/FMZCFIZ
8FUZzFsZnGMZbGsZSHEZGHkZ9H4Z3IIZ0IQBTRDLlQ==
[end-of-code]
