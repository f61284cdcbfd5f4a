# Reviews

## 2027-01-09, at 8edad92
Three bugs, each seen in the built program.

Unless a case says otherwise, it's one past half hour with `--settle 2s --utc-offset 0`. t runs from
0 to 1799.9 s in steps of 0.1, a = sin(2πt/20), b = sin(2πt/12), and values have three decimals. The
temperature is 27, and gas is stamped at t + 4 s. A **breeze** is u = 3 − a/2 + b, v = b/2,
w = 0.25 + a and gas of 410 − a, which gives a flux of -20.80.

### Bug 1: still air is `measured` and `good` if the sensor's zero is 3 cm/s out
- **Input:** u = 0.2 − 0.15a + 0.8b, v = b/10, w = 0.03 + 0.3a, and gas of 410 + a. That's a level
  sensor in light air that wanders, with a friction velocity of 0.15 m/s.
- **Right answer:** not measured, by SPEC.md and rule 1. Without the 0.03, the row is `missing` and
  `still_air`, with a `ustar` of 0.149. The project's own tests hold that a zero 3 cm/s out mustn't
  make still air measured, but they try it only with weaker updrafts.
- **What it did:** `measured,-0.1382,6.39,good,,100.0,0.252,4000,8.5,0,,`, with no note. The flux is
  in TOTAL's measured part and EXPORT's `FC`, and fills in the next day's gap. Random eddies did it
  too, in one of three half hours with that zero: a true 0.158 was `good`, with a `ustar` of 0.249.

### Bug 2: with little mean wind, a forest that takes carbon in is `measured` as giving it off
- **Input:** u = 0.05 − a/2 + b, v = b/2, w = a − 0.15, and gas of 410 − a. That's a level sensor in
  strong gusts that go back and forth, under a slight mean downdraft.
- **Right answer:** a flux near -20, or a row that isn't `measured`. Every updraft carries less gas
  than every downdraft, and with w = a the flux is -20.04. NOTES.md does grade any tilt over 15
  degrees as fair, but no mounted sensor leans by 72, and the sign of the result is wrong.
- **What it did:** `measured,-0.0685,3.17,fair,steep,99.9,0.579,4100,-71.6,0,,`. The +3.17 is in
  TOTAL's measured part and fills in the next day's gap. It's also EXPORT's `FC`, with no note.
- **More of the same:** with u = 0.01 − a/2 + b and w = a − 0.05, it's +5.89. With random eddies, a
  mean wind of 0.1 m/s and a mean w of -0.07, a true -20.47 came out as +9.05, `measured` and `fair`.
  A smaller error gets no note at all: u = 0.2 − a/2 + b, w = a − 0.05 and gas of 410 − a − 2b give
  -26.72 and `good`, where the truth is -20.0.

### Bug 3: a backlog that fills its memory ends the collector, and loses the waiting samples
- **Input:** `STET_MEMORY=256M`, as on a small computer, and the default `--settle`. Send a breeze for
  each half hour in turn, from six days back, in datagrams of 400 lines, at about 75,000 lines a
  second. NOTES.md allows a backlog of 7 days.
- **Right answer:** it keeps running. NOTES.md says that while saves fail, up to 200,000 samples wait,
  and later ones are dropped and logged. Half hours would have begun to close, and make room, 45 s
  later.
- **What it did:** 75 s in, at 3.3 days of samples, it logged `can't save 50000 samples: memory is
  full`, then `task stopped: Memory`, and exited with 101. After a restart, `kept` was 5,730,000, so
  the waiting samples were gone. The same happens after 1.6 days with 128M.
- **A restart may not cure it:** with 64M and wind alone, as when the gas analyzer is down, it exited
  after 28 hours of samples. Restarted, it logged `can't close the half hour … the work ran out of
  memory` over and over for the 70 s that it was watched, and answered TOTAL with `ERR busy`. The two
  larger cases did recover.

### For the owner to decide
README.md or NOTES.md names each of these gaps, apart from the last two. All could hurt a user.

| Gap | Tried | Result |
|-|-|-|
| A flicker in the last digit ends a freeze. | A breeze whose gas is 410.000 or 410.001 for its last 20 minutes | -6.93 and `good`, with a coverage of 100.0. Ten such minutes of w give -14.14. |
| A freeze of under 10 s is kept. | u = 0.8 − 0.15a, v = b/10 and w = 0.3a, with 9.5 s of (-1.1, 0, 1.95) | Still air is `measured` and `good`, with a `ustar` of 0.203. |
| Temperature is never stuck or wild. | A breeze at a steady 0 °C, and at -60 °C | -22.85 and -29.29, both `good` |
| Calibration gas can fill the 30 s past the end. | A breeze, then 500 µmol/mol from :30 exactly | -24.87 and `good` |
| Garbage that's small, or fills half of five minutes, is kept. | A breeze with 8 s of gas that's 19 too high, or 3 minutes near 405 | -18.21 and -18.67, both `good` |
| A half hour with 90% closes without its backlog. | A breeze that lacks its last 150 s, which come after `--settle` | They're refused as `late`, and the coverage stays 91.6. |
| EXPORT has no estimates, though its ticket asks for them. | A `filled` half hour | `FC` and `NEE` are -9999. This is the open question in NOTES.md. |
| Losses are counted at `--rate`, even for a faster instrument. | Wind at 20 a second with every other one lost, and `--rate 10` | `good`, with a coverage of 100.0. The flux was right, but nothing shows the loss. |
| Gas with no delay is never measured, since 0 is an end of the search. | A breeze with gas stamped at t, as from a clock that's 4 s slow | `poor` and `delay_assumed` |

### What else was tried, with nothing wrong
- The export's first case, shuffled and partly repeated, through PERIODS, NET PERIODS and EXPORT.
- Odd numbers, heights, stamps and dates, including the years 0 and 9999.
- Unsigned and wrongly signed datagrams, an empty key, and 8 s of a stranger's flood.
- 3,000 requests on one connection, pipelined requests, and 60 readers of a year at once.
- A second collector on the same folder, a linked folder, and saved files cut short or removed.
- Five days of backlog with ample memory, then `kill -9`. All 240 half hours were measured within
  23 s of the restart, and it had needed 300 MB.
- One instrument's backlog after the other's, and random eddies with a delay beyond the search.

A full disk and a clock that jumps weren't tried.
