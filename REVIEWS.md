# Reviews

## 2027-01-09, at 8edad92
Three bugs, each seen in the built program.

Unless a case says otherwise, it's one past half hour with `--settle 2s --utc-offset 0`. t runs from
0 to 1799.9 s in steps of 0.1, a = sin(2πt/20), b = sin(2πt/12), and values have three decimals. The
temperature is 27, and gas is stamped at t + 4 s. A **breeze** is u = 3 − a/2 + b, v = b/2,
w = 0.25 + a and gas of 410 − a, which gives a flux of -20.80.

### Bug 1: still air is `measured` and `good` if the sensor's zero is 3 cm/s out
- **Input:** u = 0.2 − 0.15a + 0.8b, v = b/10, w = 0.03 + 0.3a, and gas of 410 + a. That's a level
  sensor in light air that wanders, with a friction velocity of 0.15 m/s.
- **Right answer:** not measured, by SPEC.md and rule 1. Without the 0.03, the row is `missing` and
  `still_air`, with a `ustar` of 0.149. The project's own tests hold that a zero 3 cm/s out mustn't
  make still air measured, but they try it only with weaker updrafts.
- **What it did:** `measured,-0.1382,6.39,good,,100.0,0.252,4000,8.5,0,,`, with no note. The flux is
  in TOTAL's measured part and EXPORT's `FC`, and fills in the next day's gap. Random eddies did it
  too, in one of three half hours with that zero: a true 0.158 was `good`, with a `ustar` of 0.249.

### Bug 2: with little mean wind, a forest that takes carbon in is `measured` as giving it off
- **Input:** u = 0.05 − a/2 + b, v = b/2, w = a − 0.15, and gas of 410 − a. That's a level sensor in
  strong gusts that go back and forth, under a slight mean downdraft.
- **Right answer:** a flux near -20, or a row that isn't `measured`. Every updraft carries less gas
  than every downdraft, and with w = a the flux is -20.04. NOTES.md does grade any tilt over 15
  degrees as fair, but no mounted sensor leans by 72, and the sign of the result is wrong.
- **What it did:** `measured,-0.0685,3.17,fair,steep,99.9,0.579,4100,-71.6,0,,`. The +3.17 is in
  TOTAL's measured part and fills in the next day's gap. It's also EXPORT's `FC`, with no note.
- **More of the same:** with u = 0.01 − a/2 + b and w = a − 0.05, it's +5.89. With random eddies, a
  mean wind of 0.1 m/s and a mean w of -0.07, a true -20.47 came out as +9.05, `measured` and `fair`.
  A smaller error gets no note at all: u = 0.2 − a/2 + b, w = a − 0.05 and gas of 410 − a − 2b give
  -26.72 and `good`, where the truth is -20.0.

### Bug 3: a backlog that fills its memory ends the collector, and loses the waiting samples
- **Input:** `STET_MEMORY=256M`, as on a small computer, and the default `--settle`. Send a breeze for
  each half hour in turn, from six days back, in datagrams of 400 lines, at about 75,000 lines a
  second. NOTES.md allows a backlog of 7 days.
- **Right answer:** it keeps running. NOTES.md says that while saves fail, up to 200,000 samples wait,
  and later ones are dropped and logged. Half hours would have begun to close, and make room, 45 s
  later.
- **What it did:** 75 s in, at 3.3 days of samples, it logged `can't save 50000 samples: memory is
  full`, then `task stopped: Memory`, and exited with 101. After a restart, `kept` was 5,730,000, so
  the waiting samples were gone. The same happens after 1.6 days with 128M.
- **A restart may not cure it:** with 64M and wind alone, as when the gas analyzer is down, it exited
  after 28 hours of samples. Restarted, it logged `can't close the half hour … the work ran out of
  memory` over and over for the 70 s that it was watched, and answered TOTAL with `ERR busy`. The two
  larger cases did recover.

### For the owner to decide
README.md or NOTES.md names each of these gaps, apart from the last two. All could hurt a user.

| Gap | Tried | Result |
|-|-|-|
| A flicker in the last digit ends a freeze. | A breeze whose gas is 410.000 or 410.001 for its last 20 minutes | -6.93 and `good`, with a coverage of 100.0. Ten such minutes of w give -14.14. |
| A freeze of under 10 s is kept. | u = 0.8 − 0.15a, v = b/10 and w = 0.3a, with 9.5 s of (-1.1, 0, 1.95) | Still air is `measured` and `good`, with a `ustar` of 0.203. |
| Temperature is never stuck or wild. | A breeze at a steady 0 °C, and at -60 °C | -22.85 and -29.29, both `good` |
| Calibration gas can fill the 30 s past the end. | A breeze, then 500 µmol/mol from :30 exactly | -24.87 and `good` |
| Garbage that's small, or fills half of five minutes, is kept. | A breeze with 8 s of gas that's 19 too high, or 3 minutes near 405 | -18.21 and -18.67, both `good` |
| A half hour with 90% closes without its backlog. | A breeze that lacks its last 150 s, which come after `--settle` | They're refused as `late`, and the coverage stays 91.6. |
| EXPORT has no estimates, though its ticket asks for them. | A `filled` half hour | `FC` and `NEE` are -9999. This is the open question in NOTES.md. |
| Losses are counted at `--rate`, even for a faster instrument. | Wind at 20 a second with every other one lost, and `--rate 10` | `good`, with a coverage of 100.0. The flux was right, but nothing shows the loss. |
| Gas with no delay is never measured, since 0 is an end of the search. | A breeze with gas stamped at t, as from a clock that's 4 s slow | `poor` and `delay_assumed` |

### What else was tried, with nothing wrong
- The export's first case, shuffled and partly repeated, through PERIODS, NET PERIODS and EXPORT.
- Odd numbers, heights, stamps and dates, including the years 0 and 9999.
- Unsigned and wrongly signed datagrams, an empty key, and 8 s of a stranger's flood.
- 3,000 requests on one connection, pipelined requests, and 60 readers of a year at once.
- A second collector on the same folder, a linked folder, and saved files cut short or removed.
- Five days of backlog with ample memory, then `kill -9`. All 240 half hours were measured within
  23 s of the restart, and it had needed 300 MB.
- One instrument's backlog after the other's, and random eddies with a delay beyond the search.

A full disk and a clock that jumps weren't tried.

## 2027-01-09, a second review, at c0ca566
Three more bugs, each seen in the built program. The code hasn't changed since the review above, so
its three are still open. The settings, t, a, b and the breeze are as they are there.

### Bug 4: a sensor that leans across the wind isn't corrected, and its still air is `good`
- **Input:** the air has u = 2 − 0.15a, v = b, w = 0.3a and gas of 410 + a, so its friction velocity
  is 0.15 m/s in a steady wind. The sensor leans sideways by 5°, so it sends u, v cos 5° − w sin 5°
  and v sin 5° + w cos 5°. A sensor that leans at all leans this way for some wind directions.
- **Right answer:** `still_air`, by SPEC.md and rule 1. That's the answer for a level sensor, and for
  one that leans 5°, 10° or 20° along the wind. SPEC.md and README.md both say that tilt is
  corrected, and neither they nor NOTES.md limit that to one direction. Unlike bugs 1 and 2, this
  needs neither a light mean wind nor a wrong zero.
- **What it did:** `measured,-0.1295,5.99,good,,100.0,0.213,4000,0.0,0,,`, so it even reports a tilt
  of 0.0. The flux is in TOTAL's measured part and EXPORT's `FC`, and fills in the next day's gap.
- **It bends ordinary fluxes too:** u = 3 − a/2, v = 1.5b, w = 0.6a and gas of 410 − a − 2b give
  -12.02 when level or leaning along the wind. Leaning sideways, they give -17.21 at 5° and -31.85
  at 20°. Both are `good`, though NOTES.md makes a tilt of over 15 degrees `steep` and fair.
- **With random eddies,** a sideways lean of 10° moved fluxes by 14 to 20%, where gas also varied
  with v. It made one of three still half hours `good`, lifting `ustar` from 0.171 to 0.207.

### Bug 5: if one instrument's clock is out, chance is reported as a `good` flux, of either sign
- **Input:** two days of random eddies that last about 10 s, from a gas analyzer whose clock is a
  minute fast. In Python, take `r = random.Random(1)`, `m = exp(-0.01)` and e = x = y = z = 0. Before
  each step of 0.1 s, replace each of those four in turn with `m*it + sqrt(1 - m*m)*r.gauss(0, 1)`.
  Send u = 3 − 0.42e + 0.8x, v = 0.7y and w = 0.6e, with gas of 410 − 0.83e + 1.9z stamped at
  t + 64 s. The true flux is about -20.
- **Right answer:** no half hour is `measured`, since no gas in the search has anything to do with
  its wind. With gas at t + 4 s, all 96 are measured and negative. The program does keep NOTES.md's
  limit of 0.15 on the correlation, but the project's tests hold that a chance peak isn't taken for
  the delay, and no owner would accept a `good` flux with the wrong sign.
- **What it did:** 7 of the 96 were `measured`, and 5 of those had the forest giving carbon off. The
  first day's 11:00 was `measured,-0.2307,10.67,good,,100.0,0.546,9000,0.3,0,,`. All 7 are in TOTAL
  and EXPORT's `FC`, and they filled in 5 more half hours.
- **More of the same:** seed 2 had 9 of 96. A clock that's 18 s out, as GPS time is from UTC, had 1
  of 48, at -10.17 and `good`. Eddies that last only 5 s had none in 48.

### Bug 6: while the disk stalls, live samples are lost, and nothing says so
- **Input:** use the default `--settle`. Send a breeze's first 24 minutes and let them be saved. Then
  hold up one disk sync for 6 minutes, as a failing card or a network volume can, with
  `timeout 365 strace -f -e inject=fsync,fdatasync:delay_enter=360s:when=1 -p PID`. Meanwhile send
  the last 6 minutes in real time, with one sample in each datagram.
- **Right answer:** -20.80 and `good`, with 36,000 kept. NOTES.md says that up to 200,000 samples wait
  while saves fail, and that any which are dropped are logged. Only 7,200 had to wait here. That's
  what it answers when the disk refuses writes for the same 6 minutes.
- **What it did:** `missing,,,,too_few_samples,87.0`, with 31,337 kept. The other 4,663 are in no
  count of STATUS. The log warns of a slow sync, but doesn't say that any sample was lost. A STATUS
  that was sent during the stall took 305 s to be answered.
- **How long a stall it takes:** about 2 minutes at 10 samples a second, on this machine, and 30 s
  lost nothing. At `--rate 50`, a stall of 2 minutes lost 9,881 of its 12,000 samples.

### For the owner to decide
These aren't in the table above. README.md or NOTES.md names the first seven.

| Gap | Tried | Result |
|-|-|-|
| Only the median guards against a faulty inlet. | Two breezes under steady levels, with the 10 m inlet on 500 µmol/mol for 320 s of the mark between them | Net fluxes of +2.73 and -44.33, where both are -20.80. They're `measured`, `good` and in EXPORT. |
| A mark may have one reading for each height. | A breeze, with the 30 m reading 200 too high at its end | A net flux of +46.43, `measured` and `good` |
| A curved drift is only partly removed. | A breeze with k = cos(2πt/1800), and 5k added to the gas and 0.05k to w | -15.80 and `good` |
| Samples over a minute ahead are refused. | Stamps 90 s ahead, as when the collector's own clock is slow | Every one is lost. STATUS has `in_future`, but nothing is logged. |
| A line that isn't a sample loses its datagram. | A logger that ends each datagram with a line about its own health | Every sample is lost. STATUS has `unreadable`. |
| Estimates apply before the tower's first day. | One breeze, and the same time 30 days earlier | `filled` with -20.80, for a day that had no tower |
| A half hour with too few samples closes after a day. | The collector's clock jumps 25 hours ahead for 10 s, and comes back (simulated) | A half hour that had 50% closes for good, and the rest is refused as `late`. |
| One delay serves a whole half hour. | A breeze whose gas clock steps 5 s ahead at :15 | -14.76 and `good`. A step of 3 s gives -18.57. |
| A logger that replays its buffer isn't stuck. | A breeze whose last 20 minutes repeat one second's values | -7.25 and `good`, with a coverage of 100.0 |
| A stop while saves fail loses the waiting samples. | SIGTERM with 36,000 waiting | It logs `can't save 36000 samples`, but exits with 0. |

### What else was tried, with nothing wrong
- A disk that refuses writes, by a limit on file size, with up to 196,000 samples waiting. All were
  saved once it worked again. In 14 tries, no half hour closed ahead of its waiting samples.
- The data folder replaced while in use. The collector refused to save, and logged that.
- The collector's clock jumping an hour either way, or a year back, and returning (simulated).
- Empty and full-sized datagrams, a leap second, zone offsets, tabs, CRLF and a byte order mark.
- Requests that are cut short, too long or followed by a half close.
- Rates of 1, 2, 3, 7 and 30, wind at 100 a second, stamps that jitter by 45 ms, and a profile with
  120 readings a second.
