# The Forest's Breath
This collector works out how much carbon a rainforest takes in each half hour. A tower above the
trees has a wind sensor and a carbon dioxide analyzer, and each sends it many samples a second over
UDP. If rising air holds less of the gas than sinking air does, the forest is taking carbon in, and
the collector calculates how much. The method is called eddy covariance. Researchers ask over TCP
for half hours, their grades and daily totals, and get tables in CSV.

A half hour with still air or too few samples is never reported as measured. It's filled in from
nearby days where that's possible, and every total says how much of it was filled in.

Start with [Trying it](#trying-it) and [Reading results](#reading-results). The later sections cover
[running it at a tower](#running-it-at-a-tower), [the method and its limits](#the-method-and-its-limits),
and [what's proved and what's only tested](#whats-proved-and-whats-only-tested).

## Trying it
Run these commands in bash on Linux, from this folder. They build the collector and a made-up tower,
which sends it the last two days' samples in a minute or so.

    stet build && stet build demo/tower.stet -o tmp/tower
    tmp/main --samples 127.0.0.1:7001 --listen 127.0.0.1:7000 --data data --settle 2s \
      --profile-heights 2,10,30,40 &
    sleep 1; tmp/tower --to 127.0.0.1:7001

Any TCP client can then ask for results. These commands wait until all of yesterday has been
calculated, ask for two of its half hours and for its totals, and stop the collector.

    ask() (
      exec 3<> /dev/tcp/127.0.0.1/7000
      echo "$*" >&3; read -r word count <&3; echo "$word $count"
      [ "$word" = OK ] && head -n $((count + 1)) <&3
    )
    yesterday=$(date -u -d '28 hours ago' +%F)  # The tower is 4 hours behind UTC.
    until ask NET TOTAL $yesterday | grep -q ',0$'; do sleep 1; done
    ask PERIODS $yesterday | sed -n '1,3p;27p'
    ask TOTAL $yesterday
    ask NET TOTAL $yesterday
    kill $!

The made-up weather depends on the date, so your numbers may differ a little from these:

    OK 48
    date,start,status,uptake,flux,grade,notes,coverage,ustar,delay_ms,tilt,faulty_samples,days_used,poor_flux
    2027-01-08,00:00,filled,-0.1593,7.37,,still_air,99.4,0.097,,,,1,
    2027-01-08,12:00,measured,0.3042,-14.07,good,,99.9,0.544,4000,4.0,11,,
    OK 1
    first,last,label,uptake,measured_uptake,filled_uptake,measured,poor,filled,missing,pending
    2027-01-08,2027-01-08,includes_filled,0.2241,1.1865,-0.9624,39,0,9,0,0
    OK 1
    first,last,label,uptake,measured_uptake,filled_uptake,measured,poor,filled,missing,pending
    2027-01-08,2027-01-08,includes_filled,1.2613,2.2237,-0.9624,39,0,9,0,0

The air was still at midnight, so that half hour was filled in from the day before. The one from noon
was measured. Over the whole day, the forest took in 1.2613 g of carbon for each m². That's the net
total, which also counts gas that builds up under the trees. The plain total is only 0.2241 g
after that still night, and [Net flux](#net-flux) says why.

## Reading results
A half hour is **open** while its samples are being collected. Once 30 s have passed since its end,
and then `--settle` with no new sample, it's **closed**: its result is calculated and saved, and its
samples are removed. That result never changes, even under new settings. A half hour with too few
samples is reported as such, but stays open until a day passes with no new one.

A request is one line. Its dates are local, are written like `2027-01-08`, and may cover up to 366
days.

| Request | What the reply has |
|-|-|
| `PERIODS first [last]` | It has a row for each half hour. |
| `DAYS first [last]` | It has a total for each day. |
| `TOTAL first [last]` | It has one total for all of those days. |
| `NET PERIODS`, `NET DAYS` or `NET TOTAL`, with the same dates | It has the same for the net flux. |
| `EXPORT first [last]` | It has a row for each half hour, for other flux software. |
| `STATUS` | It counts the samples that were kept, and says why the others weren't. |

The reply is `OK n`, a header and n rows. Otherwise it's `ERR dates` if the dates are wrong, `ERR long`
if they cover too many days, `ERR busy` if the collector has no room for the client, or `ERR unknown`
if the line isn't a request. That last one closes the connection, and so do 5 minutes of silence.

### Half hours
Each row of PERIODS begins with its half hour's `date` and `start`, and then has these columns.

| Column | What it holds |
|-|-|
| `status` | It says where the uptake and the flux came from, as the next table explains. |
| `uptake` | **This is in grams of carbon per m², and is positive when the forest takes carbon in.** |
| `flux` | This is the same exchange in µmol/m²/s. It has the field's usual sign, so it's negative then. |
| `grade` | It's `good`, `fair` or `poor`, by the worst of the notes. It's `good` if there are none. |
| `notes` | These say what there is to doubt, or why nothing was measured. |
| `coverage` | This is the percentage of the expected samples that could be used. |
| `ustar` | This is the friction velocity in m/s, which says how strongly gusts stir the air. |
| `delay_ms` | This is how long the gas took along the tube that leads to the analyzer. |
| `tilt` | This is how far the wind sensor leaned into the wind, in degrees. |
| `faulty_samples` | It counts those that were removed (see [Faulty samples](#faulty-samples)). |
| `days_used` | It says how many days an estimate was made from. |
| `poor_flux` | This is the flux that was calculated for a poor half hour. It's empty in any other row. |

| `status` | What it means |
|-|-|
| `measured` | The half hour was calculated from its own samples, and is `good` or `fair`. |
| `filled` | It's poor or wasn't measured, so its `uptake` and `flux` are an estimate. |
| `missing` | It's poor or wasn't measured, and there's nothing to estimate it from. |
| `pending` | It isn't over, or its samples are still being collected. |

An estimate is the mean of the measured half hours at the same time of day within 7 days, or if there
are none, within 14 and then 30. It's made afresh for each request, so it and its totals can change
for about 30 days. A poor half hour is never `measured`, even if it's near zero at dusk. Its
`uptake`, `flux` and `days_used` are its estimate's, or empty, and its other cells are its own.

| Note | Grade | When it's given |
|-|-|-|
| `drifting` | fair | The flux of the five-minute parts disagrees with the whole's by over 30%. |
| `spiky` | fair | Over 1% of the samples were faulty. |
| `steep` | fair | The tilt was over 15 degrees. |
| `unsteady` | poor | The five-minute parts disagree with the whole by over 100%. |
| `delay_assumed` | poor | No delay was found. That's usual at dawn and dusk, when the flux is near 0. |
| `extreme` | poor | The flux was beyond ±100 µmol/m²/s. |
| `light_wind` | poor | The mean horizontal wind was under 1 m/s, once faulty samples were removed. |
| `still_air` | none | `ustar` was under `--still-below`, which is 0.2 m/s by default, by day or night. |
| `too_few_samples` | none | The coverage was under 90%. |
| `no_samples` | none | No sample has been kept for this half hour. |

### Totals
A total's `label` is `measured` if all of its half hours were, `incomplete` if any is missing or
pending, and otherwise `includes_filled`. An incomplete total has no `uptake`. Every total gives its
measured and filled parts separately, and counts its half hours by status. Its `poor` column says how
many of the filled and missing ones were poor.

### Net flux
A tower may also have a **profile**, which is a set of inlets that read the gas at several heights.
**Prefer the net totals wherever it has one.** On a still night gas builds up under the canopy, and
the morning's wind flushes it past the tower. That night is filled in from windy ones, so a plain
total counts its gas twice, and can show a forest that takes carbon in as losing it. The net flux is
the flux plus the storage, which is how fast gas is building up, so it counts that gas once.

Each :00 and :30 is a **mark**. A height's level there is the median of its readings, from 5 minutes
before up to, but not including, 5 minutes after. Other readings aren't kept. A mark is closed, as a
half hour is, once those 5 minutes have passed and then `--settle` with no new reading.

Each height stands for a layer of air, and layers meet halfway between heights. The lowest begins at
the ground, and the highest ends at its own height. A half hour's **storage**, in µmol/m²/s, is the
gas that those layers gained between its two marks, over 1,800 s. There's none unless both marks
closed with every height, under the same heights and `--pressure`.

NET PERIODS has `date,start,status,uptake,net_flux,flux,storage,grade,notes,days_used`.

| `status` | What it means |
|-|-|
| `measured` | It's measured in PERIODS, and has a storage within ±100. `net_flux` is `flux` plus `storage`. |
| `filled` | `net_flux` is an estimate, made only from measured net fluxes. |
| `missing` | It isn't measured, and there's nothing to estimate it from. |
| `pending` | It's pending in PERIODS, or a mark is waiting out its 5 minutes and `--settle`. |

`uptake` comes from `net_flux`. `flux` is there only if PERIODS has it as measured, and `storage`
whenever there's one, even in still air. `grade` and `notes` are as in PERIODS, with `no_storage` or
`extreme_storage` added last. The net totals add up these rows, with the usual columns and labels.

The storage has two limits:
- **The air is always taken to be at 25 °C.** So it reads about 3% low at 15 °C, and 3% high at 35.
- **Only the median guards against a faulty inlet.** No reading is removed as stuck, wild or a spike.
  An inlet that's wrong for half of its readings at a mark bends the half hours on both sides, and
  they're still `measured` unless the storage is beyond ±100. A mark may have just one reading for
  each height.

### Export
EXPORT joins PERIODS and NET PERIODS in one table, for a flux network or your own analysis tools.

    OK 48
    TIMESTAMP_START,TIMESTAMP_END,FC,SC,NEE,USTAR
    202701060000,202701060030,5.12,0.85,5.97,0.311
    202701060030,202701060100,-9999,4.20,-9999,0.070

| Column | Unit | Has |
|-|-|-|
| `TIMESTAMP_START` | local time, as `YYYYMMDDHHMM` | the half hour's start |
| `TIMESTAMP_END` | the same | its end, which for a day's last is `0000` of the next day |
| `FC` | µmol/m²/s | `flux` from PERIODS, if it's `measured` there |
| `SC` | µmol/m²/s | `storage` from NET PERIODS, unless it's beyond ±100 |
| `NEE` | µmol/m²/s | `net_flux` from NET PERIODS, if it's `measured` there |
| `USTAR` | m/s | `ustar` from PERIODS, even in still air or a poor half hour |

Numbers keep their signs and decimals, and a cell with nothing to give is `-9999`. A half hour whose
net row is pending can already have `FC` and `USTAR`, and a tower with no profile has only those.

**Estimates aren't exported,** since no column could label them. A `filled` flux is `-9999` here, so
adding up `FC` or `NEE` doesn't give a total. Use DAYS and TOTAL, or their NET forms, for that.

### Status
STATUS has a `name` and a `count` in each of these rows. What's said of samples goes for profile
readings too.

| Row | What it counts |
|-|-|
| `kept` | These samples were saved. |
| `repeated` | Their instrument already had a sample in that millisecond, and the first is the one kept. |
| `implausible` | A value wasn't a number, or was outside ±100 m/s, -60 to 70 °C or 100 to 5,000 µmol/mol. A reading's height also has to be in `--profile-heights`. |
| `crowded` | Their instrument already had 100 samples in that second. |
| `late` | Their half hour or their mark was already closed. |
| `too_old` | They were stamped over 7 days ago. |
| `in_future` | They were stamped over a minute ahead. |
| `unreadable` | These are whole datagrams, which were lost because a line wasn't a sample. |
| `unsigned` | These are whole datagrams, which weren't signed with the tower's key. |
| `between_marks` | These are profile readings that were outside every mark's ten minutes. |
| `dropped` | There was no room for them (see [Backlogs and memory](#backlogs-and-memory)). |
| `open_periods` | These half hours are open. Marks aren't counted. |
| `closed_periods` | These half hours are closed. Marks aren't counted here either. |

## Running it at a tower
`tmp/main --help` lists the site's settings, such as its sample rate, tube delay and time zone. Leave
`--settle` at its default of 2 minutes. Anyone who can reach `--listen` can read the results. Only one
collector can use a `--data` folder at a time, and a second exits with 3.

**Sample at 10 a second or more.** The delay is found in whole samples, so instruments that are half
a beat apart can read 2.5% low at 10 samples a second, and 16% low at 2, and still be graded `good`.

### Sending samples
Samples are lines of text, stamped by each instrument's own clock, so a tower needs a logger that
writes them. A datagram has one or more lines, and gets no reply. Samples may arrive in any order, or
twice.

    wind 2027-01-08T16:00:00.100Z 2.41 -0.37 0.22 28.4
    gas 2027-01-08T16:00:00.100Z 409.62
    profile 2027-01-08T16:00:00.100Z 10 425.3

Each has the time when it was read. That may have any number of decimals, but those past the
millisecond are dropped. Wind has the speeds u, v and w in m/s, of which w points up, and then the
air's temperature in °C. Gas has µmol of CO2 per mole of dry air. A profile reading has its inlet's
height in metres, and then its gas. That height has to be in `--profile-heights`, which lists 1 to 12
rising ones, above 0 and up to 400, with two decimals at most.

Unless `--samples` is a loopback address, set `TOWER_KEY` to a long random text. When it's set, each
datagram has to begin with a line that has the HMAC-SHA-256 of the rest under that key, in hex.

### Backlogs and memory
A logger may send a backlog of up to 7 days, which it held back while its link was down. Samples stay
in memory until their half hour closes, so **a day's backlog needs about 55 MB** at 10 samples a
second, and 265 MB at 50. The collector keeps room for its other work too. At 10 a second, give it
160 MB to take a day at once, and 95 MB more for each further day. Its limit is `STET_MEMORY`, as in
`STET_MEMORY=160M`, or else the container's or the machine's. It needs at least 128 MB, which holds
about 22 hours.

A sample or a reading that there's no room for is dropped. **Live samples are dropped too while the
memory is full.** Half hours still close and make room, so send the backlog again once nothing is
pending, until no more is dropped. Send it in order of time, with both instruments together. Half
hours with too few samples keep their memory for a day, in case the rest arrive. So a backlog of wind
alone can keep the memory full, and live samples dropped, for that long.

### Crashes and a failing disk
Samples are saved about once a second, so a crash can lose the latest. While the disk stalls or
refuses writes, up to 200,000 samples and as many readings wait for it, and any more are dropped.
Whatever is dropped, here or for lack of memory, is logged and counted in the `dropped` row of STATUS.

**A stop while saves fail loses the waiting samples.** The collector logs how many, as in
`can't save 36000 samples`, but it still exits with 0, and they're in no count of STATUS.

## The method and its limits
To close a half hour, the collector removes its faulty samples, corrects for the sensor's tilt along
the wind, and finds the delay along the tube. It pairs each wind sample with the gas that arrived that
much later, takes out the gas's drift, and calculates how updrafts and gas vary together.

### Faulty samples
Stuck samples are removed first, then wild ones, and then spikes. Each counts as missing. A **spike**
is a run of up to three samples that's far from its neighbors, and NOTES.md says how far. A robust
standard deviation, below, is one that's worked out from medians, so a few bad values don't move it.

A wind sample is **stuck** if any one of u, v and w stays exactly the same for 10 s, whatever the
others do, and so is a gas sample whose reading does. A brief jump, such as a spike, doesn't end a
freeze, but a flicker in the last digit does. A steady temperature doesn't count. Each half hour is
cleaned by itself, and a freeze isn't followed across :00 or :30. So under 10 s of one at a half
hour's start or end is kept unless it's wild, as any freeze that short is. That can be enough to
make still air `measured` and `good`: one that was 1.9 m/s out lifted a `ustar` of 0.150 to 0.217.

**A logger that replays its buffer isn't stuck,** since its values keep changing. In one test, the
last 20 minutes repeat one second's values, and a flux of -20.80 becomes -7.25, still `good` and with
a `coverage` of 100.0.

A wind sample is **wild** if its u, v or w is more than 7 robust standard deviations, and also more
than 2 m/s, from that value's median over its five minutes, however long the run lasts. So is a gas
sample that's more than 7 of them, and also more than 20 µmol/mol, from its median. A burst can't
always be told from a gust or a puff. So garbage that's smaller than that, or that fills half of the
five minutes, isn't caught, and a real gust or puff that far out is lost too. The 30 s of gas past a
half hour's end has its own median and deviation, so 15 s of garbage is enough to fill half of that.
Calibration gas should therefore begin at least 30 s after :00 or :30. There's no such rule for
temperature, so garbage in that is only caught in runs of up to three samples, as spikes.

### The delay
Gas takes a few seconds to pass along the tube. Each half hour's delay is the one at which updrafts
and gas vary together most strongly, within `--delay-margin` of `--tube-delay`. That has two limits:

- **One delay serves a whole half hour.** In one test, the gas clock steps 5 s ahead halfway through,
  and a flux of -20.80 becomes -14.76, still `measured` and `good`.
- **Gas with no delay is never measured.** The search stops at 0, and a delay at either end of it
  isn't trusted, so the half hour is `poor` and `delay_assumed`. If a logger takes the delay off the
  gas's stamps itself, turn that off.

### Drift
Gas builds up at night and falls in the morning, and that belongs in the storage (see [Net flux](#net-flux)),
not in the flux. So the straight line in time that best fits a half hour's paired gas, by least
squares, is taken out. The flux and its five-minute parts, for the notes `drifting` and `unsteady`,
all come from the gas without that one line. This loses a little of what the slowest eddies carry,
and a curved drift is only partly removed.

### What one half hour can't settle
Each of these has one simple rule, and each rule has a limit.

**Light wind.** The tilt is found from the mean wind, so with little of that it can be anything. A
half hour is `poor`, with the note `light_wind`, if the length of its mean (u, v) is under 1 m/s.
Sound fluxes in such wind are lost too, and a sensor whose zero is wrong still bends others somewhat.

**A wrong clock.** If one instrument's clock is out, the search for the delay finds only chance. So
whatever its best delay is, each whole second from -120 to 120 is tried as a delay too, with the same
gas and the same line taken out. If updrafts and gas vary together over 1.1 times as strongly at any
of those, in either direction, no delay is found, and the half hour is `poor` and `delay_assumed`. A
wrong clock can still pass by chance, especially if it's out by more than two minutes.

**A sideways lean.** A sensor that leans across the wind takes sideways gusts for updrafts. So air
is also still if its friction velocity along the mean wind alone is under `--still-below`. **Only a
lean along the wind is corrected, so level the sensor.** In one test, a sideways lean of 5° turns a
flux of -12.02 into -17.21, which is still `measured` and `good`, with a `tilt` of 0.0.

## What's proved and what's only tested
`stet prove` proves a rule for every input, and `stet test --scripts` tries chosen and generated
ones. In short, the rules for keeping, labeling and adding up are proved, and the physics is only
tested. **The collector hasn't been compared with a real tower's data, or with other flux software.**

These are the main things that are proved:
- A sample that's counted as kept is saved unchanged, and a closed half hour never changes.
- Samples are paired by their corrected times, so losing some never shifts the rest.
- A half hour is never reported as measured if it has too few sound samples, or if its calculated
  wind is still or light. Calculating that wind is only tested.
- An estimate is always labeled, is made only from measured half hours, and is never exported.
- A total is exactly the sum of its rows, and has no uptake if one of them has none.
- A net flux is measured only if both its flux and its storage were.

### What's only tested
Whatever the next section doesn't list is only tested. That includes the floating-point work (medians,
deviations, spikes, tilt, delay, drift, mean wind, friction velocity, flux and the gas in each layer),
the rule for a wrong clock, reading requests and passing them on, most of a row's descriptive cells,
writing the CSV, signatures, and surviving crashes. Scripts in test/ and slow/ send backlogs to the
built collector with 128 MB.

The tests use a plain model of the rules for stuck, wild and spiked samples, and one of storage.
They try the limits for samples, pairs, delays, grades and closing on both sides of their edges.
They also use a made-up forest whose exchange is known. Its roughest form has a correlation of 0.3
to 0.4 between updrafts and gas, gas that drifts by up to 20 µmol/mol, and stamps that jitter by a
fifth of the time between samples. That a steady drift changes neither flux nor grade is tested
there, with up to 100 µmol/mol more.

### The proofs in detail
A sample is *timely* if it's stamped at most 7 days ago and at most a minute ahead.

**Saving samples**
- Every time belongs to the half hour that holds it, which is one of its local day's 48.
- A sample that's counted as kept is saved, unchanged, in its half hour. Gas from the first 30 s is
  saved there, in the one before, or in both. Reading a sample from its line is only tested.
- A timely sample is saved in each of those half hours that isn't closed, unless its instrument
  already has a sample at that time, or 100 in that second, or there's no room in memory. With no
  room at all, it's counted as dropped, and no half hour or mark changes. Judging how much room
  there is, and that the collector then keeps running and closing half hours, are only tested.
- Each sample or reading that's received into the saved data raises one of STATUS's counts.
- Receiving a sample never removes another. Closing a half hour removes only its own, and only as
  its result is saved. That result is calculated from its own saved samples, with the site's
  settings. When it closes, and that a sample which arrives meanwhile keeps it open, are only tested.
- Up to 200,000 samples can wait to be saved. No arrival pushes one out, and what's refused as it's
  read takes no place. One that finds no place is counted as dropped. Samples stop waiting oldest
  first, and only once their save has succeeded. Passing them from a datagram to that save, getting
  the counts into STATUS, and reading on through a stall are only tested.
- No change to the saved data alters or removes a closed half hour. That's also checked at each
  save.

**Saving profile readings**
- A time's mark is the :00 or :30 that it's within 5 minutes of, if there's one.
- A reading that's counted as kept is saved, unchanged, in its mark. A timely one is saved there
  unless the mark is closed, or already has one at that time and height, or 100 in that second. If
  memory has no room for readings, it's counted as dropped instead.
- Receiving a reading never removes another. Closing a mark removes only its own, as its result is
  saved.
- Up to 200,000 readings wait to be saved, in places apart from the samples'.
- A mark gets levels exactly if the site has heights and each has a reading. Each level is then the
  median of its own height's readings. Gathering those readings and the settings, working out a
  median, and when a mark closes are only tested.
- No change to the saved data alters or removes a closed mark. That's also checked at each save.
- Receiving a reading or closing a mark changes nothing that's saved for a half hour. What's saved
  for marks makes no difference to what a half hour is reported as in PERIODS, DAYS or TOTAL.

**Measuring**

These hold for the half hours that this release closes, under the settings of that moment. Cleaning
is the removal of faulty samples.
- Cleaning returns only samples that it was given, unchanged and in their order, with none that's
  stuck within its half hour and no wind or gas that's wild. The median and deviation that say
  what's wild are only tested. So are finding spikes, following a freeze through a jump, and that
  sound samples aren't removed. That samples are in order of time is checked on every call.
- A half hour's result comes only from the samples that cleaning returns, and how many it removed.
- For a given delay, each wind sample is paired with the gas sample nearest its corrected time, if
  one is near enough. Losing any samples leaves every pair of the remaining ones as it was. A
  measured half hour's flux and coverage come from those pairs, at the delay that it reports.
- A half hour is never measured unless each instrument has 27 minutes' worth of cleaned samples at
  `--rate`, counting only gas that entered the tube during it. Nor is it measured across 182 s with
  no cleaned wind.
- Its coverage is the lesser of the pairs' and the gas's, with each gap's lost samples taken off.
  That also goes by `--rate`, so an instrument that's twice as fast can lose half of its samples
  and still show 100%.
- It's never measured if its calculated friction velocity, in all or along the mean wind alone, or
  the standard deviation of its cleaned w, is under `--still-below`. **That the air wasn't really
  still isn't proved.**
- If its calculated mean wind is under 1 m/s, it's poor or isn't saved as measured at all.
- Once its `ustar` and coverage are calculated, it's saved as measured exactly when they reach that
  threshold and 90%. That a sound half hour gets that far is only tested.
- A grade is that of the worst note. Otherwise, which notes a half hour gets is only tested.

**Reporting**
- The rows for some dates are those of each of their half hours, in order, by the site's own
  midnight. One says `measured` exactly if its half hour was saved as measured and is good or fair,
  and then has the saved flux. One with an estimate says `filled`, and one with neither label has no
  uptake or flux.
- A poor half hour is `filled` or `missing`, and has its saved flux as `poor_flux`, which no other
  row has. That flux is never part of a total or an estimate.
- An estimate is the mean of the good and fair measured half hours at the same time of day, in the
  nearest window that has any, of 7, 14 or 30 days each way. A half hour is `missing` only if there
  are none. A closed one is never `pending`, but when any other is `pending` is only tested.
- A row's uptake is its flux in grams, to the nearest 0.0001.
- Each count and sum in a total, including `poor`, is what you get by adding up the rows for the
  same dates at the same moment. It's labeled `measured` exactly if all of them are, and has no
  uptake exactly if one of them has none.

**Net flux**
- A half hour has a storage exactly if both marks closed with levels, under the same heights and
  pressure. It's then the rise in the gas that they hold, over 1,800 s, to the nearest 0.01. Working
  out that gas from the layers is only tested.
- Over any unbroken run of storages that ends with the levels that it began with, they add to zero,
  within 0.005 for each.
- A net row is `measured` exactly if its half hour was saved as measured, is good or fair, and has a
  storage within ±100. Its `net_flux` is then the `flux` plus the `storage` that it shows.
- Unless it's pending, any other row is filled with the mean of the measured net fluxes in the
  nearest window that has any, and is `missing` only if there are none. When a row is pending, and
  its notes, are only tested.
- A net total is what you get by adding up the net rows, and is labeled as a plain one is.

**Export**
- Each half hour of the dates has exactly one row, in order, and each row's end is the next one's
  start. That a stamp spells the right time is only tested.
- A row's four numbers come from that half hour's rows in PERIODS and NET PERIODS, as the table under
  "Export" says, and one that's absent is `-9999`. No cell is empty.
- `FC` is `-9999` unless the half hour itself was saved as measured and is good or fair. So is `NEE`,
  which also needs a storage within ±100.

These proofs are about calls that return, and those on saved data rely on the store's library.
