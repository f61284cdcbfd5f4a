# The Forest's Breath
A collector that works out how much carbon a rainforest takes in each half hour, by eddy covariance.
A tower's wind sensor and gas analyzer send it samples over UDP. It removes spikes, corrects for the
sensor's tilt, finds the delay along the sampling tube, and calculates how updrafts and gas vary
together. Researchers read half hours, grades and totals over TCP, as CSV.

## Trying it
Build the collector and a made-up tower, which sends two days' samples in a minute or so:

    stet build && stet build demo/tower.stet -o tmp/tower
    tmp/main --samples 127.0.0.1:7001 --listen 127.0.0.1:7000 --data data --settle 2s &
    sleep 1; tmp/tower --to 127.0.0.1:7001; sleep 5

Then ask about yesterday, with any TCP client. In bash on Linux:

    yesterday=$(date -u -d '28 hours ago' +%F)
    exec 3<> /dev/tcp/127.0.0.1/7000
    echo "PERIODS $yesterday" >&3; head -n 50 <&3
    echo "DAYS $yesterday" >&3; head -n 3 <&3

For a real tower, `tmp/main --help` lists the site's settings, such as its sample rate and tube
delay. Leave `--settle` at its default there. Anyone who can reach `--listen` can read the results.

## Sending samples
A datagram has one or more lines, and gets no reply. Samples may arrive in any order, or twice.

    wind 2027-01-08T16:00:00.100Z 2.41 -0.37 0.22 28.4
    gas 2027-01-08T16:00:00.100Z 409.62

Each has the time when it was read. That may have any number of decimals, but those past the
millisecond are dropped. Wind has u, v and w in m/s, and the air's temperature in °C. Gas has µmol
of CO2 per mole of dry air.

Unless `--samples` is a loopback address, set `TOWER_KEY` to a long random text. When it's set, each
datagram has to begin with a line that has the HMAC-SHA-256 of the rest under that key, in hex.

## Faulty samples
Stuck samples are removed first, then wild ones, and then spikes. Each counts as missing.

A wind sample is **stuck** if any one of u, v and w stays exactly the same for 10 s, whatever the
others do, and so is a gas sample whose reading does. A steady temperature doesn't count. Each half
hour is cleaned by itself, so under 10 s of a freeze at its start or end isn't seen as stuck.

A wind sample is **wild** if its u, v or w is more than 7 robust standard deviations, and also more
than 2 m/s, from that value's median over its five minutes, however long the run lasts. A burst
can't always be told from a gust. So garbage that's smaller than that, or that fills half of the
five minutes, isn't caught, and a real gust that far out is lost too.

## Reading results
A request is one line. The reply is `OK n`, a header and n rows, or else `ERR` and one of `unknown`,
`dates`, `long` and `busy`. Dates are local, and a request may cover up to 366 days.

| Request | Rows |
|-|-|
| `PERIODS first [last]` | one for each half hour |
| `DAYS first [last]` | a total for each day |
| `TOTAL first [last]` | one total for all of those days |
| `STATUS` | how many samples were kept, and why the others weren't |

**`uptake` is in grams of carbon per m², and is positive when the forest takes carbon in.** `flux` is
the same exchange in µmol/m²/s, with the field's usual sign, so it's negative then.

| A half hour's `status` | Means |
|-|-|
| `measured` | Its `grade` is `good`, `fair` or `poor`, and `notes` says why (see NOTES.md). |
| `filled` | It's an estimate, from the same time on `days_used` nearby days. `notes` says `still_air`, `too_few_samples` or `no_samples`. |
| `missing` | It wasn't measured either, and there's nothing to estimate it from. |
| `pending` | It isn't over, or its samples are still being collected. |

`coverage` is the percentage of samples that could be used, `ustar` is the friction velocity in m/s,
`tilt` is in degrees, and `faulty_samples` counts those that were stuck, wild or spikes.

A total's `label` is `measured`, `includes_filled` or `incomplete`, and an incomplete one has no
`uptake`. Each gives its measured and filled parts separately, and counts its half hours by status.

## What's proved
- Once a half hour's friction velocity and coverage are calculated, it's judged measured exactly when
  they reach the site's threshold and 90%. And whatever that calculation does, it's never measured
  from fewer than 27 minutes' worth of either instrument's samples.
- A half hour's row says `measured` only if it was saved as measured, and a row with an estimate
  says `filled`. A row with neither label has no uptake or flux.
- A total counts and sums its measured and its filled half hours exactly, and separately. It's labeled
  `measured` only if all of them were, and has no uptake if any is missing or pending.
- For a given delay, each wind sample is paired with the gas sample nearest its corrected time, if
  one is near enough. Losing any samples leaves every pair of the remaining ones as it was. That the
  gas is in order of time is checked on every call.
- The half hour that's worked out for a time holds that time, and is one of its local day's 48.
  Reading the time from a stamp, and saving the sample there, are only tested.
- No change to the saved data alters or removes a closed half hour. That relies on the store's
  library, and is also checked at each save.

The rest is only tested. That includes all of the floating-point work (stuck and wild samples, spikes,
tilt, delay, friction velocity, flux and grades), the conversion to grams, the estimates, that each
sample, outcome and row goes with the right half hour, writing the CSV, signatures, and surviving
crashes. The tests use a made-up forest whose exchange is known, and a plain model of the rules for
stuck and wild wind. **It hasn't been compared with a real tower's data, or with other flux
software.**
