// Pairs each gust with the gas that it carried, which reaches the analyzer one tube delay later.
// Only the samples' times are used, and never their positions in a list.
import ./samples { Co2, Sample, Wind, is_in_order }

pub data Pair { wind: Sample<Wind>, gas: Sample<Co2> }

// `reach` is how far a gas sample's corrected time may be from its wind sample's.
pub fn pair(
  wind: [Sample<Wind>],
  gas: [Sample<Co2>],
  delay: Duration,
  reach: Duration,
) -> List<Pair> {
  require every i in 1..gas.size { gas[i - 1].at < gas[i].at }

  // **Pairing.** Each wind sample is paired by its own time alone, so losing one affects no other.
  claim identical(result, wind.filter_map(gust => pair_one(gust, gas, delay, reach)))
  claim every found in result {
    any gust in wind { identical(gust, found.wind) }
  }

  wind.filter_map(gust => pair_one(gust, gas, delay, reach))
}

fn pair_one(gust: Sample<Wind>, gas: [Sample<Co2>], delay: Duration, reach: Duration) -> Pair? {
  proved require is_in_order(gas)

  spec due = gust.at + delay

  claim (result is not none) == any sample in gas { gap(sample.at, due) <= reach }
  claim if result is some(found) {
    identical(found.wind, gust)
      and (any sample in gas { identical(sample, found.gas) })
      and every other in gas { is_as_near(found.gas.at, other.at, due) }
  }

  arrival = gust.at + delay
  nearest = try nearest_to(gas, arrival)
  if arrival - reach <= nearest.at <= arrival + reach {
    Pair { wind: gust, gas: nearest }
  } else {
    none
  }
}

fn nearest_to(gas: [Sample<Co2>], at: Moment) -> Sample<Co2>? {
  next = gas.partition_point(sample => sample.at < at)
  before = gas.get(next - 1) else return gas.get(next)
  after = gas.get(next) else return before
  if at - before.at <= after.at - at { before } else { after }
}

spec fn gap(a: Moment, b: Moment) -> Duration {
  if a < b { b - a } else { a - b }
}

// Of two samples that are equally near, the earlier one is taken.
spec fn is_as_near(chosen: Moment, other: Moment, due: Moment) -> Bool {
  gap(chosen, due) < gap(other, due) or (gap(chosen, due) == gap(other, due) and chosen <= other)
}

// **Lost packets.** Whichever gas samples are lost, a pair whose own sample arrived stays the same.
pub proof fn a_loss_shifts_nothing(
  gust: Sample<Wind>,
  sent: [Sample<Co2>],
  arrived: [Sample<Co2>],
  delay: Duration,
  reach: Duration,
) {
  require is_in_order(sent), is_in_order(arrived)
  require every sample in arrived {
    any original in sent { identical(original, sample) }
  }

  claim if pair_one(gust, sent, delay, reach) is some(found) {
    if any sample in arrived { identical(sample, found.gas) } {
      identical(pair_one(gust, arrived, delay, reach), some(found))
    }
  }
}
