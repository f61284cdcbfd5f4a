import ./arrivals { gas_at, reading_at }

type Step = sample | reading | refusal | begin_save | finish_save

// A save that's begun and not finished is one that failed. Each step takes a millisecond.
test "however arrivals and saves overlap, each is saved once, and none is passed over" (
  steps: List<Step>,
) {
  var unsaved = Unsaved(), saving: Batch? = none, saved = List<Arrival>(), refusals = 0
  var arrived = List<(Moment, Arrival)>()
  drain =
    List.filled_by(2 * steps.size, i => if i % 2 == 0 { Step.begin_save } else { :finish_save })
  for ms, step in steps + drain {
    now = Moment.from_ms(ms)
    match step {
      :sample | :reading => {
        arrival = if step is :sample { gas_at(now) } else { reading_at(now) }
        unsaved.add(arrival)
        arrived.push((now, arrival))
      }
      :refusal => unsaved.add(:refused(:unreadable))
      :begin_save => saving = unsaved.oldest(2, now)
      :finish_save => {
        batch = saving.take() else continue
        saved.extend(batch.samples + batch.readings)
        refusals += batch.refusals.values().sum()
        unsaved.remove(batch)
      }
    }

    expect arrived.all(((at, arrival)) => at >= unsaved.saved_until() or saved.has(arrival))
  }

  expect unsaved.is_empty() and refusals == steps.count(step => step is :refusal)
  expect saved.size == arrived.size and arrived.all(((_, arrival)) => saved.has(arrival))
}

test "gas that waits is for each half hour that it may have entered the tube in" {
  (ms, expected) = each((-1, false), (0, true), (1_829_999, true), (1_830_000, false))
  var unsaved = Unsaved()
  unsaved.add_all([gas_at(Moment.from_ms(ms)), reading_at(Moment.epoch())])
  expect unsaved.has_samples_for(Period { start: Moment.epoch() }) == expected
  expect unsaved.has_readings_for(Mark { at: Moment.epoch() })
  expect not unsaved.has_readings_for(Mark { at: Moment.epoch() + 30m })
}
