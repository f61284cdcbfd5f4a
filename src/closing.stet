// Closes each half hour and each mark that's ready. It's safe to stop at any point, since the
// samples stay saved until the change that saves their outcome.
import cores
import tasks
import server/rules
import ./exchange
import ./marks { Mark }
import ./periods { Period }
import ./readiness { PeriodProgress }
import ./room
import ./site { Site }
import ./state { database, State }
import ./unsaved { Waiting }

const check_interval = 1s
const retry_interval = 30s

// Closing a large half hour was measured to take about 115 bytes for each of its samples.
const memory_per_sample = 128

// Runs until it's canceled.
pub fn run(site: Site) {
  var pause = check_interval
  while tasks.sleep(pause) is :woke {
    pause = check_interval
    for (period, seen) in database.state().ready_periods(Clock.now(), site) {
      if tasks.is_canceled() { return }
      if is_held_up(period, site) { continue }
      try_to_close(period, seen, site) catch e {
        Log.line("can't close the half hour from {period.start}: {e}")
        pause = retry_interval
      }
    }
  }
}

// Samples that are still waiting for the disk can make a half hour seem to have gone quiet. They
// don't hold it up if it was ready before they arrived, or endless repeats could keep it open.
fn is_held_up(period: Period, site: Site) -> Bool {
  Waiting.has_samples_for(period)
    and not database.state().is_period_ready(period, Waiting.saved_until(), site)
}

// A panic leaves this half hour open, and doesn't stop the others or the intake. But the runtime
// stops isolated work once three quarters of the memory is in use, and only closing can free any.
// So it's then done in this task, which isn't held to that, though saves and requests have to wait.
fn try_to_close(period: Period, seen: PeriodProgress, site: Site) {
  tasks.isolated(() => close(period, seen, site, is_apart: true)) catch tasks.StopReport(stop) {
    if stop.reason is not :memory or not room.can_spare(seen.sample_count * memory_per_sample) {
      fail stop
    }

    close(period, seen, site, is_apart: false)
  }
}

fn close(period: Period, seen: PeriodProgress, site: Site, is_apart: Bool) {
  // What's saved for a half hour was calculated from its own samples, with the site's settings.
  claim before exchange.calculate(calculated, wind, gas, settings) {
    calculated == period
      and identical(settings, site)
      and any State.samples_of(_, asked) returned raw {
        asked == period and identical(raw.wind, wind) and identical(raw.gas, gas)
      }
  }

  claim before State.close_period(_, closed, progress, saved) {
    closed == period
      and progress == seen
      and any exchange.calculate(_, _, _, _) returned outcome { identical(outcome, saved) }
  }

  raw = database.state().samples_of(period)

  outcome = if is_apart {
    // This is on another thread, so that saves and requests go on meanwhile.
    cores.compute(() => exchange.calculate(period, raw.wind, raw.gas, site)) else return
  } else {
    exchange.calculate(period, raw.wind, raw.gas, site)
  }

  database.change(rules.no_caller(), (state, tx) => {
    tx.allow_when_full()  // Closing is what makes room.
    state.close_period(period, seen, outcome)
  })
}

// Runs until it's canceled. It's a task of its own, so that marks and half hours never wait for
// each other.
pub fn run_marks(site: Site) {
  var pause = check_interval
  while tasks.sleep(pause) is :woke {
    pause = check_interval
    for mark in database.state().ready_marks(Clock.now(), site) {
      if tasks.is_canceled() { return }
      if is_mark_held_up(mark, site) { continue }
      tasks.isolated(() => close_mark(mark, site)) catch e {
        Log.line("can't close the mark at {mark.at}: {e}")
        pause = retry_interval
      }
    }
  }
}

fn is_mark_held_up(mark: Mark, site: Site) -> Bool {
  Waiting.has_readings_for(mark)
    and not database.state().is_mark_ready(mark, Waiting.saved_until(), site)
}

fn close_mark(mark: Mark, site: Site) {
  database.change(rules.no_caller(), (state, tx) => {
    tx.allow_when_full()
    state.close_mark(mark, tx.now, site)
  })
}
