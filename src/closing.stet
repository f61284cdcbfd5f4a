// Closes each half hour and each mark that's ready. It's safe to stop at any point, since the
// samples stay saved until the change that saves their outcome.
import cores
import tasks
import server/rules
import ./exchange
import ./marks { Mark }
import ./periods { Period }
import ./readiness { PeriodProgress }
import ./room
import ./site { Site }
import ./state { database, State }
import ./unsaved { Waiting }

const check_interval = 1s
const retry_interval = 30s

// What was found to be ready. `seen` is the half hour's progress at that moment.
type Due = period(period: Period, seen: PeriodProgress) | mark(Mark)

Due is Shown {
  fn text(self) -> LogLine {
    match self {
      :period(period, _) => "the half hour from {period.start}"
      :mark(mark) => "the mark at {mark.at}"
    }
  }
}

// Runs until it's canceled. Half hours and marks have a task each, so that they never wait for each
// other.
pub fn run(site: Site) {
  _ = tasks.all(() => keep_closing(site, due_periods), () => keep_closing(site, due_marks))
}

fn due_periods(site: Site) -> List<Due> {
  database.state()
    .ready_periods(Clock.now(), site)
    .map(((period, seen)) => Due.period(period, seen))
}

fn due_marks(site: Site) -> List<Due> {
  database.state().ready_marks(Clock.now(), site).map(mark => Due.mark(mark))
}

fn keep_closing(site: Site, find_due: fn(Site) -> List<Due>) {
  var pause = check_interval
  while tasks.sleep(pause) is :woke {
    pause = check_interval
    for due in find_due(site) {
      if tasks.is_canceled() { return }
      if due.is_held_up(site) { continue }
      due.try_to_close(site) catch e {
        Log.line("can't close {due}: {e}")
        pause = retry_interval
      }
    }
  }
}

// What's still waiting for the disk can make either seem to have gone quiet. That doesn't hold up
// one that was ready before it arrived, or endless repeats could keep it open.
fn Due.is_held_up(self, site: Site) -> Bool {
  @has_unsaved() and not @is_ready(Waiting.saved_until(), site)
}

fn Due.has_unsaved(self) -> Bool {
  match self {
    :period(period, _) => Waiting.has_samples_for(period)
    :mark(mark) => Waiting.has_readings_for(mark)
  }
}

fn Due.is_ready(self, at: Moment, site: Site) -> Bool {
  match self {
    :period(period, _) => database.state().is_period_ready(period, at, site)
    :mark(mark) => database.state().is_mark_ready(mark, at, site)
  }
}

fn Due.try_to_close(self, site: Site) {
  match self {
    :period(period, seen) => try_to_close_period(period, seen, site)
    :mark(mark) => tasks.isolated(() => close_mark(mark, site))
  }
}

// Where a half hour's outcome is calculated.
type Worker =
  | other_thread  // Saves and requests go on meanwhile, but it's stopped if memory is short.
  | this_task     // It can use the last of the memory, but saves and requests have to wait.

// The first try is isolated, so that a panic only leaves this half hour open. If that's stopped for
// lack of memory, there's a second, since only closing can free any.
fn try_to_close_period(period: Period, seen: PeriodProgress, site: Site) {
  tasks.isolated(
    () => close_period(period, seen, site, :other_thread)
  ) catch tasks.StopReport(stop) {
    if stop.reason is not :memory or not room.is_enough_to_close(seen.sample_count) { fail stop }
    close_period(period, seen, site, :this_task)
  }
}

fn close_period(period: Period, seen: PeriodProgress, site: Site, worker: Worker) {
  // What's saved for a half hour was calculated from its own samples, with the site's settings.
  claim before exchange.calculate(calculated, wind, gas, settings) {
    calculated == period
      and identical(settings, site)
      and any State.samples_of(_, asked) returned raw {
        asked == period and identical(raw.wind, wind) and identical(raw.gas, gas)
      }
  }

  claim before State.close_period(_, closed, progress, saved) {
    closed == period
      and progress == seen
      and any exchange.calculate(_, _, _, _) returned outcome { identical(outcome, saved) }
  }

  raw = database.state().samples_of(period)
  outcome = match worker {
    :other_thread =>
      cores.compute(() => exchange.calculate(period, raw.wind, raw.gas, site)) else return
    :this_task => exchange.calculate(period, raw.wind, raw.gas, site)
  }

  database.change(rules.no_caller(), (state, tx) => {
    tx.allow_when_full()  // Closing is what makes room.
    state.close_period(period, seen, outcome)
  })
}

fn close_mark(mark: Mark, site: Site) {
  database.change(rules.no_caller(), (state, tx) => {
    tx.allow_when_full()
    state.close_mark(mark, tx.now, site)
  })
}
