// Closes each half hour that's ready. It's safe to stop at any point, since the samples stay saved
// until the change that saves their outcome.
import cores
import tasks
import server/rules
import ./exchange
import ./periods { Period }
import ./site { Site }
import ./state { database, Progress }

const check_interval = 1s
const retry_interval = 30s

// Runs until it's canceled.
pub fn run(site: Site) {
  var pause = check_interval
  while tasks.sleep(pause) is :woke {
    pause = check_interval
    for (period, seen) in database.state().ready_to_close(Clock.now(), site.settle) {
      if tasks.is_canceled() { return }

      // A panic leaves this half hour open, and doesn't stop the others or the intake.
      tasks.isolated(() => close(period, seen, site)) catch e {
        Log.line("can't close the half hour from {period.start}: {e}")
        pause = retry_interval
      }
    }
  }
}

fn close(period: Period, seen: Progress, site: Site) {
  raw = database.state().samples_of(period)

  // This is on another thread, so that datagrams are still read meanwhile.
  outcome = cores.compute(() => exchange.calculate(period, raw.wind, raw.gas, site)) else return
  database.change(rules.no_caller(), (state, tx) => {
    tx.allow_when_full()  // Closing is what makes room.
    state.close(period, seen, outcome)
  })
}
