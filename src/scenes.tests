// Runs a janitor on a fake disk in simulated time, while a scene plays beside it.
import io
import sim
import tasks
import ./fakes { FakeInotify }
import ./inotify { Inotify }
import ./janitor { Janitor }
import ./ledger
import ./policy { Policy }

with Inotify = FakeInotify {}

pub fn wait(span: Duration) { _ = tasks.sleep(span) }

pub const second_each = Policy {
  mark_after: 1s,
  hold_after: 1s,
  delete_after: 1s,
  min_idle: 6h,
  min_stay: 15m,
}

// The defaults are the options of the tickets' cases.
pub data Setup {
  rules: Policy = second_each,
  min_free: Int = 0,
  interval: Duration = 100ms,
  may_run_late: Bool = false,  // A simulation may then resume each task a little late.
}

pub const held_for_long = Setup { rules: Policy { ..second_each, delete_after: 1h } }

// Runs until it's canceled or fails. The watches of any earlier one have ended with its process.
pub fn run_janitor(setup: Setup = Setup {}) {
  Inotify.reset()
  var running = Janitor.start("scratch", setup.rules, :bytes(setup.min_free))
  running.run(setup.interval)
}

// The janitor acts in each round, and at least once a second. The scene is half of that behind it,
// so that their steps never tie.
pub fn while_running(scene: fn() fails io.Error | ledger.Damaged, setup: Setup = Setup {}) {
  if not setup.may_run_late { sim.set_max_delay(0ms) }
  _ = tasks.race(
    () => {
      wait(min(setup.interval, 1s) / 2)
      scene() catch e { panic("the scene failed: {e}") }
    },
    () => run_janitor(setup) catch e { panic("the janitor stopped: {e}") },
  )
}

pub fn run_for(span: Duration, setup: Setup = Setup {}) { while_running(() => wait(span), setup) }

// For a test that has set the power to fail, which stops the janitor.
pub fn run_until_power_fails(at_most: Duration, setup: Setup = Setup {}) {
  _ = tasks.race(() => wait(at_most), () => run_janitor(setup) catch _ {})
}
