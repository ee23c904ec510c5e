// Runs a janitor on a fake disk with the options of the tickets' cases, in simulated time.
import io
import sim
import tasks
import ./fakes { FakeInotify }
import ./inotify { Inotify }
import ./janitor { Janitor }
import ./policy { Policy }

with Inotify = FakeInotify {}

pub fn wait(span: Duration) { _ = tasks.sleep(span) }

pub const second_each = Policy {
  mark_after: 1s,
  hold_after: 1s,
  delete_after: 1s,
  min_idle: 6h,
  min_stay: 15m,
}

pub fn run_janitor(rules: Policy = second_each, min_free: Int = 0) {
  var running = Janitor.start("scratch", rules, :bytes(min_free))
  running.run(100ms)
}

// The scene is half a round behind the janitor, so that their steps never tie.
pub fn while_running(scene: fn() fails io.Error, rules: Policy = second_each, min_free: Int = 0) {
  sim.set_max_delay(0ms)
  _ = tasks.race(
    () => {
      wait(50ms)
      scene() catch e { panic("the scene failed: {e}") }
    },
    () => run_janitor(rules, min_free) catch e { panic("the janitor stopped: {e}") },
  )
  Inotify.reset()
}

pub fn run_for(span: Duration, rules: Policy = second_each) {
  while_running(() => wait(span), rules)
}
