// Releases withheld spans when their time comes. A release is a saved change like any other, and
// offices only see what's saved. So it can't overtake a marking that an editor was told had been
// made, and a clock that's set back can't make released bytes look secret again.
import tasks
import server/rules
import ./state { database }

// Timers don't follow the date, so this is how long it may take to notice that it was changed.
const recheck_interval = 1s

// Runs until the server stops.
pub fn release_on_time() {
  while not tasks.is_canceled() {
    release_or_wait() catch e {
      Log.line("a release is being held up: {e}")
      _ = tasks.sleep(recheck_interval)
    }
  }
}

fn release_or_wait() {
  next = database.state().next_release()
  now = Clock.now()
  if next is some(time) and time <= now {
    return database.change(rules.no_caller(), (state, tx) => {
      tx.allow_when_full()
      state.release_next(tx.now)
    })
  }

  news = database.watch(state => state.next_release() != next)
  timeout = if next is some(time) { min(time - now, recheck_interval) } else { forever }
  _ = news.key.wait_until(timeout, () => news.is_due())
}
