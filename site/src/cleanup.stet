// Lets a view tidy up as it's taken off the page, which sends it no event.

// A view's tasks are stopped when it goes. So a task that waits here, for ever, calls `clean_up`
// then, or sooner if it's stopped by its own `run while`.
pub fn when_stopped(clean_up: later nonblocking fn()) {
  on_exit(() => clean_up())
  loop { await sleep(1h) }
}
