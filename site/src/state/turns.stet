// Each tab saves from its own copy of the browser's storage, so two that save at once lose a step.
// Tabs that are opening links therefore take turns.
import browser

// By this time, a save has reached the other tabs, and any that was made over it has reached this
// one.
pub const time_to_spread = 200ms

const longest_wait = 1m

// Runs `work` while no other tab is running its own. Returns false if the turn doesn't come.
pub fn in_turn(work: fn()) -> Bool {
  if navigator.supports("locks") {
    patience = AbortSignal.timeout(longest_wait.ms())
    is_done = {
      await with_lock(patience, work)
      true
    } catch _ {
      false
    }

    if is_done or patience.aborted { return is_done }
  }

  // A site that isn't on https has no locks, so the best that it can do is to hear the other tabs.
  await sleep(time_to_spread)
  await work()
  true
}

// The compiler counts this as a write to storage, so app.stet's claim has to let it off. Add
// nothing to it. The claim still covers `work`.
pub fn with_lock(patience: AbortSignal, work: fn()) {
  _ = await navigator.locks.request("open-link", LockOptions(signal: patience), _ => await work())
}
