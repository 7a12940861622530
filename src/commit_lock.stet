// Keeps logins, uploads and withdrawals out of the store's queue while a commit runs. The store
// stops a change that has kept another waiting for 10 seconds, even if that one is then refused.
import error
import semaphore { Semaphore }
import tasks
import server/http { Response }

// It has one permit, which a commit holds.
pub locked port Lock = Semaphore

pub fn hold<T>(f: fn() -> T fails error.Error) -> T {
  semaphore.with_permit(Lock, f) catch tasks.CancelReason(_) {
    fail error.unavailable("the request ended while it waited for a commit")
  }
}

// For a route that gives way. That's a commit's two minutes, and then one for an attempt.
pub const time_limit = 180s

// Calls `attempt` once no commit is running, and again after any commit that interrupts it. A
// commit doesn't wait for the attempts under way, since a guesser's login may be held up for a
// minute.
pub fn give_way(attempt: fn() -> Response fails error.Error) -> Response {
  if not Lock.is_idle() {
    hold(() => {})
  }

  loop {
    if tasks.cancel_when(() => unless_interrupted(attempt), watch_for_commit) is some(response) {
      return response
    }

    hold(() => {})
  }
}

// Most attempts are over before this first looks.
fn watch_for_commit() {
  while tasks.sleep(2s) is :woke and Lock.is_idle() {}
}

fn unless_interrupted(attempt: fn() -> Response fails error.Error) -> Response? {
  tasks.limit_waits(60s, attempt) catch e {
    if tasks.cancel_reason() == :by_sibling and e.had_no_effect() { return none }
    fail e
  }
}
