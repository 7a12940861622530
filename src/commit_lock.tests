type Seconds = Int where 0 <= it <= 40

// A request arrives, works by itself for a while, as a login does, and then needs the store.
data Visit { arrives: Seconds, works_for: Seconds, is_refused: Bool }

fn pause(time: Duration) {
  if time > 0s and tasks.sleep(time) is not :woke { fail error.unavailable("canceled") }
}

// The commit has the store between these times, and the request waits in the queue meanwhile.
fn Visit.attempt(self, begins: MonotonicTime, ends: MonotonicTime) -> Response {
  pause(1s * @works_for)
  while begins < Clock.monotonic() < ends {
    expect Clock.monotonic() - begins < 3s
    pause(100ms)
  }

  if @is_refused { fail error.conflict("It's closed.") }
  http.empty(200)
}

test "no request stays in the queue behind a commit, and each gets its own answer in the end" (
  wait: Seconds,
  length: Seconds,
  visits: [Visit; 4],
) with Lock = Semaphore.new(1) {
  begins = Clock.monotonic() + 1s * wait
  (_, statuses) = tasks.all(
    () => {
      pause(1s * wait)
      hold(() => {
        expect Clock.monotonic() == begins  // No request holds the commit up.
        pause(3s * length)
        http.empty(200)
      })
    },
    () => tasks.map(visits, visit => {
      pause(1s * visit.arrives)
      _ = give_way(() => visit.attempt(begins, begins + 3s * length)) catch e {
        return Int(e.status)
      }

      200
    }),
  )

  expect statuses == visits.map(visit => if visit.is_refused { 409 } else { 200 })
}

test "an attempt that may have been saved isn't made again" with Lock = Semaphore.new(1) {
  _ = tasks.all(
    () => {
      pause(1s)
      hold(() => {
        pause(30s)
        http.empty(200)
      })
    },
    () => {
      expect give_way(() => {
        pause(20s) catch _ { fail error.outcome_unknown("canceled", :stopped, :store) }
        http.empty(200)
      }) fails error.Error { effect: :outcome_unknown, .. }
    },
  )
}
