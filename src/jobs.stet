// When each of the worker's jobs is done, and how it tells of a problem.
import tasks

// The second of each minute at which a job begins. They're in this order so that each has the
// latest news from those before it. A request to the host is given up after 10 seconds.
pub table Job | second: Int {
  poll        | 2
  replan      | 13
  wake        | 15
}

// Waits until the clock next shows that job's second. Returns false if it's canceled.
pub fn wait_for(job: Job) -> Bool {
  now = Clock.now()
  next = (now - 1s * job.second).round_down(1m) + 1m + 1s * job.second
  tasks.sleep(next - now) is :woke
}

// Stopping the worker makes its calls fail, which isn't worth logging.
pub fn log_problem(problem: LogLine) {
  if not tasks.is_canceled() { Log.line(problem) }
}
