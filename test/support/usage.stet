// Measures what this process has used so far.

import unix

// Returns the most bytes of memory that it has held at once. Don't start a program that checks this
// by `stet run`, whose own memory would count towards the peak.
pub fn peak_memory() -> Int {
  :ok(_, _, peak) = Process.resource_usage() else panic("the system reports a process's memory")
  peak
}

// The scripts run at the same time, so a clock's time would count the others' work too.
pub fn cpu_time() -> Duration {
  :ok(user, system, _) = Process.resource_usage() else panic("the system reports a process's time")
  1us * (user + system)
}
