// Asks Linux what the prototype's threads are doing. A screen that has stopped changing isn't
// finished if the prototype is still working on it, or hasn't had its turn on a busy machine.
import io

pub type Activity =
  | working
  | napping(wakeups: List<Int>)  // It only waits for time to pass. Each thread has a count.
  | idle

type ThreadState =
  | running
  | sleeping
  | waiting_on_others  // It's waiting for another of the prototype's threads or processes.
  | listening          // It's waiting for anything else, which may be a key.

data Thread { state: ThreadState, wakeups: Int }

// Looks at a process and all its descendants.
pub fn of(pid: Int) -> Activity {
  var threads = List<Thread>(), waiting: List<Int> = [pid]
  while waiting.pop() is some(next) {
    read_process(next, edit threads, edit waiting) catch _ {
      // A process that ends while it's being read is a sign of work. But if this system won't show
      // even the first one, the screen is all that there is to go by.
      return if next == pid { :idle } else { :working }
    }
  }

  summarize(threads)
}

fn read_process(pid: Int, edit threads: List<Thread>, edit children: List<Int>) {
  for id in io.list_names("/proc/{pid}/task") {
    folder: Path = "/proc/{pid}/task/{id}"

    // A kernel may be built without these two files.
    listed = io.read_text("{folder}/children") catch io.Error { reason: :missing, .. } { "" }
    channel = io.read_text("{folder}/wchan") catch io.Error { reason: :missing, .. } { "" }

    children.extend(listed.words().filter_map(word => word.to_int()))
    threads.push(parse_thread(io.read("{folder}/status").utf8_lossy(), channel))
  }
}

// These are parts of the names of the kernel's functions that a thread may be blocked in.
const waits_on_others: List<Text> = ["do_wait", "futex", "pipe_read", "sigsuspend", "do_exit"]

fn parse_thread(status: Str, channel: Str) -> Thread {
  state: ThreadState = if field(status, "State:")?.get(0) is some('R' | 'D') {
    :running
  } else if channel.contains("nanosleep") {
    :sleeping
  } else if waits_on_others.any(name => channel.contains(name)) {
    :waiting_on_others
  } else {
    :listening
  }

  // Where wakeups aren't counted, every nap looks like one long one.
  Thread { state, wakeups: field(status, "voluntary_ctxt_switches:")?.to_int() else 0 }
}

fn field(status: Str, label: Str) -> Str? {
  for line in status.split('\n') {
    if line.strip_prefix(label) is some(value) { return value.trim() }
  }

  none
}

fn summarize(threads: [Thread]) -> Activity {
  if threads.any(thread => thread.state is :running) { return :working }
  if threads.any(thread => thread.state is :listening) { return :idle }
  if not threads.any(thread => thread.state is :sleeping) { return :idle }
  :napping(threads.map(thread => thread.wakeups))
}

// Follows the prototype for as long as its screen stays the same.
pub data Vigil { wakeups_at_nap: List<Int>? = none }

// Returns whether the prototype has finished. One long nap is a pretended delay, with more to be
// drawn after it. A prototype that wakes and naps again is polling for keys.
pub fn Vigil.observe(edit self, activity: Activity) -> Bool {
  match activity {
    :working => false
    :idle => true
    :napping(wakeups) => {
      first = @wakeups_at_nap else wakeups
      @wakeups_at_nap = first
      wakeups != first
    }
  }
}
