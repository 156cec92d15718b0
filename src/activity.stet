// Asks Linux what the prototype's threads are doing. A screen that has stopped changing isn't
// finished if the prototype is still working on it, or hasn't had its turn on a busy machine.
import io

pub type Activity = working | waiting(List<Thread>)

pub type Wait =
  | sleeping
  | on_others  // It's waiting for another of the prototype's threads or processes.
  | listening  // It's waiting for anything else, which may be a key.
  | hidden     // Linux doesn't say.

pub data Thread { id: Text, wait: Wait, wakeups: Int }

// Looks at a process and all its descendants.
pub fn of(pid: Int) -> Activity {
  var threads = List<Thread>(), pending: List<Int> = [pid]
  while pending.pop() is some(next) {
    // A process or thread that ends while it's being read is a sign of work. But if this system
    // won't show even the first one, the screen is all that there is to go by.
    ids = io.list_names("/proc/{next}/task") catch _ {
      return if next == pid { :waiting([]) } else { :working }
    }

    for id in ids {
      state = read_thread(next, id, edit pending) catch _ {
        return if id == "{pid}" { :waiting([]) } else { :working }
      }

      match state {
        :running => return :working
        :blocked(thread) => threads.push(thread)
        :ended => {}
      }
    }
  }

  :waiting(threads)
}

type ThreadState = running | blocked(Thread) | ended

fn read_thread(pid: Int, id: Str, edit children: List<Int>) -> ThreadState {
  folder: Path = "/proc/{pid}/task/{id}"
  status = io.read("{folder}/status").utf8_lossy()
  state = field(status, "State:")?.get(0)
  if state is some('R' | 'D') { return :running }
  if state is some('Z') { return :ended }

  // A kernel may be built without these two files.
  channel = io.read_text("{folder}/wchan") catch io.Error { reason: :missing, .. } { "" }
  listed = io.read_text("{folder}/children") catch io.Error { reason: :missing, .. } { "" }
  children.extend(listed.words().filter_map(word => word.to_int()))

  // Where wakeups aren't counted, every nap looks like one long one.
  wakeups = field(status, "voluntary_ctxt_switches:")?.to_int() else 0
  :blocked(Thread { id, wait: wait_in(channel), wakeups })
}

// These are parts of the names of the kernel's functions that a thread may be blocked in.
const waits_on_others: List<Text> = ["do_wait", "futex", "pipe_read", "sigsuspend", "do_exit"]

fn wait_in(channel: Str) -> Wait {
  if channel is "" | "0" { return :hidden }
  if channel.contains("nanosleep") { return :sleeping }
  if waits_on_others.any(name => channel.contains(name)) { :on_others } else { :listening }
}

fn field(status: Str, label: Str) -> Str? {
  for line in status.split('\n') {
    if line.strip_prefix(label) is some(value) { return value.trim() }
  }

  none
}

// A prototype that polls may read a key after one nap, and only draw after the next.
const naps_per_answer = 2

// Follows the prototype from one press to the next.
pub type Vigil {
  before_press: Map<Text, Wait> = Map(),
  latest: List<Thread>? = none,
  naps_ended: Size = 0,
}

pub fn Vigil.new() -> Vigil { Vigil {} }

pub fn Vigil.note_press(edit self) {
  threads = @latest else []
  self = Vigil { before_press: Map.of(threads, thread => (copy thread.id, thread.wait)) }
}

pub fn Vigil.note_drawing(edit self) { self = Vigil { before_press: @before_press } }

// Returns whether the prototype has finished.
pub fn Vigil.observe(edit self, activity: Activity) -> Bool {
  :waiting(threads) = activity else return false
  if @latest is some(earlier) and wakeup_counts(earlier) != wakeup_counts(threads) {
    @naps_ended += 1
  }

  @latest = threads

  // A thread that has left its usual wait is busy with the key, unless another now listens instead.
  changed = threads.filter(thread => @before_press.get(thread.id) != thread.wait)
  if changed.any(thread => @before_press.get(thread.id) is some(wait) and wait is not :hidden) {
    return changed.any(thread => thread.wait is :listening)
  }

  not is_nap(threads) or @naps_ended >= naps_per_answer
}

// Whether the prototype has slept ever since it last drew, so that it can't have been taking keys.
pub fn Vigil.is_in_one_nap(self) -> Bool {
  @naps_ended == 0 and @latest is some(threads) and is_nap(threads)
}

fn is_nap(threads: [Thread]) -> Bool {
  threads.any(thread => thread.wait is :sleeping)
    and threads.all(thread => thread.wait is :sleeping | :on_others)
}

fn wakeup_counts(threads: [Thread]) -> List<Int> { threads.map(thread => thread.wakeups) }
