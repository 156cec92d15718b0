import system { FakeDisk }

with Fs, Disk, FileInfo, FileControl = FakeDisk.new()

fn add_thread(pid: Int, id: Int, state: Str, channel: Str, children: Str = "") {
  status =
    "Name:\tmenu\nState:\t{state}\nvoluntary_ctxt_switches:\t7\nnonvoluntary_ctxt_switches:\t2\n"
  for (name, text) in [("status", status[..]), ("wchan", channel), ("children", children)] {
    Fs.files["/proc/{pid}/task/{id}/{name}"] = copy text.bytes
  }
}

fn is_finished() -> Bool {
  var vigil = Vigil.new()
  vigil.observe(of(10))
}

test "a script is working while its child is" {
  add_thread(10, 10, "S (sleeping)", "do_wait", "11 ")
  add_thread(11, 11, each("R (running)", "D (disk sleep)"), "0")
  expect of(10) == :working
}

test "a script naps while its child does" {
  add_thread(10, 10, "S (sleeping)", "do_wait", "11 ")
  add_thread(11, 11, "S (sleeping)", "hrtimer_nanosleep")
  expect of(10) is :waiting(threads) and is_nap(threads) and wakeup_counts(threads) == [7, 7]
}

test "a timer in the background doesn't hold up a program that's waiting for a key" {
  add_thread(10, 10, "S (sleeping)", each("wait_woken", "do_epoll_wait", "0"))
  add_thread(10, 11, "S (sleeping)", "hrtimer_nanosleep")
  expect is_finished()
}

test "a child that has just gone is work, and a system that shows nothing is idle" {
  expect is_finished()
  add_thread(10, 10, "S (sleeping)", "do_wait", "11 ")
  expect of(10) == :working
}

test "a thread that has just gone is work" {
  add_thread(10, 10, "S (sleeping)", "futex_wait")
  Fs.files["/proc/10/task/11/wchan"] = []
  expect of(10) == :working
}

test "a child that has ended isn't waiting for a key" {
  add_thread(10, 10, "S (sleeping)", "hrtimer_nanosleep", "11 ")
  add_thread(11, 11, "Z (zombie)", "0")
  expect not is_finished()
}

fn waits(kinds: [Wait], count: Int = 0) -> Activity {
  :waiting(List.filled_by(kinds.size, at => Thread { id: "{at}", wait: kinds[at], wakeups: count }))
}

fn nap(count: Int) -> Activity { waits([:sleeping], count) }

fn pressed_during(activity: Activity) -> Vigil {
  var vigil = Vigil.new()
  _ = vigil.observe(activity)
  vigil.note_press()
  vigil
}

test "a prototype that polls has answered after two naps" {
  var vigil = pressed_during(nap(3))
  expect not vigil.observe(nap(4)) and not vigil.observe(nap(4)) and vigil.is_in_one_nap()
  expect not vigil.observe(:working) and not vigil.observe(nap(5)) and not vigil.is_in_one_nap()
  expect vigil.observe(nap(6))
}

test "a thread that was listening hasn't answered until it listens again" (
  meanwhile: List<Wait>,
  background: Wait,
) {
  var vigil = pressed_during(waits([:listening, background]))
  vigil.note_drawing()
  for count, wait in meanwhile {
    expect vigil.observe(waits([wait, background], count)) == (wait is :listening)
  }
}

test "a child that ends in the background doesn't hold up the answer" {
  add_thread(10, 10, "S (sleeping)", "wait_woken", "11 ")
  add_thread(11, 11, "S (sleeping)", "hrtimer_nanosleep")
  var vigil = pressed_during(of(10))
  add_thread(11, 11, "Z (zombie)", "0")
  expect vigil.observe(of(10))
}

test "a prototype may hand its keys to a child" {
  var vigil = pressed_during(waits([:listening]))
  expect vigil.observe(waits([:on_others, :listening]))
}

test "the largest counts don't overflow" {
  var vigil = pressed_during(nap(0))
  for _ in 0..2 {
    expect not vigil.observe(waits([:sleeping, :sleeping], Int.max_value()))
  }
}
