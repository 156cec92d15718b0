import system { FakeDisk }

with Fs, Disk, FileInfo, FileControl = FakeDisk.new()

fn add_thread(pid: Int, id: Int, state: Str, channel: Str, children: Str = "") {
  status =
    "Name:\tmenu\nState:\t{state}\nvoluntary_ctxt_switches:\t7\nnonvoluntary_ctxt_switches:\t2\n"
  for (name, text) in [("status", status[..]), ("wchan", channel), ("children", children)] {
    Fs.files["/proc/{pid}/task/{id}/{name}"] = copy text.bytes
  }
}

test "a script is working while its child is" {
  add_thread(10, 10, "S (sleeping)", "do_wait", "11 ")
  add_thread(11, 11, each("R (running)", "D (disk sleep)"), "0")
  expect of(10) == :working
}

test "a script naps while its child does" {
  add_thread(10, 10, "S (sleeping)", "do_wait", "11 ")
  add_thread(11, 11, "S (sleeping)", "hrtimer_nanosleep")
  expect of(10) == :napping([7, 7])
}

test "a timer in the background doesn't hold up a program that's waiting for a key" {
  add_thread(10, 10, "S (sleeping)", each("wait_woken", "do_epoll_wait", "0"))
  add_thread(10, 11, "S (sleeping)", "hrtimer_nanosleep")
  expect of(10) == :idle
}

test "a child that has just gone is work, and a system that shows nothing is idle" {
  expect of(10) == :idle
  add_thread(10, 10, "S (sleeping)", "do_wait", "11 ")
  expect of(10) == :working
}

test "one nap is waited out, and a series of them isn't" {
  var vigil = Vigil {}
  expect not vigil.observe(:napping([4])) and not vigil.observe(:napping([4]))
  expect not vigil.observe(:working) and vigil.observe(:napping([5]))
}

test "the largest counts don't overflow" {
  most = Thread { state: :sleeping, wakeups: Int.max_value() }
  expect summarize([most, most]) == :napping([most.wakeups, most.wakeups])
}
