import system { FakeDisk }
import unix

fn put(path: Str, text: Str) { Fs.files[path] = copy text.bytes }

fn add_thread(process: Int, id: Int, syscall: Str, memory: Str = "VmSize:\t1 kB\n") {
  status = "Name:\tt{id}\n{memory}voluntary_ctxt_switches:\t{id}\nnonvoluntary_ctxt_switches:\t0\n"
  for folder in [process, id] {
    put("/proc/{folder}/task/{id}/status", status)
    put("/proc/{folder}/task/{id}/syscall", syscall)
  }
}

fn add_process(id: Int, parent: Int, syscall: Str, memory: Str = "VmSize:\t1 kB\n") {
  put("/proc/{id}/stat", "{id} (name) S {parent} 1 1")
  add_thread(id, id, syscall, memory)
}

// Process 110 has a second thread, a grandchild and a zombie. Process 120 is a stranger.
fn sample_service() -> Service {
  add_process(110, 1, "61 0x0")
  add_thread(110, 111, "202 0x0")
  add_process(112, 110, "232 0x4")
  add_process(113, 112, "running")
  add_process(114, 110, "-1 0x0", memory: "")
  add_process(120, 1, "0 0x0")
  Service { roots: [110, 112], numbering: :x86_64 }
}

with Fs, Disk, FileInfo, FileControl = FakeDisk.new(), Process = unix.FakeProcess.new()

test "a look has every live thread of the service and its descendants" {
  expect sample_service().look().map((id, thread) => (id, thread.process, thread.wait))
    == [(110, 110, :other(61)), (111, 110, :futex), (112, 112, :epoll(4)), (113, 113, :running)]
}

test "counters leave out threads that have ended" {
  _ = sample_service()
  put("/proc/111/task/111/schedstat", "500 0 1\n")
  expect read_counters([110, 111, 114, 999]) == Map.of_pairs([
    (110, Counters { voluntary: 110 }),
    (111, Counters { voluntary: 111, cpu_ns: 500 }),
  ])
}

test "each process has its table of descriptors" {
  service = sample_service()
  put("/proc/112/fdinfo/3", "flags:\t02\nmnt_id:\t20\nino:\t700\n")
  expect read_tables(service.look()).map((process, table) => (process, table.keys()))
    == [(110, []), (112, [3]), (113, [])]
}

test "a thread that may not be read isn't passed over" {
  service = sample_service()
  Fs.denied = ["/proc/112/task/112/syscall"]
  expect service.look() fails Problem {
    message: "/proc/112/task/112/syscall: access is denied. Run as root, or with the right to trace the service",
    is_in_warm_up: false,
  }
}

test "a service that has exited can't be measured" {
  _ = sample_service()
  expect Service { roots: [114], numbering: :x86_64 }.look() fails Problem { .. }
}

test "outsiders are the other processes that wait on a descriptor, as far as they can be read" {
  service = sample_service()
  add_process(130, 1, "0 0x0")
  add_process(140, 1, "202 0x0")
  add_process(150, 112, "0 0x0")
  for id in [120, 130, 140, 150] {
    put("/proc/{id}/fdinfo/0", "flags:\t02\nmnt_id:\t20\nino:\t700\n")
  }

  Fs.denied = ["/proc/130/task/130/syscall"]
  expect service.read_outsiders().map(each => (each.object, each.threads()))
    == [(:file(20, "700"), [120])]
}
