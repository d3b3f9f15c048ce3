const status = """
  Name:\tworker: 1
  VmSize:\t    3060 kB
  voluntary_ctxt_switches:\t12
  nonvoluntary_ctxt_switches:\t3

  """

const fdinfo_head = "pos:\t0\nflags:\t02000002\nmnt_id:\t21\nino:\t1043\n"

test "a thread's status" {
  expect field(status, "Name") == "worker: 1"
  expect is_live(status) and not is_live("Name:\tgone\nState:\tZ (zombie)\n")
  expect parse_counters(status, "229870 27910 2\n")
    == Counters { voluntary: 12, involuntary: 3, cpu_ns: 229870 }
  expect parse_counters(status, none) == Counters { voluntary: 12, involuntary: 3 }
  expect parse_counters("Name:\tcat\n", none) is none
}

test "a process's name can't forge its parent" {
  expect parse_parent("2353 (a) S 1 (b\n) S 2350 2350 1423 0 -1") == 2350
  expect parse_parent("2353 (cut") is none
}

test "the call that a thread sleeps in" {
  expect parse_wait("running\n", :x86_64) == :running
  expect parse_wait("232 0x1a 0x7ff16bf15a30 0x3ff\n", :x86_64) == :epoll(26)
  expect parse_wait("22 0xffffffff00000005 0x0\n", :generic) == :epoll(5)
  expect parse_wait("288 0x6 0x7ff16ad1b980\n", :x86_64) == :input(6)
  expect parse_wait("7 0x7ff16c34c790 0x1\n", :x86_64) == :poll
  expect parse_wait("202 0x6 0x0\n", :x86_64) == :futex
  expect parse_wait("202 0x6 0x0\n", :generic) == :input(6)
  expect parse_wait("-1 0x7ffe2e641aa8 0x7faecf58b2ad\n", :x86_64) == :other(-1)
  expect parse_wait("275 0x3 0x0 0x1\n", :x86_64) == :input(3)
  expect is_opening(:other(257), :x86_64) and not is_opening(:other(257), :generic)
  expect parse_wait("", :x86_64) is none
  expect parse_first_argument("202 0x7f0012345678 0x189\n") == 0x1234_5678
  expect parse_first_argument("running\n") is none
}

test "an epoll instance's registrations" {
  fdinfo = fdinfo_head
    + "tfd:        6 events:       19 data:     7ff100000006  pos:0 ino:1c9d sdev:c\n"
    + "tfd:        3 events: 10000019 data: ffffffffffffffff  pos:0 ino:ffffffffffffffff sdev:12\n"
  expect parse_descriptor(fdinfo)?.kind == :epoll([
    Registration { descriptor: 6, events: 0x19, inode: "7325" },
    Registration { descriptor: 3, events: 0x1000_0019, inode: "18446744073709551615" },
  ])
  expect parse_descriptor(fdinfo_head + "tfd: 6 events:\n") is none
  expect decimal_of_hex("€€€") is none
}

test "the other kinds of descriptor" {
  expect parse_descriptor(fdinfo_head) == Descriptor { mount: 21, inode: "1043" }
  expect parse_descriptor(fdinfo_head + "eventfd-count: 0\neventfd-id: 2\n")?.kind == :eventfd(2)
  expect parse_descriptor(fdinfo_head + "clockid: 1\nticks: 0\n")?.kind == :anonymous
}

test "a descriptor can read unless it's only for writing, or only a path" {
  (flags, can_read) =
    each(("00", true), ("02104002", true), ("0100001", false), ("012000000", false))
  expect parse_descriptor("flags:\t{flags}\nmnt_id:\t21\nino:\t7\n")?.can_read == can_read
}

test "no text makes a parser panic" (text: Text) {
  _ = parse_counters(text, text)
  _ = parse_parent(text)
  _ = parse_wait("0 0x{text}", :x86_64)
  _ = parse_descriptor("{fdinfo_head}tfd: 1 events: 1 data: 0 pos:0 ino:{text}")
}
