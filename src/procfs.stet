// Parses the files in /proc. Each function returns none for text that isn't in the kernel's form.
import ./trials { Counters }
import ./waits { Wait }

// Returns the value of a line such as "Name:\tcat". A thread's name can't forge a line, because the
// kernel escapes its line breaks.
pub fn field(text: Str, name: Str) -> Str? {
  for line in text.split('\n') {
    if line.cut(':') is (key, some(value)) and key == name { return value.trim() }
  }

  none
}

fn size_of(digits: Str) -> Size? { Size.of(try digits.parse_digits(10)) }

// A zombie, a thread that's exiting and a kernel thread all have no memory.
pub fn is_live(status: Str) -> Bool { field(status, "VmSize") is not none }

// A thread stops being asleep as soon as it's woken, even if it has yet to run.
pub fn is_asleep(status: Str) -> Bool { field(status, "State")?.starts_with("S") == true }

pub fn parse_counters(status: Str, schedstat: Str?) -> Counters? {
  Counters {
    voluntary: try size_of(try field(status, "voluntary_ctxt_switches")),
    involuntary: try size_of(try field(status, "nonvoluntary_ctxt_switches")),
    cpu_ns: if schedstat is some(text) { try size_of(try text.words().first()) } else { none },
  }
}

// The name, in parentheses before the state and the parent, may itself have any characters.
pub fn parse_parent(stat: Str) -> Int? {
  (_, after_name) = stat.cut_last(')')
  (try (try after_name).words().get(1)).parse_digits(10)
}

// Processors number their system calls differently.
pub type Numbering = x86_64 | generic

pub table numbering_of(machine: Str) -> Numbering? {
  "x86_64"                                => :x86_64
  "aarch64" or "riscv64" or "loongarch64" => :generic
  else                                    => none
}

fn wait_in(numbering: Numbering, call: Int, first_argument: Int) -> Wait {
  match (numbering, call) {
    // epoll_wait, epoll_pwait, epoll_pwait2
    (:x86_64, 232 | 281 | 441) | (:generic, 22 | 441) => :epoll(first_argument)
    // read, readv, accept, accept4
    (:x86_64, 0 | 19 | 43 | 288) | (:generic, 63 | 65 | 202 | 242) => :input(first_argument)
    // recvfrom, recvmsg, recvmmsg
    (:x86_64, 45 | 47 | 299) | (:generic, 207 | 212 | 243) => :input(first_argument)
    // splice, tee, vmsplice, preadv2
    (:x86_64, 275 | 276 | 278 | 327) | (:generic, 76 | 77 | 75 | 286) => :input(first_argument)
    // poll, select, pselect6, ppoll
    (:x86_64, 7 | 23 | 270 | 271) | (:generic, 72 | 73) => :poll
    (:x86_64, 202) | (:generic, 98) => :futex
    else => :other(call)
  }
}

// Whether the wait is in open, openat or openat2.
pub fn is_opening(wait: Wait, numbering: Numbering) -> Bool {
  (numbering, wait) is (:x86_64, :other(2 | 257 | 437)) | (:generic, :other(56 | 437))
}

// Parses a thread's syscall file, which has "running", or a call's number and its arguments. The
// number is -1 for a thread that's blocked outside any call.
pub fn parse_wait(syscall: Str, numbering: Numbering) -> Wait? {
  if syscall.trim() == "running" { return :running }
  call = try syscall.words().first()
  wait_in(numbering, try call.to_int(), try parse_first_argument(syscall))
}

// A descriptor is a C int, so the upper half of its register means nothing, and is left out.
pub fn parse_first_argument(syscall: Str) -> Int? {
  (try (try syscall.words().get(1)).strip_prefix("0x")).last_bytes(8).parse_digits(16)
}

// One descriptor that's registered with an epoll instance.
pub data Registration { descriptor: Int, events: Int, inode: Text }

// What a descriptor's fdinfo file says.
pub data Descriptor {
  mount: Int,
  inode: Text,  // In decimal. It's only compared and shown, and may be too large for an Int.
  kind: Kind = :file,
  can_read: Bool = true,
}

// All but a `file` have the same inode, so that doesn't tell them apart.
pub type Kind =
  | file  // also a pipe or a socket
  | eventfd(id: Int)
  | epoll(List<Registration>)
  | anonymous  // such as a timerfd

fn decimal_of_hex(digits: [u8]) -> Text? {
  high = if digits.size > 8 { try digits[..digits.size - 8].parse_digits(16) } else { 0 }
  low = try digits.last_items(8).parse_digits(16)
  "{(u64(try u32.of(high)) << 32) | u64(try u32.of(low))}"
}

// Parses "tfd: 6 events: 19 data: 6 pos:0 ino:1c9d sdev:c".
fn parse_registration(line: Str) -> Registration? {
  words = line.replace(":", " ")
  ["tfd", descriptor, "events", events, "data", _, "pos", _, "ino", inode, ..] =
    words.words().list() else return none

  Registration {
    descriptor: try descriptor.parse_digits(10),
    events: try events.parse_digits(16),
    inode: try decimal_of_hex(inode),
  }
}

const anonymous_marks = ["eventfd-count", "clockid", "sigmask", "inotify", "fanotify"]

fn parse_kind(fdinfo: Str) -> Kind? {
  var registrations = List<Registration>()
  for line in fdinfo.split('\n') {
    if line.starts_with("tfd:") { registrations.push(try parse_registration(line)) }
  }

  if not registrations.is_empty() { return :epoll(registrations) }
  if field(fdinfo, "eventfd-id") is some(id) { return :eventfd(try id.parse_digits(10)) }
  if anonymous_marks.any(mark => fdinfo.contains("\n{mark}")) { :anonymous } else { :file }
}

const cannot_read = 0o1 | 0o10_000_000  // O_WRONLY, O_PATH

pub fn parse_descriptor(fdinfo: Str) -> Descriptor? {
  flags = try (try field(fdinfo, "flags")).parse_digits(8)
  Descriptor {
    mount: try (try field(fdinfo, "mnt_id")).parse_digits(10),
    inode: try field(fdinfo, "ino"),
    kind: try parse_kind(fdinfo),
    can_read: (flags & cannot_read) == 0,
  }
}
