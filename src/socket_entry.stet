// Sends jobs through a Unix socket or a loopback port, with a connection for each.
import io
import net
import sockets
import tasks
import unix
import ./endpoints { Family, Holdings, TcpSocket, UnixSocket }
import ./problem { Problem }
import ./service
import ./watchers { Object }

// A Unix socket's `bound` has the paths of its listeners, as the service wrote them.
type Address =
  | unix(path: Path, bound: List<Text>, service_processes: List<Int>)
  | tcp(port: net.Port, family: Family)

// A mark for each listener that decides where a connection goes, and for each connection.
data Occupants { listeners: Set<Text>, clients: Set<Text> }

// An address at which the service held every listener, when `listeners` were the ones there.
data Checked { address: Address, objects: List<Object>, listeners: Set<Text> }

pub type SocketEntry {
  checked: Checked,
  expects_reply: Bool,
  connection: net.Conn? = none,  // It's open for as long as the job is running.
  known: Occupants = Occupants { listeners: Set(), clients: Set() },
  has_reached_service: Bool = false,
}

// These read this program's own tables, since that's the network namespace that it connects in.
fn read_unix_sockets() -> List<UnixSocket> {
  table = service.read_if_present("/proc/{Process.pid()}/net/unix") else return []
  endpoints.parse_unix(table)
}

fn read_tcp_sockets() -> List<TcpSocket> {
  var found = List<TcpSocket>()
  for name in ["tcp", "tcp6"] {
    // A kernel without IPv6 has no tcp6.
    table = service.read_if_present("/proc/{Process.pid()}/net/{name}") else continue
    found.append(endpoints.parse_tcp(table))
  }

  found
}

// The file is marked too, since a listener that was bound elsewhere can be renamed over it.
fn unix_listener_marks(path: Path, sockets: [UnixSocket]) -> Set<Text> {
  real_path = io.real_path(path) catch e {
    if e.reason is :missing { return Set() }
    fail Problem { message: e.unquoted() }
  }

  file = io.stat(path) catch e { fail Problem { message: e.unquoted() } }
  var marks = Set.of(endpoints.unix_listeners(sockets, real_path).map(each => each.inode))
  if file is some(found) { marks.add("file {found.inode}") }
  marks
}

fn tcp_listener_marks(port: net.Port, sockets: [TcpSocket]) -> Set<Text> {
  Set.of(Family.all.flat_map(family => endpoints.tcp_listeners(sockets, port.number(), family)))
}

fn check_path(path: Path, holdings: Holdings) -> Checked {
  real_path = io.real_path(path) catch e { fail Problem { message: e.unquoted() } }
  all = read_unix_sockets()
  listeners = endpoints.unix_listeners(all, real_path)
  objects = holdings.listeners(listeners.map(listener => listener.inode))
    else fail Problem { message: "the service isn't the only listener at {path}, or isn't one" }
  holdings.refuse_outsiders(objects, "{path}")
  address: Address = :unix(path, listeners.map(each => each.path), holdings.tables.keys())
  Checked { address, objects, listeners: unix_listener_marks(path, all) }
}

fn check_port(port: net.Port, holdings: Holdings) -> Checked {
  all = read_tcp_sockets()
  number = port.number()
  family: Family = if endpoints.tcp_listeners(all, number, :ipv4).is_empty() {
    :ipv6
  } else {
    :ipv4
  }

  objects = holdings.listeners(endpoints.tcp_listeners(all, number, family)) else fail Problem {
    message: "the service isn't the only listener on loopback port {number}, or isn't one",
  }

  holdings.refuse_outsiders(objects, "loopback port {number}")
  Checked { address: :tcp(port, family), objects, listeners: tcp_listener_marks(port, all) }
}

pub fn SocketEntry.at_path(path: Path, expects_reply: Bool, holdings: Holdings) -> SocketEntry {
  SocketEntry { checked: check_path(path, holdings), expects_reply }
}

pub fn SocketEntry.at_port(port: net.Port, expects_reply: Bool, holdings: Holdings) -> SocketEntry {
  SocketEntry { checked: check_port(port, holdings), expects_reply }
}

pub fn SocketEntry.objects(self) -> List<Object> { @checked.objects }

// Whether the listeners were still those that were checked, when the watch for traffic started.
pub fn SocketEntry.is_checked(self) -> Bool { @known.listeners == @checked.listeners }

// Fails unless the service holds the listeners that are there now.
pub fn SocketEntry.check_again(edit self, holdings: Holdings) {
  @checked = match @checked.address {
    :unix(path, _, _) => check_path(path, holdings)
    :tcp(port, _) => check_port(port, holdings)
  }

  @known.listeners = @checked.listeners
  @has_reached_service = false
}

fn Address.connect(self) -> net.Conn {
  match self {
    :unix(path, _, _) => net.connect_at(path)
    :tcp(port, :ipv4) => net.connect("127.0.0.1", port)
    // A listener on :: takes IPv4 too, which is the only way in if loopback has no IPv6 address.
    :tcp(port, :ipv6) => net.connect("::1", port) catch _ { net.connect("127.0.0.1", port) }
  }
}

fn Address.occupants(self) -> Occupants {
  match self {
    :unix(path, bound, _) => {
      all = read_unix_sockets()
      clients = Set.of(all.filter(each => bound.has(each.path)).map(each => each.inode))
      Occupants { listeners: unix_listener_marks(path, all), clients }
    }
    :tcp(port, _) => {
      all = read_tcp_sockets()
      clients = endpoints.tcp_clients(all, port.number())
      Occupants { listeners: tcp_listener_marks(port, all), clients }
    }
  }
}

pub fn SocketEntry.start_watching_traffic(edit self) { @known = @checked.address.occupants() }

pub fn SocketEntry.saw_other_traffic(self) -> Bool {
  // The table doesn't say whose a Unix connection is, so an unfinished job's own is allowed for.
  own = if @checked.address is :unix(_, _, _) and @connection is not none { 1 } else { 0 }
  @checked.address.occupants().clients.difference(@known.clients).size > own
}

// The kernel takes a socket out of its table a moment before it tells the other end.
const time_to_close = 100ms

// The table goes on listing a listener's path after the file has been replaced, so only a
// connection shows where the path leads. Its far end is listed with the path of the listener that
// took it. Returns false if the service has closed that end already.
fn SocketEntry.confirm_connection(self, connection: net.Conn) -> Bool {
  :unix(path, bound, service_processes) = @checked.address else return true

  // The table is read in pieces, so one look can miss a row.
  for _ in 0..3 {
    // Every connection that's still to be accepted has the inode 0.
    if @checked.address.occupants().clients
        .any(inode => inode == "0" or not @known.clients.has(inode)) {
      return true
    }
  }

  // An end that has closed isn't listed, but the connection still knows its listener's path, unless
  // that was relative, and which process began to listen. That may be a supervisor.
  if tasks.limit_waits(time_to_close, () => Net.wait_for_close(connection)) is :closed {
    if Sockets.peer_address(connection) is some(:path(reached)) {
      if bound.has(reached) { return false }
    } else if Sockets.peer_credentials(connection) is :known(peer)
        and service_processes.has(peer.process) {
      return false
    } else {
      fail Problem {
        message: "the service closed the connection too soon to tell whose listener {path} leads to",
      }
    }
  }

  fail Problem { message: "{path} leads to a listener that isn't the service's" }
}

pub fn SocketEntry.send_job(edit self, job: [u8]) {
  require @connection is none
  proved require @is_checked()

  connection = @checked.address.connect() catch e {
    fail Problem { message: "couldn't connect: {e}" }
  }

  if not @has_reached_service { @has_reached_service = @confirm_connection(connection) }
  if Sockets.local_address(connection)?.endpoint() is some(own) { @known.clients.add("{own.port}") }

  // A service may hang up without reading the job. The connection was then all that it needed.
  if @has_reached_service {
    connection.add(job) catch e {
      if e.cause is not :gone { fail Problem { message: "couldn't send a job: {e}" } }
    }
  }

  if not @expects_reply { Net.shutdown(connection) }
  @connection = connection
}

// Reads until the service closes the connection, and returns false if the deadline comes first. It
// hangs up only once the reply has begun, since many servers abandon a job whose client has gone.
pub fn SocketEntry.await_job(edit self, deadline: MonotonicTime) -> Bool {
  while @connection is some(connection) {
    time_left = deadline - Clock.monotonic()
    if time_left <= 0s { return false }
    var reply = List<u8>()
    match tasks.limit_waits(time_left, () => Net.read(connection, edit reply, 65_536)) {
      :ok(_) => Net.shutdown(connection)
      :timed_out | :canceled => return false
      :closed | :malformed => @connection = none  // A reset ends the job too.
    }
  }

  true
}
