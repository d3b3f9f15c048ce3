// Sends jobs through a Unix socket or a loopback port, with a connection for each.
import io
import net
import sockets
import tasks
import unix
import ./endpoints { Family, Holdings, TcpSocket, UnixSocket }
import ./problem { Problem }
import ./service
import ./watchers { Object }

// A Unix socket's `bound` has the paths of its listeners, as the service wrote them.
type Address = unix(path: Path, bound: List<Text>) | tcp(port: net.Port, family: Family)

pub type SocketEntry {
  pub readonly objects: List<Object>,
  address: Address,
  expects_reply: Bool,
  connection: net.Conn? = none,  // It's open for as long as the job is running.
  known_clients: Set<Text> = Set(),
  has_reached_service: Bool = false,
}

// These read this program's own tables, since that's the network namespace that it connects in.
fn read_unix_sockets() -> List<UnixSocket> {
  table = service.read_if_present("/proc/{Process.pid()}/net/unix") else return []
  endpoints.parse_unix(table)
}

fn read_tcp_sockets() -> List<TcpSocket> {
  var found = List<TcpSocket>()
  for name in ["tcp", "tcp6"] {
    // A kernel without IPv6 has no tcp6.
    table = service.read_if_present("/proc/{Process.pid()}/net/{name}") else continue
    found.append(endpoints.parse_tcp(table))
  }

  found
}

pub fn SocketEntry.at_path(path: Path, expects_reply: Bool, holdings: Holdings) -> SocketEntry {
  real_path = io.real_path(path) catch e { fail Problem { message: e.unquoted() } }
  listeners = endpoints.unix_listeners(read_unix_sockets(), real_path)
  objects = holdings.listeners(listeners.map(listener => listener.inode))
    else fail Problem { message: "the service isn't the only listener at {path}, or isn't one" }
  SocketEntry { objects, address: :unix(path, listeners.map(each => each.path)), expects_reply }
}

pub fn SocketEntry.at_port(port: net.Port, expects_reply: Bool, holdings: Holdings) -> SocketEntry {
  all = read_tcp_sockets()
  number = port.number()
  family: Family = if endpoints.tcp_listeners(all, number, :ipv4).is_empty() {
    :ipv6
  } else {
    :ipv4
  }

  objects = holdings.listeners(endpoints.tcp_listeners(all, number, family)) else fail Problem {
    message: "the service isn't the only listener on loopback port {number}, or isn't one",
  }

  SocketEntry { objects, address: :tcp(port, family), expects_reply }
}

fn Address.connect(self) -> net.Conn {
  match self {
    :unix(path, _) => net.connect_at(path)
    :tcp(port, :ipv4) => net.connect("127.0.0.1", port)
    // A listener on :: takes IPv4 too, which is the only way in if loopback has no IPv6 address.
    :tcp(port, :ipv6) => net.connect("::1", port) catch _ { net.connect("127.0.0.1", port) }
  }
}

// Returns a mark for each connection that can be seen.
fn Address.clients(self) -> Set<Text> {
  match self {
    :unix(_, bound) =>
      Set.of(read_unix_sockets().filter(each => bound.has(each.path)).map(each => each.inode))
    :tcp(port, _) => endpoints.tcp_clients(read_tcp_sockets(), port.number())
  }
}

pub fn SocketEntry.start_watching_traffic(edit self) { @known_clients = @address.clients() }

pub fn SocketEntry.saw_other_traffic(self) -> Bool {
  // The table doesn't say whose a Unix connection is, so an unfinished job's own is allowed for.
  own = if @address is :unix(_, _) and @connection is not none { 1 } else { 0 }
  @address.clients().difference(@known_clients).size > own
}

// The table goes on listing a listener's path after the file has been replaced, so only a
// connection shows where the path leads. Its far end is listed with the path of the listener that
// took it.
fn SocketEntry.confirm_connection(self) {
  :unix(path, _) = @address else return

  // The table is read in pieces, so one look can miss a row.
  for _ in 0..3 {
    // Every connection that's still to be accepted has the inode 0.
    if @address.clients().any(inode => inode == "0" or not @known_clients.has(inode)) { return }
  }

  fail Problem { message: "{path} leads to a listener that isn't the service's" }
}

pub fn SocketEntry.send_job(edit self, job: [u8]) {
  require @connection is none

  connection = @address.connect() catch e { fail Problem { message: "couldn't connect: {e}" } }
  if not @has_reached_service { @confirm_connection() }
  @has_reached_service = true
  if Sockets.local_address(connection)?.endpoint() is some(own) { @known_clients.add("{own.port}") }
  connection.add(job) catch e { fail Problem { message: "couldn't send a job: {e}" } }
  if not @expects_reply { Net.shutdown(connection) }
  @connection = connection
}

// Reads until the service closes the connection, and returns false if the deadline comes first. It
// hangs up only once the reply has begun, since many servers abandon a job whose client has gone.
pub fn SocketEntry.await_job(edit self, deadline: MonotonicTime) -> Bool {
  while @connection is some(connection) {
    time_left = deadline - Clock.monotonic()
    if time_left <= 0s { return false }
    var reply = List<u8>()
    match tasks.limit_waits(time_left, () => Net.read(connection, edit reply, 65_536)) {
      :ok(_) => Net.shutdown(connection)
      :timed_out | :canceled => return false
      :closed | :malformed => @connection = none  // A reset ends the job too.
    }
  }

  true
}
