// Works out which of a service's descriptors a pipe's path, a socket's path or a port leads to.
import ./problem { Problem }
import ./procfs { Descriptor }
import ./watchers { Object, Table, Watched }

// A row of /proc/net/tcp or tcp6. Addresses are left in the kernel's hexadecimal.
pub data TcpSocket {
  address: Text,
  port: Int,
  peer_address: Text,
  peer_port: Int,
  is_listening: Bool,
  inode: Text,
}

fn parse_tcp_row(line: Str) -> TcpSocket? {
  [_, local, peer, state, _, _, _, _, _, inode, ..] = line.words().list() else return none
  (address, some(port)) = local.cut(':') else return none
  (peer_address, some(peer_port)) = peer.cut(':') else return none
  TcpSocket {
    address,
    port: try port.parse_digits(16),
    peer_address,
    peer_port: try peer_port.parse_digits(16),
    is_listening: state == "0A",
    inode,
  }
}

pub fn parse_tcp(table: Str) -> List<TcpSocket> { table.lines().filter_map(parse_tcp_row) }

pub type Family = ipv4 | ipv6

// Says which loopback address reaches a listener at this address, on a little-endian machine.
table family_of(address: Str) -> Family? {
  "00000000" or "0100007F"           => :ipv4
  "0000000000000000FFFF00000100007F" => :ipv4  // ::ffff:127.0.0.1
  "00000000000000000000000000000000" => :ipv6
  "00000000000000000000000001000000" => :ipv6
  else                               => none
}

// Returns the inodes of the listeners that a connection to a loopback port could reach.
pub fn tcp_listeners(sockets: [TcpSocket], port: Int, family: Family) -> List<Text> {
  sockets
    .filter(each => each.is_listening and each.port == port and family_of(each.address) == family)
    .map(each => each.inode)
}

// Returns the port of each client that's connected to `port`. A connection that has closed is still
// listed for a minute, at whichever end closed first.
pub fn tcp_clients(sockets: [TcpSocket], port: Int) -> Set<Text> {
  var clients = Set<Text>()
  for socket in sockets {
    if socket.is_listening { continue }
    if socket.port == port { clients.add("{socket.peer_port}") }
    if socket.peer_port == port and socket.address == socket.peer_address {
      clients.add("{socket.port}")
    }
  }

  clients
}

// A row of /proc/net/unix that has a path. An accepted connection has its listener's.
pub data UnixSocket { path: Text, is_listening: Bool, inode: Text }

fn parse_unix_row(line: Str) -> UnixSocket? {
  // The path comes last, and may have spaces.
  var rest = line, columns = List<Str>()
  for _ in 0..7 {
    (column, after) = rest.trim_start().cut(' ')
    columns.push(column)
    rest = try after
  }

  [_, _, _, flags, "0001", _, inode] = columns else return none
  UnixSocket { path: rest, is_listening: flags == "00010000", inode }
}

// Returns the stream sockets.
pub fn parse_unix(table: Str) -> List<UnixSocket> { table.lines().filter_map(parse_unix_row) }

fn file_name(path: Str) -> Str { path.cut_last('/').1 else path }

// Returns the listeners that the socket file at `real_path` could belong to. The table has each
// path as its owner wrote it, which may be relative or go through a link. So if none is an exact
// match, it could be any that has the same file name.
pub fn unix_listeners(sockets: [UnixSocket], real_path: Str) -> List<UnixSocket> {
  namesakes =
    sockets.filter(each => each.is_listening and file_name(each.path) == file_name(real_path))
  exact = namesakes.filter(each => each.path == real_path)
  if exact.is_empty() { namesakes } else { exact }
}

// A row of a mountinfo file. `device` is "major:minor".
pub data Mount { device: Text, file_system: Text }

pub fn parse_mounts(mountinfo: Str) -> Map<Int, Mount> {
  Map.of_pairs(mountinfo.lines().filter_map(line => {
    [id, _, device, ..] = line.words().list() else return none
    file_system = try (try line.cut_text(" - ").1).words().first()
    (try id.parse_digits(10), Mount { device, file_system })
  }))
}

// Whether stat could give this device number for a file on the mount. Btrfs and overlays make up
// numbers of their own.
fn Mount.could_have(self, device: Int) -> Bool {
  major = (device >> 8) & 0xfff
  minor = (device & 0xff) | ((device >> 12) & 0xf_ff00)
  @device == "{major}:{minor}" or @file_system == "btrfs" or @file_system == "overlay"
}

// What the service has open, and which of that other processes may be asleep on.
pub data Holdings {
  tables: Map<Int, Table>,
  mounts: Map<Int, Mount>,
  outsiders: List<Watched> = [],
}

// Says that one of the service's processes has a descriptor that can read the object.
spec fn Holdings.holds(self, mount: Int, inode: Str) -> Bool {
  any _, table in @tables {
    any _, descriptor in table {
      descriptor.kind is :file
        and descriptor.can_read
        and descriptor.mount == mount
        and descriptor.inode == inode
    }
  }
}

fn Holdings.files(self, inode: Str, is_wanted: fn(Descriptor) -> Bool) -> List<Object> {
  var objects = List<Object>()
  for _, table in @tables {
    for _, descriptor in table {
      if descriptor.kind is :file
          and descriptor.can_read
          and descriptor.inode == inode
          and is_wanted(descriptor) {
        objects.push_unique(:file(descriptor.mount, inode))
      }
    }
  }

  objects
}

// Returns none unless the service holds the named pipe. It's one object for each mount that it was
// opened through.
pub fn Holdings.pipe(self, device: Int, inode: Int) -> List<Object>? {
  claim if result is some(objects) {
    objects.size > 0 and every object in objects {
      object is :file(mount, held)
        and held == "{u64.wrap(inode)}"
        and @holds(mount, held)
        and @mounts.has(mount)
    }
  }

  objects = @files(
    "{u64.wrap(inode)}",
    descriptor => @mounts.get(descriptor.mount) is some(mount) and mount.could_have(device),
  )

  if objects.is_empty() { none } else { objects }
}

// Returns none unless there's a listener and the service holds them all. Otherwise a job could go
// to somebody else, such as a production copy that shares the port.
pub fn Holdings.listeners(self, inodes: [Text]) -> List<Object>? {
  claim if result is some(objects) {
    inodes.size > 0 and objects.size == inodes.size and every at, inode in inodes {
      objects[at] is :file(mount, held)
        and held == inode
        and @holds(mount, inode)
        and not @mounts.has(mount)
    }
  }

  var objects = List<Object>()
  for inode in inodes {
    // Sockets are on a mount of the kernel's own, which mountinfo doesn't list.
    objects.push(try @files(inode, descriptor => not @mounts.has(descriptor.mount)).first())
  }

  if objects.is_empty() { none } else { objects }
}

// A process in another mount namespace reaches the same pipe through a mount of its own.
fn Holdings.is_same_file(self, first: Object, second: Object) -> Bool {
  (first, second) is (:file(first_mount, first_inode), :file(second_mount, second_inode))
    and first_inode == second_inode
    and @mounts.get(first_mount)?.device == @mounts.get(second_mount)?.device
}

// Fails if a process outside the service is waiting on the entry, since it could take the jobs. One
// that only holds it, as a supervisor does, takes none.
pub fn Holdings.refuse_outsiders(self, entry: [Object], name: Str) {
  for outsider in @outsiders {
    if entry.any(object => @is_same_file(object, outsider.object)) {
      fail Problem {
        message: "process {outsider.watchers[0].process} also waits on {name}, "
          + "and could get the jobs. Name it too if it's part of the service",
      }
    }
  }
}
