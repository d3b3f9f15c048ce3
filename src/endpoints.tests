import ./watchers { Watcher }

const tcp_table = """
    sl  local_address rem_address   st tx_queue rx_queue tr tm->when retrnsmt   uid  timeout inode
     0: 00000000:1F90 00000000:0000 0A 00000000:00000000 00:00000000 00000000     0        0 31 1
     1: 0100007F:1F90 00000000:0000 0A 00000000:00000000 00:00000000 00000000     0        0 32 1
     2: 0500000A:1F90 00000000:0000 0A 00000000:00000000 00:00000000 00000000     0        0 33 1
     3: 0100007F:1F90 0100007F:C000 01 00000000:00000000 00:00000000 00000000     0        0 34 1
     4: 0100007F:C001 0100007F:1F90 06 00000000:00000000 03:00000F00 00000000     0        0 0 3
     5: 0500000A:C002 0600000A:1F90 01 00000000:00000000 00:00000000 00000000     0        0 35 1
  """

const unix_table = """
  Num       RefCount Protocol Flags    Type St Inode Path
  00000000ffd7b1a9: 00000003 00000000 00000000 0001 03  3223
  00000000ffd7b1a9: 00000002 00000000 00010000 0001 01    41 /run/live copy/app.sock
  00000000ffd7b1a9: 00000003 00000000 00000000 0001 03    42 /run/live copy/app.sock
  00000000ffd7b1a9: 00000002 00000000 00010000 0001 01    43 app.sock
  00000000ffd7b1a9: 00000002 00000000 00010000 0005 01    44 /run/packets/app.sock
  """

const mountinfo = """
  28 32 0:6 / /dev rw,relatime shared:2 - devtmpfs devtmpfs rw
  29 28 0:300 / /dev/shm rw - tmpfs tmpfs rw
  30 1 0:40 / /home rw - btrfs /dev/vdb rw
  71 70 0:300 / /dev/shm rw - tmpfs tmpfs rw
  """

fn holding(files: [(Int, Str)]) -> Holdings {
  table = Map.of_pairs(
    List.filled_by(
      files.size,
      number => (number, Descriptor { mount: files[number].0, inode: files[number].1 }),
    )
  )
  Holdings { tables: Map.of_pairs([(1, table), (2, table)]), mounts: parse_mounts(mountinfo) }
}

test "a port's listeners are those that loopback reaches" {
  expect tcp_listeners(parse_tcp(tcp_table), 8080, :ipv4) == ["31", "32"]
  expect tcp_listeners(parse_tcp(tcp_table), 8080, :ipv6).is_empty()
  expect tcp_listeners(parse_tcp(tcp_table), 8081, :ipv4).is_empty()
}

test "a listener on IPv6 is reached through ::1, unless its address is IPv4's loopback" {
  (address, family) = each(
    ("00000000000000000000000000000000", some(Family.ipv6)),
    ("00000000000000000000000001000000", some(Family.ipv6)),
    ("0000000000000000FFFF00000100007F", some(Family.ipv4)),
    ("000080FE000000000000000001000000", none),
  )
  sockets = parse_tcp("0: {address}:1F90 {"0".repeat(32)}:0000 0A 0:0 0:0 0 0 0 36 1")
  expect Family.all.first_where(each => tcp_listeners(sockets, 8080, each) == ["36"]) == family
}

test "a port's clients are seen from either end, but not those of another host's" {
  expect tcp_clients(parse_tcp(tcp_table), 8080).keys() == ["49152", "49153"]
}

test "a socket's path matches exactly, or else by its file name" {
  sockets = parse_unix(unix_table)
  expect unix_listeners(sockets, "/run/live copy/app.sock").map(each => each.inode) == ["41"]
  expect unix_listeners(sockets, "/srv/app.sock").map(each => each.inode) == ["41", "43"]
  expect unix_listeners(sockets, "/srv/other.sock").is_empty()
}

test "the service has to hold every listener that a job could reach" {
  holdings = holding([(14, "31"), (14, "32"), (28, "33")])
  expect holdings.listeners(["31", "32"]) == [:file(14, "31"), :file(14, "32")]
  expect holdings.listeners(["31", each("30", "33")]) is none
  expect holdings.listeners([]) is none
}

test "a pipe isn't taken for a file with the same inode on another device" {
  shm = 0x10_002c  // 0:300
  expect holding([(28, "3"), (29, "3")]).pipe(shm, 3) == [:file(29, "3")]
  expect holding([(28, "3"), (14, "3")]).pipe(shm, 3) is none
  expect holding([(30, "3")]).pipe(77, 3) == [:file(30, "3")]
}

test "an outsider is refused if it waits on the entry, through any mount of the same device" {
  (entry_mount, mount, inode, is_refused) = each(
    (29, 29, "3", true),
    (29, 71, "3", true),
    (14, 14, "3", true),
    (29, 29, "4", false),
    (29, 28, "3", false),
    (29, 14, "3", false),
  )

  watcher = Watcher { thread: 8, process: 7, descriptor: 0, manner: :blocking }
  holdings = Holdings {
    ..holding([]),
    outsiders: [Watched { object: :file(mount, inode), watchers: [watcher] }],
  }

  if is_refused {
    expect holdings.refuse_outsiders([:file(entry_mount, "3")], "p") fails Problem { .. }
  } else {
    holdings.refuse_outsiders([:file(entry_mount, "3")], "p")
  }
}
