// These tests run the real main on a simulated network, disk and clock.
import server/scenarios {
  checkpoint, power_loss, send_sigterm, set_disk_fault, start, wait, write_bytes, write_bytes_until,
}

with scenarios

fn with_server(scene: fn()) {
  scenarios.run(main, settings: ["serve", "--listen", "127.0.0.1:8090", "--data", "data"], scene)
}

// Sends text on the named connection, which stays open, and returns what arrives within a second.
fn send(connection: Str, text: Str) -> Text {
  write_bytes(connection, text, 1s).bytes().utf8_lossy()
}

fn put(name: Str, number: Int, events: Str) -> Text {
  send("engineer", "PUT {name} {number}\n{events}END\n")
}

test "a trace's chunks are added in order, and each only once" {
  with_server(() => {
    expect put("boot", 1, "") == "ERR gap\n"
    expect put("boot", 0, "wakeup 100 7\n") == "OK\n"
    expect put("boot", 0, "wakeup 100 7\n") == "ERR exists\n"
    expect put("boot", 2, "") == "ERR gap\n"
    expect put("boot", 1, "") == "OK\n"
    expect put("other", 0, "") == "OK\n"
  })
}

test "a bad line closes the connection, and its chunk isn't added" {
  with_server(() => {
    (text, expected) = each(
      ("HELLO\nPUT boot 0\nEND\n", "ERR malformed\n"),
      ("PUT boot 0\nwakeup 1 7\nyawn 2 7\nEND\n", "ERR malformed\n"),
      ("PUT boot 0\n{"x".repeat(300)}\nEND\n", "ERR too_large\n"),
    )
    reply = write_bytes_until("stranger", text, 20s, _ => false)
    expect reply.bytes() == expected.bytes
    expect reply.is_closed()
    expect put("boot", 0, "") == "OK\n"
  })
}

test "a confirmed chunk survives a power failure and a shutdown" {
  with_server(() => {
    expect put("boot", 0, "wakeup 100 7\n") == "OK\n"
    power_loss()
    start([])
    expect send("second", "PUT boot 1\nEND\n") == "OK\n"

    since = checkpoint()
    send_sigterm()
    expect since.exit_codes() == [0]
    start([])
    expect send("third", "PUT boot 1\nEND\n") == "ERR exists\n"
  })
}

test "a chunk that can't be saved isn't confirmed" {
  with_server(() => {
    set_disk_fault(:full)
    expect write_bytes("engineer", "PUT boot 0\nEND\n", 30s).bytes() == "ERR unavailable\n"
    set_disk_fault(:ok)
    wait(10s)
    expect put("boot", 0, "") == "OK\n"
  })
}
