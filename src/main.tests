// These tests run the real main on a simulated network and clock.
import server/scenarios { checkpoint, send_sigterm, wait, write_bytes }

const ready = "\{\"type\":\"ready\"}\n"

fn with_server(scenario: fn()) {
  scenarios.run(main, settings: ["--listen", "127.0.0.1:8090"], scenario)
}

// Sends text on the named connection, which stays open, and returns what arrives within a second.
fn send(connection: Str, text: Str) -> Text {
  write_bytes(connection, text, 1s).bytes().utf8_lossy()
}

fn error_line(reason: Str) -> Text { "\{\"type\":\"error\",\"reason\":\"{reason}\"}\n" }

fn done_line(samples: Int) -> Text { "\{\"type\":\"done\",\"samples\":{samples}}\n" }

test "a connection carries one run after another" with scenarios {
  with_server(() => {
    expect send("a", "run 10 65535 1\n") == ready
    expect send("a", "signal 7 7 7\r\nsignal 7\n") == ""
    expect send("a", "end\n") == done_line(4)
    expect send("a", "run 10 65535 1\nend\n") == ready + done_line(0)
  })
}

test "a refused line closes the connection" with scenarios {
  with_server(() => {
    (lines, answer) = each(
      ("hello\n", error_line("unknown command")),
      ("signal 1\n", error_line("no run is in progress")),
      ("end\n", error_line("no run is in progress")),
      ("run 10 99 1\nrun 10 99 1\n", ready + error_line("a run is already in progress")),
      ("expect 1 1 a\n", error_line("no run is in progress")),
      (
        "run 10 99 1\nexpect 1 1 a\nexpect 2 1 a\n",
        ready + error_line("that name is already in the table"),
      ),
      (
        "run 10 99 1\nsignal 1\nexpect 1 1 a\n",
        ready + error_line("the table must come before the signal"),
      ),
      ("signal{" 1".repeat(33_000)}\n", error_line("a line may have at most 65536 bytes")),
    )
    reply = write_bytes("a", lines + "run 10 99 1\n", 1s)
    expect reply.bytes().utf8_lossy() == answer
    expect reply.is_closed()
  })
}

test "a client may be silent for ten minutes" with scenarios {
  with_server(() => {
    expect send("a", "run 10 65535 1\n") == ready
    wait(9m)
    expect send("a", "end\n") == done_line(0)
    wait(10m)
    expect send("a", "") == error_line("the connection was idle for too long")
  })
}

test "a shutdown doesn't wait for an idle client" with scenarios {
  with_server(() => {
    expect send("a", "run 10 65535 1\n") == ready
    since = checkpoint()
    send_sigterm()
    expect since.exit_codes() == [0]
    expect checkpoint().at - since.at < 1000
    expect send("a", "") == error_line("the server is shutting down")
  })
}
