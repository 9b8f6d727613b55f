// These tests run the real main on a simulated machine.
import server/scenarios {
  CommandResult, becomes_true, check_all_or_nothing, check_concurrent, read_file_bytes, run_command,
  start_command, write_file,
}

// Runs a scene on a machine that has an empty store in the folder s.
fn with_store(scene: fn()) {
  scenarios.run(main, autostart: false, () => {
    expect run_command("init s --page-size 1024") == CommandResult {}
    scene()
  })
}

fn lines(texts: [Text]) -> Text { texts.map(text => "{text}\n").join("") }

test "edits are confirmed or refused, line by line" with scenarios {
  with_store(() => {
    input = lines([
      "set masa 10", "receive maíz 4", "sell masa 3", "sell masa 8", "", "set sal 1", "remove sal",
      "get sal", "sell sal 1", "steal masa",
    ])
    stdout = lines([
      "1: ok masa 10",
      "2: ok maíz 4",
      "3: ok masa 7",
      "4: refused: only 7 in stock",
      "6: ok sal 1",
      "7: ok sal none",
      "8: ok sal none",
      "9: refused: no such item",
      "10: refused: not a request",
      "11: refused: the input ends in the middle of a line",
    ])
    expect run_command("run s", input: input + "set masa 1")
      == CommandResult { exit_code: 1, stdout }

    expect run_command("list s") == CommandResult { stdout: "masa 7\nmaíz 4\n" }
    expect run_command("get s masa") == CommandResult { stdout: "7\n" }
    expect run_command("get s sal")
      == CommandResult { exit_code: 1, stderr: "stock: no such item\n" }
    expect run_command("check s") == CommandResult { stdout: "ok: 2 items in 1 file\n" }
    expect run_command("ranges s").stdout == lines([
      "FROM     BELOW  FILE        ITEMS     SIZE  TRAFFIC",
      "(start)  (end)  0001.pages      2  1.0 KiB        5",
    ])
  })
}

test "a missing or damaged store exits with 2" with scenarios {
  with_store(() => {
    expect run_command("list elsewhere").exit_code == 2
    expect run_command("init s").exit_code == 2

    _ = run_command("run s", input: "set masa 10\n")
    var bytes = read_file_bytes("s/0001.pages") else panic("init makes it")
    bytes[10] ^= 1
    write_file("s/0001.pages", bytes)
    stderr = "stock: \"s/0001.pages\" is damaged: page 0 has the wrong checksum\n"
    for command in ["get s masa", "list s", "check s", "run s"] {
      expect run_command(command, input: "sell masa 1\n") == CommandResult { exit_code: 2, stderr }
    }
  })
}

test "an edit is confirmed without waiting for more input" with scenarios {
  with_store(() => {
    process = start_command("run s")
    process.type_text("set masa 10\nsell ma")
    expect becomes_true(1s, () => process.stdout() == "1: ok masa 10\n")
    expect run_command("ranges s").exit_code == 0

    process.type_text("sa 1\n")
    expect becomes_true(1s, () => process.stdout().ends_with("2: ok masa 9\n"))
    process.signal(:kill)
    expect run_command("get s masa").stdout == "9\n"
  })
}

test "whatever fails, a batch is kept whole or not at all" with scenarios {
  with_store(() => {
    _ = run_command("run s", input: "set masa 1\n")
    check_all_or_nothing("run s", input: "set masa 2\nset sal 3\n", reads: ["list s"])
  })
}

table Concurrent | arguments: Str | input: Str {
  sell           | "run s"        | "sell masa 7\n"
  list           | "list s"       | ""
}

test "two commands at once act as if one ran after the other" (
  first: Concurrent,
  second: Concurrent,
) with scenarios {
  with_store(() => {
    _ = run_command("run s", input: "set masa 10\nset sal 3\n")
    check_concurrent(
      first.arguments,
      second.arguments,
      reads: ["list s", "check s"],
      first_input: first.input,
      second_input: second.input,
    )
  })
}
