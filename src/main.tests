// Requests, replies and options. The tests of the whole command for each other rule are in scenes/.
import server/scenarios {
  CommandResult, becomes_true, check_all_or_nothing, check_concurrent, run_command, start_command,
  wait,
}
import ./scenes/helpers { layout, lines, with_store }

with scenarios

// Runs a scene with the real main, on a simulated machine that has an empty disk.
pub fn with_machine(scene: fn()) { scenarios.run(main, autostart: false, scene) }

test "edits are confirmed or refused, line by line" {
  with_store(() => {
    input = lines([
      "set masa 10", "receive maíz 4", "sell masa 3", "sell masa 8", "", "set sal 1", "remove sal",
      "get sal", "sell sal 1", "steal masa",
    ])
    stdout = lines([
      "1: ok masa 10",
      "2: ok maíz 4",
      "3: ok masa 7",
      "4: refused: only 7 in stock",
      "6: ok sal 1",
      "7: ok sal none",
      "8: ok sal none",
      "9: refused: no such item",
      "10: refused: not a request",
      "11: refused: the input ends in the middle of a line",
    ])
    expect run_command("run s", input: input + "set masa 1")
      == CommandResult { exit_code: 1, stdout }

    expect run_command("list s") == CommandResult { stdout: "masa 7\nmaíz 4\n" }
    expect run_command("get s masa") == CommandResult { stdout: "7\n" }
    expect run_command("get s sal")
      == CommandResult { exit_code: 1, stderr: "stock: no such item\n" }
    expect run_command("check s") == CommandResult { stdout: "ok: 2 items in 1 file\n" }
    expect run_command("ranges s").stdout == lines([
      "FROM     BELOW  FILE        ITEMS     SIZE  TRAFFIC",
      "(start)  (end)  0001.pages      2  1.0 KiB        5",
    ])
  })
}

test "stock with odd keys and quantities goes through a split and an automatic join" {
  with_store(() => {
    most = Int.max_value()
    input = lines([
      "# delivery",
      "",
      "receive maíz 4",
      "set Masa {most}",
      "receive Masa 1",
      "set masa 10",
      "set sal 2",
      "sell sal 2",
      "remove chile",
      "get chile",
    ])
    stdout = lines([
      "3: ok maíz 4",
      "4: ok Masa {most}",
      "5: refused: the quantity would be too large",
      "6: ok masa 10",
      "7: ok sal 2",
      "8: ok sal 0",
      "9: refused: no such item",
      "10: ok chile none",
      "11: refused: the input ends in the middle of a line",
    ])
    expect run_command("run s", input: input + "set sal 1")
      == CommandResult { exit_code: 1, stdout }

    split = "split 0001.pages at sal into 0002.pages"
    expect run_command("split s --at sal") == CommandResult {
      stdout: lines([
        "1: started {split}",
        "1: ok {split}: copied 0 pages, 0 went stale, edits waited 0 times",
      ]),
    }

    expect run_command("split s --holding sal")
      == CommandResult { exit_code: 1, stdout: "1: refused: the file has fewer than two items\n" }
    expect run_command("get s sal") == CommandResult { stdout: "0\n" }
    expect run_command("get s SAL")
      == CommandResult { exit_code: 1, stderr: "stock: no such item\n" }

    join = "join 0002.pages into 0001.pages"
    expect run_command("run s --max-size 1M", input: "wait\n") == CommandResult {
      stdout: lines([
        "auto: started {join}",
        "auto: ok {join}: copied 1 page, 0 went stale, edits waited 0 times",
        "1: ok",
      ]),
    }

    expect run_command("list s")
      == CommandResult { stdout: "Masa {most}\nmasa 10\nmaíz 4\nsal 0\n" }
  })
}

test "an edit is confirmed without waiting for more input" {
  with_store(() => {
    process = start_command("run s")
    process.type_text("set masa 10\nsell ma")
    expect becomes_true(1s, () => process.stdout() == "1: ok masa 10\n")
    expect run_command("ranges s").exit_code == 0

    process.type_text("sa 1\n")
    expect becomes_true(1s, () => process.stdout().ends_with("2: ok masa 9\n"))
    process.signal(:kill)
    expect run_command("get s masa").stdout == "9\n"
  })
}

test "whatever fails, a batch is kept whole or not at all" {
  with_store(() => {
    _ = run_command("run s", input: "set masa 1\n")
    check_all_or_nothing("run s", input: "set masa 2\nset sal 3\n", reads: ["list s"])
  })
}

test "ranges counts the edits before it, and their traffic fades between runs" {
  with_store(() => {
    shown = run_command("run s", input: "set masa 1\n".repeat(8) + "ranges\n").stdout
    expect layout(shown) == ["(start) 0001.pages 1"] and shown.ends_with(" 8\n")
    wait(21m)
    expect run_command("ranges s").stdout.ends_with(" 2\n")
  })
}

test "options are explained, and wrong ones are refused" {
  with_store(() => {
    expect run_command("run --help").stdout.contains("split files over this size")
    for options in ["--max-size 0", "--max-size big", "--step 0", "--to ..", "--to nowhere"] {
      expect run_command("run s {options}").exit_code == 2
    }

    expect run_command("init t --page-size 1500").exit_code == 2
  })
}

table Concurrent | arguments: Str | input: Str {
  sell           | "run s"        | "sell masa 7\n"
  list           | "list s"       | ""
  split          | "split s"      | ""
  adopt          | "adopt s"      | ""
}

test "two commands at once act as if one ran after the other" (
  first: Concurrent,
  second: Concurrent,
) {
  with_store(() => {
    _ = run_command("run s", input: "set masa 10\nset sal 3\n")
    check_concurrent(
      first.arguments,
      second.arguments,
      reads: ["list s", "check s"],
      first_input: first.input,
      second_input: second.input,
    )
  })
}
