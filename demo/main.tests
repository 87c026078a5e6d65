import system { FakeDisk, FakeEnv, FakeLog, FakeStdout }

// Returns the exit code and what was printed. The disk has one script on it.
fn demo(arguments: List<Text>, script: Str = "") -> (Int, Text) {
  var stdout = FakeStdout.new(), disk = FakeDisk.new()
  disk.files["mine.txt"] = copy script.bytes
  code = with Console = edit stdout,
      Log = FakeLog.new(),
      Env = FakeEnv { arguments },
      Fs, Disk, FileInfo, FileControl = edit disk {
    main()
  }

  (code, stdout.out.utf8_lossy())
}

test "the tour's races go as its comments say" {
  comparison = multikernel.compare(machine_with(4), Script.parse(tour))
  for run in [comparison.fitted, comparison.direct] {
    expect run.outcomes[6] is some(older) and older.reply is :done and older.retries == 0
    expect run.outcomes[7] is some(younger)
      and younger.reply is :no_such_handle
      and younger.retries == 1
    expect run.outcomes[8] is some(lookup)
      and lookup.reply is :no_such_handle
      and lookup.latency() > 20
    expect run.outcomes[10] is some(second) and second.reply is :handle(_) and second.retries == 1
  }
}

test "with no arguments it shows the tour, a tree and the scaling" {
  (code, printed) = demo([])
  expect code == 0 and printed.contains("kill editor") and printed.contains("\n0 -> ")
  expect printed.contains("     64   2620   7580\n")
}

test "it shows a workload that replicas win, and one that locks win" {
  (_, printed) = demo([])
  for (title, elapsed) in [
    ("Replicas win", [4880, 7680, 52_240, 52_240]),
    ("Locks win", [14_920, 14_960, 9960, 40]),
  ] {
    table = printed.cut_text(title).1 else panic("the demo has that title")
    for way, row in table.lines()[2..6] { expect row.ends_with(" {elapsed[way]}") }
  }
}

test "it runs a script of your own, unless that has a mistake" {
  (code, printed) = demo(["mine.txt"], "31: mine = spawn\n0: list mine")
  expect code == 0 and printed.contains("p31.0")
  expect demo(["mine.txt"], "32: spawn") == (1, "")
  expect demo(["mine.txt", "more.txt"]) == (2, "")
}
