with main

test "the towns are shown, q quits, and the terminal is put back" {
  run_as_written()  // If the q were lost, the program would rightly keep running.
  Stdin.after(1s, "q")
  expect main() == 0 and Terminal.mode is :normal
  expect Stdout.out.contains("Norcia")
}

test "Ctrl-C isn't a success" {
  run_as_written()
  Stdin.after(1s, "\x03")
  expect main() == 130
}

test "the terminal is put back after SIGTERM" {
  run_as_written()
  Signals.after(1s, :term)
  _ = main()
  expect Terminal.mode is :normal and Signals.exit_signal == :term
}

test "it says so if there's no terminal" {
  Terminal.attached = false
  expect main() == 1 and has_logged("can't use the terminal")
}

test "a name can be pasted" {
  run_as_written()
  Stdin.after(1s, "rn\x1b[200~Old Baratta\x1b[201~\rq")
  expect main() == 0 and saved_text().contains(`"name": "Old Baratta"`)
}

test "a canceled drag isn't saved, though the keys after Esc were already waiting" {
  run_as_written()
  regraded = prepare_regrade()
  key = each("h", "\x1b[D")
  Stdin.after(1s, "> hlh\x1b{key}{key} ")
  Stdin.after(3s, "\x03")
  expect main() == 130 and saved_text() == regraded
}
