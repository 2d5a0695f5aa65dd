const inputs: [Str; 8] = [
  "w", "\r", "à", "\x1b[A", "\x1bOB", "\x1b[1;2C", "\x1b[<32;86;21M", "\x1b[200~a\x1b[Ab\x1b[201~",
]

test "keys, clicks and pastes come out whole, in order and one at a time" (choices: List<u8>) {
  typed = choices.map(choice => inputs[choice % inputs.size])
  var backlog = Backlog {}
  backlog.add(typed.join(""))
  for input in typed {
    expect backlog.next(4096) is some(event) and event == input.bytes
  }

  expect backlog.next(4096) is none
}

test "Esc, or the start of a key, isn't held back" {
  start = each("\x1b", "\x1b[1;")
  var backlog = Backlog {}
  backlog.add("w{start}")
  _ = backlog.next(4096)
  expect backlog.next(4096) is some(event) and event == start.bytes
}

test "an arrow that follows Esc isn't split" {
  var backlog = Backlog {}
  backlog.add("\x1b\x1b[Aw")
  while backlog.next(4096) is some(event) {
    expect event.has('[') == event.contains("\x1b[A") and event.has('A') == event.has('[')
  }
}
