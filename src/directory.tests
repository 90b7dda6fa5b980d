fn pacific() -> List<Entry> {
  [
    Entry { kind: :prefix, sign: CallSign("K"), destination: "USA" },
    Entry { kind: :prefix, sign: CallSign("KH6"), destination: "HAWAII" },
    Entry { kind: :prefix, sign: CallSign("KH6AB"), destination: "MAUI" },
    Entry { kind: :exception, sign: CallSign("KH6AB"), destination: "DARC" },
  ]
}

test "exceptions and then longer prefixes win, in whatever order they were entered" {
  entries = each(pacific(), pacific().reversed())
  for (call, destination) in [
    ("K1ABC", "USA"),
    ("KH", "USA"),
    ("KH6", "HAWAII"),
    ("KH6/S51AB", "HAWAII"),
    ("KH6AB", "DARC"),
    ("KH6ABC", "MAUI"),
  ] {
    expect look_up(entries, CallSign(call))?.destination == destination
  }
}

expect look_up(pacific(), CallSign("OK1KH")) is none
expect look_up([], CallSign("K")) is none
