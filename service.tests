test "a batch begins by remembering only the short labels that have a term" {
  var service = Service.new("shop", Limits {}, StreamId(0), Hasher.new(1))
  var steady = Steady.new(), alerts = List<Alert>()
  (too_long, longest) = ("b".repeat(65), "b".repeat(64))
  labels = [
    Label { name: "0", value: "a" },
    Label { name: "1", value: "new" },
    Label { name: "2", value: too_long },
    Label { name: "3", value: longest },
  ]

  _ = service.admit([labels[0], labels[2], labels[3]], none, 1, edit alerts)
  service.begin_batch(labels, edit steady)

  // The three terms took the first three bits, in order of name.
  expect steady.positions == 0b1001 and steady.code == Code { low: 0b101 << 8 }
}
