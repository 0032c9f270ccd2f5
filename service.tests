import ./tables/terms { holds_text }

test "a batch begins by remembering only the short labels that have a term" {
  var service = Service.new("shop", Limits {}, StreamId(0), Hasher.new(1))
  var steady = Steady.new(), alerts = List<Alert>()
  (too_long, longest) = ("b".repeat(65), "b".repeat(64))
  labels = [
    Label { name: "0", value: "a" },
    Label { name: "1", value: "new" },
    Label { name: "2", value: too_long },
    Label { name: "3", value: longest },
  ]

  _ = service.admit([labels[0], labels[2], labels[3]], none, 1, edit alerts)
  service.begin_batch(labels, edit steady)

  // The three terms took the first three bits, in order of name.
  expect steady.positions == 0b1001 and steady.code == Code { low: 0b101 << 8 }
}

test "a service that's rebuilt has the streams that it kept, and nothing of the others" {
  hasher = Hasher.new(1)
  var service = Service.new("shop", Limits { values_per_label: 1 }, StreamId(0), hasher)
  var alerts = List<Alert>()

  // The first stream takes all of a Code's bits, and the only value of `request`.
  names = List.filled_by(130, n => "junk-{n}")
  first = names.map(name => Label { name, value: "x" }) + [Label { name: "request", value: "1" }]
  second = [Label { name: "request", value: "2" }, Label { name: "pod", value: "a" }]
  _ = service.admit(first, none, 7, edit alerts)
  bookmark = service.admit(second, none, 3, edit alerts) else panic("there's room")
  expect service.packed_code(StreamId(3), bookmark) is none

  kept = service.with_only(service.members[1..], hasher)
  [member] = kept.members else panic("one stream was kept")
  expect member.number == 3 and kept.packed_code(StreamId(3), member.bookmark) is not none
  expect kept.labels_of(StreamId(3), member.bookmark) == service.labels_of(StreamId(3), bookmark)
  expect kept.label_usage() == [
    LabelUsage { name: "pod", value_count: 1, is_folding: false },
    LabelUsage { name: "request", value_count: 0, is_folding: true },
  ]

  expect not holds_text(kept.dictionary.terms, "junk")
}
