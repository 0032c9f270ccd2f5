// Times traffic that misses the registry's shortcuts, and a registry that's hardly used.

import labelsets { Label, Registry }
import random

const entry_count = 1_000_000

fn main() {
  time("services that alternate at every entry", label_count: 8, service_count: 50)
  time("no labels", label_count: 0)
  time("values of 100 bytes", label_count: 8, value_size: 100)
  time("24 labels with 500 values each", label_count: 24)
  time("40 labels", label_count: 40)

  start = Clock.monotonic()
  var streams = 0
  for seed in 0..entry_count {
    var registry = Registry.new(u64(seed))
    _ = registry.record(registry.add_service("shop"), [Label { name: "level", value: "info" }])
    streams += registry.stream_count()
  }

  report("a new registry for one entry", start, streams)
}

// Every service gets the same 500 entries, in random order.
fn time(title: Str, label_count: Size, value_size: Size = 10, service_count: Size = 1) {
  var rng = random.new(1), registry = Registry.new(1)
  services = List.filled_by(service_count, n => registry.add_service("{n}"))
  names = List.filled_by(label_count, n => "label_{n}")
  values = List.filled_by(500, n => n.zero_pad(value_size))
  entries = values.map(value => names.map(name => Label { name, value }))

  start = Clock.monotonic()
  for n in 0..entry_count {
    _ = registry.record(services[n % service_count], entries[rng.below(entries.size)])
  }

  report(title, start, registry.stream_count())
}

fn report(title: Str, start: MonotonicTime, streams: Int) {
  nanoseconds = (Clock.monotonic() - start).micros() * 1000 / entry_count
  Console.print("{title}: {nanoseconds} ns an entry, {streams} streams")
}
