# labelsets

Turns sets of log labels into compact stream numbers, and contains the damage when one label starts taking endless values. It's a Stet package that does no input or output of its own.

Add it to your project with `stet add PATH-TO-THIS-FOLDER logs/labelsets`, and then:

```stet
import logs/labelsets { Label, Limits, Registry }

fn main() {
  var registry = Registry.new(Random.bytes(8).load_le64(0))
  shop = registry.add_service("shop", Limits { values_per_label: 2 })
  level = Label { name: "level", value: "info" }

  for request in ["101", "102", "103", "104", "101"] {
    stream = registry.record(shop, [level, Label { name: "request", value: request }])
    Console.print("request {request} is in stream {u32(stream)}")
  }

  for alert in registry.take_alerts() { Console.print("{alert}") }
}
```
```text
request 101 is in stream 1
request 102 is in stream 2
request 103 is in stream 3
request 104 is in stream 3
request 101 is in stream 1
service "shop": label "request" has reached its limit of 2 values, so new ones are folded
```

Stream 0 is the shop's catch-all. demo/main.stet is a longer example: `stet build demo/main.stet -o tmp/demo && tmp/demo`.

## Limits and overflow
Each service has its own `Limits`. `record` never refuses an entry, and the same labels in the same service always get the same number.

| When | The entry goes to | The alert, raised once |
|-|-|-|
| A label has `values_per_label` values (1,000 by default), and gets a new one | A stream with that value folded and the other labels kept, such as `level=info request=(folded)` | `:too_many_values` names the label |
| The service has `streams` streams (10,000 by default), and needs another | The service's catch-all | `:too_many_streams` names its label with the most values |
| An entry gives one label two different values | The service's catch-all | `:conflicting_values` names the label |

The limits count values and streams, not bytes. If outsiders can send very long labels or very many in one entry, limit an entry's size where you read it. Nothing is ever removed, and the numbers last only as long as the registry does.

## Calls
| Call | What it does |
|-|-|
| `Registry.new(seed)` | Makes a registry. A random, secret seed makes it hard to choose labels whose hashes collide. |
| `add_service(name, limits)` | Adds a service. It fails if the name is taken, or if all the allowances together would need more than 2^32 stream numbers. |
| `record(service, labels)` | Counts one entry, and returns its `StreamId`. |
| `take_alerts()` | Returns the alerts since the last call. Each prints as one line for the operators. |
| `labels_of(stream)`, `service_of(stream)`, `entry_count(stream)`, `is_overflow(stream)` | Describe a stream. A folded label's value is none. |
| `value_count(service, label)`, `label_usage(service)`, `streams_used(service)` | Say how much of its allowance a service has used. |
| `find_service(name)`, `service_name(service)`, `catch_all(service)` | Look up a service. |
| `stream_count()`, `service_count()` | Both kinds of id run from 0 with no gaps, so these let you list them. |

`record` edits the registry, so cores need a lock around it, or a registry each for their own services.

## How it works
Each service has its own flat tables (tables/).
- A name with one of its values is a term. A name of up to 32 bytes and a value of up to 64 are hashed and compared as two vectors.
- Each name owns some bits of a 128-bit code, where it says which of its terms a set has. So a set's code is exact, order doesn't affect it, and finding its stream usually reads one cache line. Twelve names always fit at the default limits. A set that doesn't fit is stored as a list of terms.
- While entries keep coming for one service, the labels that haven't changed are only compared with a copy, and not looked up. So it's fastest to record a sender's entries together, with their labels in the same order.

Every match is confirmed by comparison, so a collision costs time but can't merge two streams.

## Speed
These are rough times for an entry, on one core of a shared EPYC. They vary by a third with the machine's load. **The speed depends on AVX-512,** so the second column has the same code built with `--no-avx512`. The Map is keyed by the sorted, joined labels, and has no limits.

| Traffic | Registry | Without AVX-512 | Map |
|-|-|-|-|
| An ingester's: 200 services, 310,000 streams, 5 to 12 labels | 60 ns | 180 ns | |
| 2,000 known streams of six labels | 30 ns | 90 ns | 100 ns |
| The same, with each entry's labels shuffled | 40 ns | 160 ns | 140 ns |
| 865,000 known streams, in random order | 140 ns | 220 ns | 410 ns |
| A runaway label with 2,000,000 values | 55 ns, 3,001 streams | 130 ns | 220 ns, 2,000,000 streams |

The ingester's registry takes about 17 MB. To repeat the first row: `stet build bench/ingester.stet -o tmp/bench && tmp/bench`. bench/main.stet has the other rows, and bench/unusual.stet has traffic that misses the shortcuts, such as long values or dozens of labels.

## What's proved
- Each `record` adds one to the count of the stream that it returns, and changes no other count. Adding a service changes no count.
- Recording for one service leaves every other service's tables and allowance exactly as they were.
- A service never has more streams than its limit, besides its catch-all, and a label's count of values never passes its limit.
- The lookup that `record` begins with never allocates. That it finds every known stream, folded ones included, is only tested.
- When a new label set is turned away to the catch-all, nothing is added to the service's tables.

## What's only tested
- Which stream an entry gets: label order doesn't matter, established streams keep their numbers, different sets stay apart, and nothing overflows before a limit is reached.
- That the counts of values are right, that folded values aren't stored, and what the alerts say.

The tests compare the registry with a plain model (tests/model.tests) on random traffic, on batches from pods and on sets too large to pack, also with a hash under which everything collides. test/flood.stet runs five million runaway values, a million streams, and an entry with 200,000 labels. test/vectors.sh checks that the compiler still makes the AVX-512 code.

Indexes and arithmetic that aren't proved are checked at run time. An id that the registry never gave out is a panic, and so is a single service whose unpacked label sets hold about four billion labels in all.
