# labelsets

This Stet package gives each set of log labels a compact number, and contains the damage when one label starts taking endless values. It's for programs that take in logs, where one careless release can put a request number in a label and create millions of label sets. It does no input or output of its own.

Each log *entry* comes from a *service*, and has *labels* such as `level=info pod=a`. A service's entries that have the same labels, in any order, make up a *stream*. You give each entry to a *registry*, which counts it and returns its stream's number.

Each service has two limits, and the registry raises an *alert* for your operators when an entry goes over one.
- Once a label has taken too many values, its new values are *folded*: the registry leaves the value out, so entries that differ only there share a stream.
- Once a service has too many streams, it's *full*, and entries that need a new one go to its *catch-all*, a stream with no labels.

Catch-alls and streams with a folded value are the *overflow* streams.

## An example
In your project's folder, run `stet add PATH-TO-THIS-FOLDER logs/labelsets`. Then save this as example.stet, and run it with `stet run example.stet`.

```stet
import logs/labelsets { Label, Limits, Registry }

fn main() {
  var registry = Registry.new(Random.bytes(8).load_le64(0))
  shop = registry.add_service("shop", Limits { values_per_label: 2 })
  level = Label { name: "level", value: "info" }

  for request in ["101", "102", "103", "104", "101"] {
    stream = registry.record(shop, [level, Label { name: "request", value: request }])
    Console.print("request {request} is in stream {u32(stream)}")
  }

  for alert in registry.take_alerts() { Console.print("{alert}") }
}
```
```text
request 101 is in stream 1
request 102 is in stream 2
request 103 is in stream 3
request 104 is in stream 3
request 101 is in stream 1
service "shop": label "request" has reached its limit of 2 values, so new ones are folded
```

Stream 0 is the shop's catch-all, and stream 3 has `request` folded. For a longer example, run `stet run demo/main.stet` in this folder.

## Calls
| Call | What it does |
|-|-|
| `Registry.new(seed)` | Makes a registry. A random, secret seed makes it hard to choose labels whose hashes collide. |
| `add_service(name, limits)` | Adds a service. It fails if the name is taken, or if the services together would need more than 2^32 stream numbers. |
| `record(service, labels)` | Counts one entry, and returns its `StreamId`. It never refuses one. |
| `take_alerts()` | Returns the alerts since the last call. Each prints as one line. |
| `retire_idle`, `limits_of`, `set_limits`, `mark_label`, `lift_mark`, `marked_labels` | Help a service recover, as described below. |
| `labels_of`, `service_of`, `entry_count`, `is_overflow`, `is_vacant` | Describe a stream. A folded label's value is none. |
| `value_count`, `label_usage`, `streams_used` | Say how much of its limits a service has used. |
| `find_service`, `service_name`, `catch_all` | Look up a service. |
| `stream_count()`, `service_count()` | Let you list both kinds of id, which run from 0 with no gaps. |

The numbers last only as long as the registry does, and passing one that it never gave out is a panic. Several cores need a lock around a registry, or a registry each.

## Limits and alerts
| When | The entry goes to | The alert |
|-|-|-|
| A label has `values_per_label` values (1,000 by default), and gets a new one. | A stream with that value folded and the other labels kept | The *value alert*, `:too_many_values`, names the label. |
| The service has `streams` streams (10,000 by default), and needs another. | The stream that folding its new values gives, if the service has that, or else the catch-all | The *stream alert*, `:too_many_streams`, names the label with the most values. |
| An entry gives one label two different values. | The catch-all | The *conflict alert*, `:conflicting_values`, names the label. |
| After the stream alert, a label goes on taking new values. | The catch-all | The *runaway alert*, `:runaway_label`, names the label. |

Streams with a folded value count toward the stream limit. A value counts toward its label's limit only while some stream has it.

The stream alert's text speaks of the catch-all even when the entry that raised it was folded. **Its label is only a hint, so check it before you mark it.** It can be an innocent one, such as `pod`, if the streams ran out before the label at fault had many values.

### Runaway labels
Starting with the entry that raises the stream alert, a service counts the values of each entry that goes to its catch-all. It raises the runaway alert when a label's different values, in those entries and its streams together, pass the smaller of its two limits.

It has places to count for 32 labels, which go to the first that bring a value which no stream has. It doesn't count a label that's marked, or that some stream has folded.

**Some runaways are never named:**
- It misses a label that comes after the 32 places are taken, a request number in a label's name, and labels that only multiply while each stays within the limit.
- A call that retires a stream restarts the count, so it misses a label that doesn't pass the limit between two such calls.

To find those, look at the entries for which `record` returns the catch-all.

### When an alert comes again
A service remembers each alert that it raises, and doesn't raise it again until it has forgotten it. Value alerts and runaway alerts are remembered for each label. Only these calls make it forget.

| Call | Value alerts | The stream alert, and runaway alerts with their counts and places | The conflict alert |
|-|-|-|-|
| `set_limits`, if a limit changes | Forgotten | Forgotten | Forgotten |
| `lift_mark`, if the mark was there | Forgotten | Forgotten | Forgotten |
| `retire_idle`, if it retires a stream | Forgotten if no stream has that label folded any more | Forgotten | Forgotten |
| `retire_idle`, if it retires nothing | Remembered | Remembered | Forgotten |

While a service remembers its stream alert, it raises no conflict alert. Forgetting never removes an alert that's waiting to be taken.

## Recovering
A full service stays full until you retire some streams or raise its limit. The same labels get the same number until you retire a service's streams, change its limits, or add or lift one of its marks. After that, an entry that used to overflow gets its own stream if there's room.

### Retiring idle streams
Call `retire_idle(service)` on a timer. It retires each stream, other than the catch-all, that has had no entry since the previous such call, so the first call retires nothing. It returns them in order of number, with their labels and counts, and that's the only record of their entries.

**Stream numbers are reused.** A retired number is *vacant*, and its service's next new stream takes the lowest vacant one. So before you record another entry, drop whatever you keep under those numbers, such as open chunks and cached `StreamId`s.

### Changing limits
`set_limits(service, limits)` replaces a service's limits. A refusal changes nothing, and gives the first of these reasons that applies:
1. `:too_few_streams` means that the stream limit is below `streams_used`.
2. `:too_few_values(label)` means that the value limit is below that label's `value_count`.
3. `:out_of_stream_numbers` means that the services together would need more than 2^32 numbers. Each needs one for its catch-all, plus the larger of its stream limit and its other numbers, vacant ones included.

### Marking a label
While a bad release is still out, its label refills the service however often you retire streams. To stop that, call `mark_label(service, "request")`. Until you call `lift_mark`, all of that label's values are folded, even those that streams have, and it raises no value alert or runaway alert. Streams that have one of its values get no entries, but stay until they're retired.

**In a full service, marking can send even established streams' entries to the catch-all,** since each folded stream needs room. That lasts until you raise the stream limit or the older streams are retired, which can take two calls of `retire_idle`.

## Memory
A service's memory is bounded by the largest limits that it has had, however long its streams come and go. Of the entries in its catch-all, it keeps at most 32 names, each with at most one more value than its smaller limit. At the default limits that's 32,032 values, or under 4 MB if each has 36 bytes.

That bound leaves out three things:
- The limits count values and streams, not bytes, and the services share the program's memory. If outsiders can send very long labels, or very many in one entry, limit an entry's size where you read it.
- Marks are kept until you lift them, and alerts until you take them, so keep calling `take_alerts`.
- Each retired stream in the returned list has its own copy of its labels. Retiring 10,000 streams that share a 100 KB value takes about 1 GB.

## Speed
These are rough times for an entry, on one core of a shared EPYC, and they vary by a third with its load. **The speed depends on AVX-512.** The last column is for a Map that's keyed by the sorted, joined labels, and has no limits.

| Traffic | Registry | Without AVX-512 | Map |
|-|-|-|-|
| An ingester's: 200 services, 310,000 streams, 5 to 12 labels | 60 ns | 180 ns | |
| 2,000 known streams of six labels | 30 ns | 90 ns | 100 ns |
| The same, with each entry's labels shuffled | 40 ns | 160 ns | 140 ns |
| 865,000 known streams, in random order | 140 ns | 220 ns | 410 ns |
| A runaway label with 2,000,000 values | 55 ns, 3,001 streams | 130 ns | 220 ns, 2,000,000 streams |

It's fastest to record a sender's entries together, with their labels in the same order. Names over 32 bytes, values over 64 bytes and services with more than twelve names can miss the shortcuts. An entry that brings a new value to a full service's catch-all takes about three times as long as a known one. The ingester's registry takes about 21 MB. To repeat the first row, run `stet build bench/ingester.stet -o tmp/bench && tmp/bench`. The other benchmarks are beside it.

With 10,000 streams of six labels, `retire_idle` takes 0.06 ms if none is idle, and 2 to 3 ms if any is. With a million, it takes up to 0.4 s. It holds the service's old and new tables together for that time.

## What's proved
`stet prove` shows that these hold for every seed and any labels, however their hashes collide.
- **The same labels get the same number,** in any order, until you retire that service's streams, change its limits, or add or lift one of its marks. Labels that got a stream of their own go on getting it until it's retired or one of them is marked.
- **Streams stay apart.** Two entries share a number only if they have the same service and labels, or it's one of their service's overflow streams, or it was retired in between. `labels_of` gives an entry's labels, without the folded values, unless it went to the catch-all. `is_overflow` is true of just the overflow streams.
- **Each entry is counted once,** in the stream that `record` returns. Retiring that stream moves its count to the returned list.
- **Limits hold, and nothing overflows early.** A service never has more streams than its limit, or a label more values. An entry goes to the catch-all only for a conflict, or if its service is full and it can't be folded into a stream. A value is folded only if its label is marked or at its limit, or its service was already full.
- **Services are separate.** A call for one service leaves every other exactly as it was, and stream numbers can't run out.
- **Just the idle streams are retired,** and vacant numbers are reused lowest first. No other call changes a stream's labels.
- **A change of limits is refused just for the three reasons above,** and then changes nothing.
- **A mark lasts until it's lifted.** Until then, no entry goes to a stream that has a value for its label, whose value count never rises, and it raises no value alert or runaway alert.
- **Each alert is raised by just the entry that should raise it, and forgotten just as the table above says.** So no limit folds a value silently, and a runaway alert is never false, repeated or missed, by the rule under Runaway labels.
- **What a service keeps of its catch-all's entries is bounded,** by the counts under Memory.
- **Finding a known stream and counting its entry allocate nothing,** unless the entry raises an alert. An entry that goes to the catch-all may allocate.

The proofs are about calls that return, and say nothing about speed or bytes. Indexes and arithmetic that aren't proved are checked at run time, as is that a service's values still fit after retiring. One such check panics if a single service's label sets that miss the shortcuts hold about four billion labels in all.

## What's only tested
- No run-time check fails short of that size, and every search ends.
- Some stream has each value that `value_count` counts. That's proved only just after streams are retired, and the rules on value limits, folding and runaways go by that count.
- The stream alert and the conflict alert name the right label, the value alert and the stream alert quote the right limit, and all four have the right text.
- The order of an entry's labels changes no alert, and its value alerts come in order of name, after any stream alert.
- `label_usage` is right, and a stream's labels are in order of name, with none twice, even once it's retired.
- The seed affects no number, a folded value's text isn't kept, and twelve names always get the shortcuts at the default limits.
- The few other lines of `record` allocate nothing, and memory stays level while streams come and go.

`stet test` compares the registry with a plain model on random traffic, even under a hash where everything collides. With `--scripts`, it also runs floods of millions of entries, and checks that the AVX-512 code is still made.

NOTES.md has the finer rules, and DESIGN.md explains the code.
