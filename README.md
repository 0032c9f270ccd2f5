# labelsets

Turns sets of log labels into compact stream numbers, and contains the damage when one label starts taking endless values. It's a Stet package that does no input or output of its own.

Add it to your project with `stet add PATH-TO-THIS-FOLDER logs/labelsets`, and then:

```stet
import logs/labelsets { Label, Limits, Registry }

fn main() {
  var registry = Registry.new(Random.bytes(8).load_le64(0))
  shop = registry.add_service("shop", Limits { values_per_label: 2 })
  level = Label { name: "level", value: "info" }

  for request in ["101", "102", "103", "104", "101"] {
    stream = registry.record(shop, [level, Label { name: "request", value: request }])
    Console.print("request {request} is in stream {u32(stream)}")
  }

  for alert in registry.take_alerts() { Console.print("{alert}") }
}
```
```text
request 101 is in stream 1
request 102 is in stream 2
request 103 is in stream 3
request 104 is in stream 3
request 101 is in stream 1
service "shop": label "request" has reached its limit of 2 values, so new ones are folded
```

Stream 0 is the shop's catch-all. demo/main.stet is a longer example: `stet build demo/main.stet -o tmp/demo && tmp/demo`.

## Limits and overflow
Each service has its own `Limits`. `record` never refuses an entry, and the same labels in the same service get the same number, until you retire its streams, change its limits, or add or lift a mark (see Recovering, and Folding a label by hand).

| When | The entry goes to | The alert, raised once for each incident |
|-|-|-|
| A label has `values_per_label` values (1,000 by default), and gets a new one | A stream with that value folded and the other labels kept, such as `level=info request=(folded)` | `:too_many_values` names the label |
| The service has `streams` streams (10,000 by default), and needs another | The service's catch-all, or a folded stream that it already has (see Afterwards) | `:too_many_streams` names its label with the most values |
| An entry gives one label two different values | The service's catch-all | `:conflicting_values` names the label |
| After the stream alert, a label goes on taking new values | The service's catch-all | `:runaway_label` names the label, as below |

A label's value alert is raised by the first entry that goes to a stream, new or existing, with that label folded while it's unmarked and has as many values as its limit. That holds even in a full service, and after the stream alert. An entry's value alerts come in order of name.

### Runaway labels in a full service
The stream alert can name an innocent label, such as `pod`, if the streams ran out before the runaway had many values. So a full service goes on counting, and raises `:runaway_label`:
```text
service "shop": label "request" has had more than 1000 values, and its new ones go to the catch-all stream
```
- Starting with the entry that raises the stream alert, each entry that goes to the catch-all has its values counted, even if they conflict. A label's count is the number of different values that it has had, in those entries and in the service's streams together.
- The entry that takes a label's count above the smaller of the service's two limits raises the alert, once for each label. If an entry raises several, the stream alert comes first, and then these in order of name.
- A label that's marked, or that some stream has folded, isn't counted and is given no place.
- A service has places for 32 labels. They go, until it recovers, to the first that bring a value which no stream has. Within one entry, those that sort first get them.

**It can't name** a label that comes after the 32 places are taken, a request number in a label's name, or labels that only multiply, each staying within the limit. For those, look at the entries for which `record` returns the catch-all.

### Memory
Of the entries that it turns away, a service keeps at most 32 names, each with at most one more value than the smaller of its limits. It keeps none before the stream alert. At the default limits that's 32,032 values, which take under 4 MB if each has 36 bytes.

The limits count values and streams, not bytes, and the services share the program's memory. If outsiders can send very long labels or very many in one entry, limit an entry's size where you read it. The numbers last only as long as the registry does.

Retiring a stream frees all that was kept for it, apart from its number and a few bytes for that. So a service's memory stays within a bound set by the largest limits that it has had, however long its streams come and go. Waiting alerts and marks are yours, and are outside that bound. Every alert is kept until it's taken, and a service can raise them again once it has forgotten them, so keep calling `take_alerts`.

## Recovering
A service that fills up stays full until you make one of these two calls. Neither affects another service.

### Retiring idle streams
Call `retire_idle(service)` on a timer. It retires each stream that has had no entry since the previous such call for that service, so the first call retires nothing. The catch-all is never retired.
```stet
for retired in registry.retire_idle(shop) {
  Console.print("stream {u32(retired.stream)} ended with {retired.entry_count} entries")
}
```
The list is in order of number, and has each stream's `labels`, where a folded one's value is none. It's yours to keep, and it's the only record of those entries.

**Stream numbers are reused.** A retired stream's number becomes vacant, and still belongs to its service. That service's next new stream takes its lowest vacant number, with other labels and a fresh count, and only takes the registry's next if there's none. So before you record another entry, close or drop whatever you keep under the numbers in the list, such as open chunks and cached `StreamId`s.

A vacant number has no labels or entries, and isn't overflow. A retired stream uses no allowance: a value that no remaining stream has stops counting, and a label that none has leaves `label_usage`.

### Changing limits
`limits_of(service)` reads them, and `set_limits(service, limits)` replaces them. A refusal changes nothing, and gives the first of these that applies:
1. `:too_few_streams`: the stream limit is below `streams_used`.
2. `:too_few_values(label)`: the value limit is below this label's `value_count`. Of several, it names the one that sorts first.
3. `:out_of_stream_numbers`: the services together would need more than 2^32 numbers. Each needs one for its catch-all, plus the larger of its stream limit and its other numbers, vacant ones included.

### Afterwards
- An entry that used to be folded, or go to the catch-all, gets its own stream if there's now room. A folded stream keeps its number and count until it's retired.
- In a full service, if folding all of an entry's values that no stream has gives an existing stream, the entry goes there and not to the catch-all, even if those labels have room. If one that's unmarked has room, the stream limit is the cause, so that raises the stream alert, before any value alerts. It's the same alert, with the same text and effects, but the entry isn't counted toward a runaway alert. Conflicting values still go to the catch-all.
- A label counts as folding for just as long as some stream has it folded. The service remembers its value alert for that long too, unless a limit changes or any mark is lifted. So a runaway that goes on through retirements raises no second value alert, but a later incident does, and so does one that reaches a raised limit.
- A call that retires a stream or changes a limit makes the service forget its stream alert and its runaway alerts, counts and places, so those alerts can come again. Setting the same limits forgets nothing, and waiting alerts always stay waiting.
- A change of limits also makes it forget its conflict alert, and so does every call of `retire_idle`, even one that retires nothing. No conflict alert is raised between a stream alert and the call that forgets the stream alert.

## Folding a label by hand
While a bad release is still out, its label refills the service however often you retire streams. To stop that, mark the label:
```stet
registry.mark_label(shop, "request")
```
- **While a label is marked, all of its values are folded,** even those that streams have, so its `value_count` never rises. The entry's other labels are placed as usual. Conflicting values still go to the catch-all.
- **Older streams keep their numbers, labels and counts until they're retired,** but one that has a value for the label gets no entries while it's marked. So after marking, as after lifting, the same labels may get another number.
- **In a full service, marking can send even established streams' labels to the catch-all,** since each folded stream counts toward the stream limit. That lasts until retiring or a higher stream limit makes room. The older streams are only retired once they've had no entry between two calls of `retire_idle`.
- A marked label raises no value alert or runaway alert. Marking raises no alert and forgets none.
- You can mark a label that the service hasn't seen. It's in `label_usage` only once a stream has it.
- A mark lasts, through retiring and changes of limits, until you call `lift_mark(service, label)`. **That counts as changing the service's limits,** so all that's under Afterwards applies. In particular, the label raises its value alert when the value limit next folds it, but no runaway alert while some stream still has it folded.

`marked_labels(service)` lists the marks in order of name. Marking a marked label, or lifting a mark that isn't there, changes nothing. A mark affects no other service.

## Calls
| Call | What it does |
|-|-|
| `Registry.new(seed)` | Makes a registry. A random, secret seed makes it hard to choose labels whose hashes collide. |
| `add_service(name, limits)` | Adds a service. It fails if the name is taken, or if the services together would need more than 2^32 stream numbers. |
| `record(service, labels)` | Counts one entry, and returns its `StreamId`. |
| `retire_idle(service)` | Retires a service's idle streams, and returns them. |
| `limits_of(service)`, `set_limits(service, limits)` | Read and replace a service's limits. |
| `mark_label(service, label)`, `lift_mark(service, label)`, `marked_labels(service)` | Fold a label by hand, stop that, and list a service's marks. |
| `take_alerts()` | Returns the alerts since the last call. Each prints as one line for the operators. |
| `labels_of(stream)`, `service_of(stream)`, `entry_count(stream)`, `is_overflow(stream)`, `is_vacant(stream)` | Describe a stream. A folded label's value is none. |
| `value_count(service, label)`, `label_usage(service)`, `streams_used(service)` | Say how much of its allowance a service has used. |
| `find_service(name)`, `service_name(service)`, `catch_all(service)` | Look up a service. |
| `stream_count()`, `service_count()` | Both kinds of id run from 0 with no gaps, so these let you list them. Vacant numbers are included. |

`record`, `retire_idle`, `set_limits`, `mark_label` and `lift_mark` edit the registry, so cores need a lock around it, or a registry each for their own services.

## How it works
Each service has its own flat tables (tables/).
- A name with one of its values is a term. A name of up to 32 bytes and a value of up to 64 are hashed and compared as two vectors.
- Each name owns some bits of a 128-bit code, where it says which of its terms a set has. So a set's code is exact, order doesn't affect it, and finding its stream usually reads one cache line. Twelve names always fit at the default limits. A set that doesn't fit is stored as a list of terms.
- While entries keep coming for one service, the labels that haven't changed are only compared with a copy, and not looked up. So it's fastest to record a sender's entries together, with their labels in the same order.
- Once it's full, a service keeps the new values from its catch-all apart from those tables, in a set for each label that has a place.
- Marks are a set of names beside the tables. Each name in the tables also has a flag, which a lookup only reads while a marked label still has values.
- An entry that may owe an alert for a folded value is left to the general lookup, so the shortcuts only see entries that raise none.
- A stream is idle if its count is what it was at the last `retire_idle`, so an entry does no work for that. When any is, the service's tables are made afresh from the rest, which also frees their bits of the code.

Every match is confirmed by comparison, so a collision costs time but can't merge two streams.

## Speed
These are rough times for an entry, on one core of a shared EPYC. They vary by a third with the machine's load. **The speed depends on AVX-512,** so the second column has the same code built with `--no-avx512`. The Map is keyed by the sorted, joined labels, and has no limits.

| Traffic | Registry | Without AVX-512 | Map |
|-|-|-|-|
| An ingester's: 200 services, 310,000 streams, 5 to 12 labels | 60 ns | 180 ns | |
| 2,000 known streams of six labels | 30 ns | 90 ns | 100 ns |
| The same, with each entry's labels shuffled | 40 ns | 160 ns | 140 ns |
| 865,000 known streams, in random order | 140 ns | 220 ns | 410 ns |
| A runaway label with 2,000,000 values | 55 ns, 3,001 streams | 130 ns | 220 ns, 2,000,000 streams |

In a full service's catch-all, an entry with an unknown value takes about three times as long as one in a known stream, since its labels are looked up again to be counted. The ingester's registry takes about 21 MB. To repeat the first row: `stet build bench/ingester.stet -o tmp/bench && tmp/bench`. bench/main.stet has the other rows, and bench/unusual.stet has traffic that misses the shortcuts, such as long values or dozens of labels.

`retire_idle` takes time in proportion to its own service's streams. With 10,000 streams of six labels, that's 0.06 ms if none is idle, and 2 to 3 ms if any is. With a million, it's up to 0.4 s. It holds the service's old tables and its new ones together for that time.

## What's proved
These hold for every seed and any labels, however their hashes collide, and however an entry is looked up. The rules about several calls are in proved.stet, and the rest are claims in labelsets.stet, service.stet and tables/runaways.stet.
- **The same labels get the same number** in a service, in any order and however often one is repeated, whatever calls come in between, short of retiring that service's streams, changing its limits, or adding or lifting one of its marks. That includes entries that are folded or go to the catch-all.
- **A stream lasts until it's retired.** No call changes its labels or its service. Labels that got a stream of their own go on getting it, through any calls at all, unless one of those returned it as retired, or one of the labels is now marked.
- **Just the idle streams are retired.** `retire_idle` returns those that have had no entry since the last call, in order of number, with the labels and counts that they had. Their numbers become vacant, with no labels or entries. A value that only they had stops counting, and a label that only they had folded stops folding.
- **A change of limits is refused just for the three reasons under Changing limits,** in that order, and then changes nothing. It never changes a stream or a count.
- **A service forgets all of its alerts** when a limit changes or a mark is lifted. Every call of `retire_idle` forgets the conflict alert. One that retires a stream also forgets the stream alert, the runaway alerts, and the value alert of each label that's no longer folding. Nothing else forgets any, and none of those touches the alerts that are waiting.
- **A mark lasts until it's lifted, and its label's value count never rises,** through any other calls. `marked_labels` gives just the marks, in order of name.
- **No entry goes to a stream that has a value for a marked label.** The label is folded, unless the entry goes to the catch-all. It raises no value alert or runaway alert, and isn't given one of the 32 places.
- **Marking and lifting change no stream, count or other mark,** and raise no alert. Marking twice, or lifting a mark that isn't there, leaves the service as it was.
- **Streams stay apart.** The stream that `record` returns belongs to the service that it was given. Two entries share a number only if they have the same labels, or `is_overflow` is true of it, or it was retired in between.
- **A stream has its entries' labels.** Apart from a catch-all's, `labels_of` gives each of an entry's labels, without the value if that was folded, and no others.
- **`is_overflow` is true of just the catch-alls and the streams with a folded value.**
- **Nothing overflows early.** An entry goes to the catch-all only if it gives a label two values or its service is full. A value is folded only if its label is marked or has taken as many as its limit, or its service was already full. A full service doesn't turn away an entry that it can fold into one of its streams.
- **Each entry is counted once.** `record` adds one to the `entry_count` of the stream that it returns, and changes no other. Retiring a stream moves its count to the list that's returned. Nothing else changes a count.
- **Allowances are separate.** Recording for one service, adding one, retiring its streams, changing its limits, or marking or lifting leaves every other service's tables, marks and allowance exactly as they were. Each stream takes a number that was set aside for its service, so the numbers can't run out. `find_service` finds the service that has the name.
- **Limits hold.** A service never has more streams than its limit, besides its catch-all, and a label never takes more values than its limit. `streams_used` gives the true number. An entry that makes no new stream, such as one that goes to the catch-all, uses no allowance.
- **Streams are numbered as they arrive.** An entry makes at most one stream, its own, which takes its service's lowest vacant number, or else the next.
- **No limit folds a value silently.** When an entry's stream has an unmarked label folded, its alert has been raised since the service was added, its limits last changed or a mark was lifted. That's the label's value alert if it has as many values as its limit, and otherwise the stream alert.
- **A value alert comes from just the entry that Limits and overflow says,** and not again until the service forgets it. An unmarked label never begins to fold before it has reached the value limit.
- **The stream alert and the conflict alert give the right reason, once.** The first entry that's turned away for lack of streams, or that has a value folded for that reason, raises the stream alert. The first with conflicting values raises the conflict alert, but none does between a stream alert and the call that forgets it. Neither comes again until the service forgets it. An entry never raises an alert about another service.
- **A runaway alert is never false, repeated or missed,** by the rule under Runaway labels: which entries and values are counted, which labels get the places, which entry raises the alert, the limit that it gives, and that an entry's runaway alerts come last, in order of name. In a service that has only recorded entries, no label gets both a value alert and a runaway alert.
- **What's turned away takes bounded memory.** A service counts for at most 32 names, and keeps at most one more value for each than the smaller of its limits. It keeps none before its stream alert, and an entry in the catch-all adds nothing to its other tables.
- **Finding a known stream and counting its entry allocate nothing,** and that entry never reaches the code that makes a stream. It only reaches the code that reports a fold, which allocates, if it raises an alert. That the few other lines of `record` allocate nothing is only tested, by counting bytes. The catch-all isn't a known stream, and an entry that goes there may allocate.

**Where the proofs stop.** The rules on value limits, folding and runaways go by `value_count`, which is proved to count the values in a service's tables. That some stream has each of those values is proved just after streams are retired, and otherwise only tested.

The proofs are about calls that return. Indexes and arithmetic that aren't proved are checked at run time, as is that the remaining streams' values fit in tables that are made afresh. It's only tested that no such check fails and that every search ends. An id that the registry never gave out is a panic, and so is a single service whose unpacked label sets hold about four billion labels in all. The proofs say nothing about speed, and they count names and values, not bytes.

## What's only tested
- Which label the stream alert and the conflict alert name, the limit that the value alert and the stream alert quote, and the text of all four.
- That the order of an entry's labels changes no alert.
- That an entry's value alerts come in order of name, after any stream alert.
- `label_usage`, including that a mark alone adds nothing to it, and that `labels_of` is in order of name, with no label twice.
- That the seed affects no number.
- That a folded value's text isn't kept.
- That twelve names fit in a code.
- That memory stays level while streams come and go, and that a retired stream's labels are in order of name.

The tests compare the registry with a plain model (tests/model.tests) on random traffic, on batches from pods, on sets too large to pack and on more labels than there are places, also with a hash under which everything collides, and with streams retired, limits changed and labels marked along the way. Others draw the same calls without the model, and check that no marked value gets through and that an alert explains each overflow. test/flood.stet runs five million runaway values, a million streams, ten million entries in a catch-all, entries with 200,000 labels, 20,000 deploys, half a million streams retired at once, a marked runaway and marked returning users on 300 pods, runaways after a raised limit and a lift, 200,000 marks, and 200,000 value alerts from one entry. test/vectors.sh checks that the compiler still makes the AVX-512 code.

## Changing the proofs
Each table claims that it finds what was added to it, and nothing else. tables/set_codes.stet proves that a set's code is exact, and service.stet that the lookups agree on the one stream that an entry belongs in, which the claims call its home. Most lemmas are in proofs/ and tables/proofs/. `stet doc FILE --code` prints a file without its proofs.

Keep `proved require` off `pub` functions. With one, every program that imports the package has to prove it all again.
