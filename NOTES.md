# Notes

## Rules that must always hold
1. The order of an entry's labels changes neither its stream number nor any alert.
2. A stream keeps its number and labels until it's retired, and only an idle one is retired. Between the calls that retire a service's streams, change its limits, or add or lift its marks, the same labels get the same number, whatever arrives and whichever limit is reached. Different label sets share a stream only if it's an overflow stream.
3. Every entry is counted exactly once: in a stream, or in one list of retired streams.
4. One service can't use up another's allowance. Retiring its streams, changing its limits or marking its labels affects no other service, and nor does what it keeps of the entries that it turns away.
5. A runaway label can't push a service past its limits. What a service keeps of the entries that it turns away is bounded by its limits, however many come, and all of its memory by the largest limits that it has had, however long its streams come and go. Waiting alerts and marks are the caller's, and are outside that bound.
6. When a limit folds an unmarked label's value, that limit's alert has been raised since the service's limits last changed or a mark was lifted.
7. Recognizing a known stream allocates nothing, unless the entry raises an alert. The catch-all isn't a known stream, so an entry that goes there may allocate.
8. A runaway alert is never false, repeated or missed, by the rule in README.md.
9. Every alert is kept until it's taken.
10. A mark lasts until it's lifted. Until then, no entry goes to a stream that has a value for its label, so the label's value count never rises, and it raises no value alert or runaway alert.

## Other rules
- Names and values are compared byte for byte. Either can be empty, and an empty value isn't the same as a missing label.
- An entry with no labels has an ordinary stream of its own.
- A label that's repeated with the same value counts once.
- Either limit can be 0.
- A new stream takes the registry's next number if its service has no vacant one. A vacant number still belongs to its service and is included in `stream_count`, but has no labels or entries, and isn't overflow.
- `label_usage` lists just the labels that some stream has, and calls one folding while some stream has it folded.
- A label can be marked before its service has seen it. Marking a marked label, or lifting a mark that isn't there, does nothing. `marked_labels` is in order of name.
- A label's value alert is raised by the first entry that goes to a stream, new or existing, with that label folded while it's unmarked and at its limit, even after the stream alert. An entry that goes to the catch-all raises none.
- When a full service folds an entry into a stream that it has, that raises the stream alert only if a folded label is unmarked and under its limit.
- An entry with conflicting values goes to the catch-all even if that label is folded. It never raises the stream alert, but after that alert its values are counted toward runaway alerts.
- A conflict that the stream alert silences doesn't use up the conflict alert.
- An entry's stream alert comes before its value alerts or runaway alerts, which are in order of name.
- Within one entry, the labels that sort first get the last of the 32 places. A label keeps its place until the service forgets its places, even once it has run away or been marked.
- If several labels could be named in one alert or refusal, it names the one that sorts first.
- An alert's text escapes quotes, backslashes and control characters in a name, and cuts it at 1,000 bytes. The alert's fields have the whole name. A refused change of limits names its label in the same way.
