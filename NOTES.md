# Notes

## Open questions
None.

## Rules that must always hold
1. The order of an entry's labels never changes its stream number.
2. A stream keeps its number and labels until it's retired, and only an idle one is retired. Between the calls that retire a service's streams, change its limits, or add or lift its marks, the same labels get the same number, whatever arrives and whichever limit is reached. Different label sets share a stream only if it's an overflow stream.
3. Every entry is counted exactly once: in a stream, or in one list of retired streams.
4. One service can't use up another's allowance. Retiring its streams, changing its limits or marking its labels affects no other service.
5. A runaway label can't push a service past its limits. What a service keeps of the entries that it turns away stays within a bound set by its limits, however many come, and affects no other service.
6. When a limit folds an unmarked label's value, that limit's alert has been raised since the service's limits last changed or a mark was lifted. A marked label raises no value alert.
7. Recognizing a known stream allocates nothing, unless the entry raises an alert. The catch-all isn't a known stream, so an entry that goes there may allocate.
8. A runaway alert is never false, repeated or missed, by the rule in README.md. A marked label raises none.
9. The order of an entry's labels changes no alert.
10. A service's memory stays within a bound set by the largest limits that it has had, however long its streams come and go. Waiting alerts and marks are the caller's, and are outside that bound.
11. Every alert is kept until it's taken.
12. No entry goes to a stream that has a value for a marked label, so its value count never rises. A mark lasts until it's lifted.

## Other rules
- Names and values are compared byte for byte. Either can be empty, and an empty value isn't the same as a missing label.
- An entry with no labels has an ordinary stream of its own.
- A label that's repeated with the same value counts once.
- A value counts toward its label's limit only while it's part of a stream, so an entry in the catch-all uses no allowance, and nor does a retired stream. Value counts, label usage and streams used tell only of what streams have.
- Streams with a folded label count toward the stream limit. Either limit can be 0.
- An alert is raised by the first entry that's over a limit, not by the one that exactly fills it.
- From its stream alert until it forgets that, a service raises only runaway alerts and value alerts. A conflict in that time doesn't use up the conflict alert.
- An entry with conflicting values needs no stream, so it never raises the stream alert, even if its service is full.
- An entry that a full service sends to a folded stream isn't counted toward a runaway alert.
- An entry that goes to the catch-all raises no value alert.
- Changing limits, marking and lifting don't affect which streams are idle.
- A label that had one of the 32 places before it was marked keeps it until the service forgets its places, but no more of its values are counted.
- The stream alert and the conflict alert can name a marked label.
- An alert's text escapes quotes, backslashes and control characters in a name, and cuts it at 1,000 bytes. The alert's fields have the whole name. A refused change of limits names its label in the same way.
- If several labels could be named in one alert, it names the one that sorts first.
