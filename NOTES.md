# Notes

## Open questions
None.

## Rules that must always hold
1. The order of an entry's labels never changes its stream number.
2. A stream keeps its number, whatever arrives later and whichever limit is reached. Different label sets share a number only in an overflow stream.
3. Every entry is counted in exactly one stream.
4. One service can't use up another's allowance.
5. A runaway label can't push a service past its limits. What a service keeps of the entries that it turns away stays within a bound set by its limits, however many come, and affects no other service.
6. When values are folded, the operators are told which label did it, once.
7. Recognizing a known stream allocates nothing. The catch-all isn't a known stream, so an entry that goes there may allocate.
8. A runaway alert is never false, repeated or missed, by the rule in README.md.
9. The order of an entry's labels changes no alert.

## Other rules
- Names and values are compared byte for byte. Either can be empty, and an empty value isn't the same as a missing label.
- An entry with no labels has an ordinary stream of its own.
- A label that's repeated with the same value counts once.
- A value counts toward its label's limit only when it becomes part of a stream, so an entry in the catch-all uses no allowance. Value counts, label usage and streams used tell only of what streams have.
- Streams with a folded label count toward the stream limit. Either limit can be 0.
- An alert is raised by the first entry that's over a limit, not by the one that exactly fills it.
- The value alert and the runaway alert are raised once for each label of a service, and the other two once for each service. Once a service has raised the stream alert, it raises only runaway alerts.
- An entry with conflicting values needs no stream, so it never raises the stream alert, even if its service is full.
- An alert's text escapes quotes, backslashes and control characters in a name, and cuts it at 1,000 bytes. The alert's fields have the whole name.
- If several labels could be named in one alert, it names the one that sorts first.
