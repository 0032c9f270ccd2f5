# Notes

## Open questions
- **Should alerts that nobody takes be dropped?** The ticket on retiring streams bounds a service's memory, but also lets alerts come again and says that waiting ones stay waiting. So a program that retires streams or changes limits, and never calls `take_alerts`, collects alerts without bound. They're all kept, and count as the caller's, like a returned list. README.md says to take them.

## Rules that must always hold
1. The order of an entry's labels never changes its stream number.
2. A stream keeps its number and labels until it's retired, and only an idle one is retired. Between the calls that retire a service's streams or change its limits, the same labels get the same number, whatever arrives and whichever limit is reached. Different label sets share a stream only if it's an overflow stream.
3. Every entry is counted exactly once: in a stream, or in one list of retired streams.
4. One service can't use up another's allowance. Retiring its streams or changing its limits affects no other's streams or allowance.
5. A runaway label can't push a service past its limits. What a service keeps of the entries that it turns away stays within a bound set by its limits, however many come, and affects no other service.
6. When values are folded, the operators are told which label did it, once for as long as some stream has it folded.
7. Recognizing a known stream allocates nothing. The catch-all isn't a known stream, so an entry that goes there may allocate.
8. A runaway alert is never false, repeated or missed, by the rule in README.md.
9. The order of an entry's labels changes no alert.
10. A service's memory stays within a bound set by the largest limits that it has had, however long its streams come and go.

## Other rules
- Names and values are compared byte for byte. Either can be empty, and an empty value isn't the same as a missing label.
- An entry with no labels has an ordinary stream of its own.
- A label that's repeated with the same value counts once.
- A value counts toward its label's limit only while it's part of a stream, so an entry in the catch-all uses no allowance, and nor does a retired stream. Value counts, label usage and streams used tell only of what streams have.
- Streams with a folded label count toward the stream limit. Either limit can be 0.
- An alert is raised by the first entry that's over a limit, not by the one that exactly fills it.
- The conflict alert is raised once for each service. The stream alert is raised once for each service, and the runaway alert once for each of its labels, until a call retires one of its streams or changes one of its limits.
- From its stream alert until it forgets that, a service raises only runaway alerts. A conflict in that time doesn't use up the conflict alert.
- An entry with conflicting values needs no stream, so it never raises the stream alert, even if its service is full.
- An entry that a full service sends to a folded stream raises no alert, and isn't counted toward a runaway alert.
- A change of limits doesn't affect which streams are idle.
- An alert's text escapes quotes, backslashes and control characters in a name, and cuts it at 1,000 bytes. The alert's fields have the whole name. A refused change of limits names its label in the same way.
- If several labels could be named in one alert, it names the one that sorts first.
