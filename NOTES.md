# Notes

## Open questions
- **What is "an overflow stream"?** SPEC.md doesn't say whether the other labels survive. Here they do: only the value that's over the limit is dropped, so `level=error request=981` still lands apart from `level=info request=982`. Each service also has one catch-all stream, for when even that won't fit.
- **Which limits are there?** SPEC.md names none exactly. Each service has two, which the caller sets: values for each label, and streams. The second is needed because labels that each stay under the first can still multiply.
- **Which label is responsible when a service runs out of streams?** No single label need be. The alert names the service's label with the most values.
- **Should streams expire, or limits change while running?** SPEC.md asks for neither, so neither happens. A label that has filled up stays full for the life of the registry.

## Rules that must always hold
1. The order of an entry's labels never changes its stream number.
2. A stream keeps its number, whatever arrives later and whichever limit is reached. Different label sets share a number only in an overflow stream.
3. Every entry is counted in exactly one stream.
4. One service can't use up another's allowance.
5. A runaway label can't push a service past its limits, and what's turned away takes no memory.
6. When values are folded, the operators are told which label did it, once.
7. Recognizing a known stream allocates nothing.

## Other rules
- Names and values are compared byte for byte. Either can be empty, and an empty value isn't the same as a missing label.
- An entry with no labels has an ordinary stream of its own.
- A label that's repeated with the same value counts once.
- A value counts toward its label's limit only when it becomes part of a stream, so an entry in the catch-all uses no allowance.
- Streams with a folded label count toward the stream limit. Either limit can be 0.
- An alert is raised by the first entry that's over a limit, not by the one that exactly fills it.
- The value alert is raised once for each label of a service, and the other two once for each service. Once a service has raised the stream alert, it raises no more.
- An entry with conflicting values needs no stream, so it never raises the stream alert, even if its service is full.
- An alert's text escapes quotes, backslashes and control characters in a name, and cuts it at 1,000 bytes. The alert's fields have the whole name.
- If several labels could be named in one alert, it names the one that sorts first.
