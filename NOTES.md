# Notes

## Open questions
- **How should a runaway label be named when its service is nearly full?** SPEC.md promises the label that was responsible, and here that can fail. The stream alert names the label with the most values. With 600 pods and 16 routes at the default limits, a new `request` label gets the last 400 streams, the alert names `pod`, and a million more requests raise nothing. A service that's already full never names it either. There are two ways to do better:
  - Keep counting values after the service is full, with a new kind of alert. That finds the runaway however full the service is, but entries that are turned away would take some memory, against rule 5.
  - Also name the label that grew most lately. That changes the alert's fields, is still a guess, and doesn't help a service that's already full.
- **Should an allowance count bytes too?** It doesn't, so one service can use up the memory that all of them need. At the default limits, 10,000 streams that each bring a 64 KB value under a new name take 630 MB. A limit would have to fold long values, which are kept today.
- **Is the catch-all a "known stream", for which nothing may be allocated?** Here it isn't. Each entry with conflicting values sorts a temporary list, until its service raises the stream alert. With six labels, that takes about 90 ns in place of 15. Avoiding it needs a list that's kept, or a comparison of every pair of labels.
- **What is "an overflow stream"?** SPEC.md doesn't say whether the other labels survive. Here they do: only the value that's over the limit is dropped, so `level=error request=981` still lands apart from `level=info request=982`. Each service also has one catch-all stream, for when even that won't fit.
- **Which limits are there?** SPEC.md names none exactly. Each service has two, which the caller sets: values for each label, and streams. The second is needed because labels that each stay under the first can still multiply.
- **Should streams expire, or limits change while running?** SPEC.md asks for neither, so neither happens. A label that has filled up stays full for the life of the registry.

## Rules that must always hold
1. The order of an entry's labels never changes its stream number.
2. A stream keeps its number, whatever arrives later and whichever limit is reached. Different label sets share a number only in an overflow stream.
3. Every entry is counted in exactly one stream.
4. One service can't use up another's allowance.
5. A runaway label can't push a service past its limits, and what's turned away takes no memory.
6. When values are folded, the operators are told which label did it, once.
7. Recognizing a known stream allocates nothing.

## Other rules
- Names and values are compared byte for byte. Either can be empty, and an empty value isn't the same as a missing label.
- An entry with no labels has an ordinary stream of its own.
- A label that's repeated with the same value counts once.
- A value counts toward its label's limit only when it becomes part of a stream, so an entry in the catch-all uses no allowance.
- Streams with a folded label count toward the stream limit. Either limit can be 0.
- An alert is raised by the first entry that's over a limit, not by the one that exactly fills it.
- The value alert is raised once for each label of a service, and the other two once for each service. Once a service has raised the stream alert, it raises no more.
- An entry with conflicting values needs no stream, so it never raises the stream alert, even if its service is full.
- An alert's text escapes quotes, backslashes and control characters in a name, and cuts it at 1,000 bytes. The alert's fields have the whole name.
- If several labels could be named in one alert, it names the one that sorts first.
