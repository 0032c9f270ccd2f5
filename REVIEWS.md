# Reviews

## 2027-01-09, at e1c3b10
**No bug found.**

### What I tried
- A second model, written apart from the project's, against built programs with and without AVX-512: 4.3 million entries in 3,780 registries, with retiring, changes of limits, marks and lifts among them. It had limits from 0 up, repeated and conflicting labels, entries of up to 128 labels, and text that was empty, held NULs or multibyte characters, or was on either side of 32, 64 and 255 bytes. Every number, count, alert, refusal, retired list and label usage agreed.
- Sizes: 200,000 services, two million label names, two million streams retired at once, and a million values in each of six shapes meant to upset the hashes. None took over 3 s.
- The largest limits, alerts for names that are empty, long or full of control characters, and README.md's example in a new project by `stet add`.

### For the owner to decide
README.md or NOTES.md allows each of these, but each could hurt.
1. **A mark hardly helps when the label's values come round again,** as user ids do. This is the open question in NOTES.md. At the default limits, send rounds of 100,000 entries, each with a random one of 300 pods and of 1,000 users. Mark `user` after the first round, and retire after each. Eleven rounds later, 86% of entries still go to the catch-all (87% before the mark), `user` has 925 values, and the stream alert still comes and names it. Folding all of its values would need only 300 streams. Old values last because they keep making *new* streams with other pods, and stopping that needn't move an established stream. With a million users, the mark works.
2. **After a mark is lifted, a runaway can be folded with no alert at all.** Mark `request`, record one value, lift the mark, and record 100,000 new values. All but 1,000 are folded, and no alert is raised. The ticket asks for this. It lasts until the folded stream is retired.
3. **Only a service's first conflict is ever reported.** After one entry with `a=1 a=2`, 100,000 with `tag=1 tag=2` go to the catch-all with no alert. Retiring and changing limits don't bring the alert back, so a bad release months later goes unreported.
4. **The only alert can name an innocent label.** With limits of 5 values and 1 stream, record `pod=a`, then 32 other names once each, then 100,000 values of `request`. The one alert names `pod`, since the 32 places are taken. With a request number in a label's name, beside `level`, it names `level`, though it does say that there are 10,001 labels.
5. **Retiring can take far more memory than the service did.** 10,000 streams that share one 100 KB value take 14 MB. Retiring them takes 980 MB, since each retired stream has its own copy. README.md says to limit an entry's size, but doesn't count the returned list in what `retire_idle` holds.

### What's called proved
README.md said too much in two places, and is corrected. The program's answers are right in both.
- **`is_overflow` isn't proved for a folded stream whose label has room again.** Its claim only covers a stream that some entry would go to now. With limits 1 and 10, record `request=1` and `request=2`, and raise the value limit to 5. In a scratch copy that then says stream 2 isn't overflow, the claims on `is_overflow` were still proved. A test against the model catches that slip.
- **`value_count` isn't proved to be "the true number".** It's proved to count the values in the service's tables. That some stream has each of them is only proved just after streams are retired. README.md said so under another rule, and now says it once for all the rules that depend on it.
