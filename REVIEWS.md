# Reviews

## 2027-01-09, at e1c3b10
**No bug found.**

### What I tried
- A second model, written apart from the project's, against built programs with and without AVX-512: 4.3 million entries in 3,780 registries, with retiring, changes of limits, marks and lifts among them. It had limits from 0 up, repeated and conflicting labels, entries of up to 128 labels, and text that was empty, held NULs or multibyte characters, or was on either side of 32, 64 and 255 bytes. Every number, count, alert, refusal, retired list and label usage agreed.
- Sizes: 200,000 services, two million label names, two million streams retired at once, and a million values in each of six shapes meant to upset the hashes. None took over 3 s.
- The largest limits, alerts for names that are empty, long or full of control characters, and README.md's example in a new project by `stet add`.

### For the owner to decide
README.md or NOTES.md allows each of these, but each could hurt.
1. **A mark hardly helps when the label's values come round again,** as user ids do. This is the open question in NOTES.md. At the default limits, send rounds of 100,000 entries, each with a random one of 300 pods and of 1,000 users. Mark `user` after the first round, and retire after each. Eleven rounds later, 86% of entries still go to the catch-all (87% before the mark), `user` has 925 values, and the stream alert still comes and names it. Folding all of its values would need only 300 streams. Old values last because they keep making *new* streams with other pods, and stopping that needn't move an established stream. With a million users, the mark works.
2. **After a mark is lifted, a runaway can be folded with no alert at all.** Mark `request`, record one value, lift the mark, and record 100,000 new values. All but 1,000 are folded, and no alert is raised. The ticket asks for this. It lasts until the folded stream is retired.
3. **Only a service's first conflict is ever reported.** After one entry with `a=1 a=2`, 100,000 with `tag=1 tag=2` go to the catch-all with no alert. Retiring and changing limits don't bring the alert back, so a bad release months later goes unreported.
4. **The only alert can name an innocent label.** With limits of 5 values and 1 stream, record `pod=a`, then 32 other names once each, then 100,000 values of `request`. The one alert names `pod`, since the 32 places are taken. With a request number in a label's name, beside `level`, it names `level`, though it does say that there are 10,001 labels.
5. **Retiring can take far more memory than the service did.** 10,000 streams that share one 100 KB value take 14 MB. Retiring them takes 980 MB, since each retired stream has its own copy. README.md says to limit an entry's size, but doesn't count the returned list in what `retire_idle` holds.

### What's called proved
README.md said too much in two places, and is corrected. The program's answers are right in both.
- **`is_overflow` isn't proved for a folded stream whose label has room again.** Its claim only covers a stream that some entry would go to now. With limits 1 and 10, record `request=1` and `request=2`, and raise the value limit to 5. In a scratch copy that then says stream 2 isn't overflow, the claims on `is_overflow` were still proved. A test against the model catches that slip.
- **`value_count` isn't proved to be "the true number".** It's proved to count the values in the service's tables. That some stream has each of them is only proved just after streams are retired. README.md said so under another rule, and now says it once for all the rules that depend on it.

## 2027-01-09, second review, at 19e105b
**No bug found.** I looked where the review above didn't, and skipped the check of what's called proved, as the issue said to.

### What I tried
- Other builds: 450,000 random calls, with entries of up to 130 labels, gave the same output from plain, `--dev`, `--min`, JavaScript and Wasm builds, each with its own seeds.
- A program that imports the package, as a plain build and as a release. Four cores shared one registry under a lock while retiring, marking and lifting, and all 4,000,000 entries were counted. The package passes `stet release` too.
- A service with 4.5 GB of values, which is past where its tables' 32-bit places end. Numbers, labels and counts were right before and after retiring.
- Unlucky seeds: 20,000 for each of four shapes of traffic, and then 0 and the largest. Timed again, the slowest took 1.2 times the median.
- The ticket's "same answers, and no slower": the three benchmarks against the commit before marks. The ingester's digest is the same, and the times agree within the machine's noise.
- README.md's figures for retiring and for turned-away values, which are about right, though retiring a million streams took 0.5 s and not 0.4 s. A million vacant numbers add 0.5 ms to a call that retires a stream, and 200,000 marks add 1.3 ms. Memory stayed under 9 MB through 5,000 rounds of new names, marks and retiring.

### For the owner to decide
README.md or NOTES.md allows each of these, but each could hurt. The five above still stand.
1. **Retiring on a timer, as README.md advises, can hide a runaway for good.** At the default limits, send rounds that each have the same 9,900 streams (330 values of `pod` with 30 of `path`), and then `pod=0` with 400 new values of `request`. With no retiring, the runaway alert names `request`. With `retire_idle` after each of 100 rounds, 35,000 entries go to the catch-all, and there are 50 alerts, which all name `pod`. `request` is never named, and `label_usage` shows it with at most 100 values. Each call that retires a stream restarts the count, so a label is only named if it passes the limit between two such calls. Here that takes 501 values a round. README.md's list under "It can't name" leaves this case out, and an operator who trusts the alert would mark the wrong label.
2. **Raising the value limit may not help, and nothing says why.** With limits of 99 values and 100 streams, record 100 pods. The last is folded, which raises the value alert and fills the service. Raise the value limit to 1,000, and keep sending 500 pods, with a retirement after each round. 401 of them are folded in every round. The stream limit is now the cause, but the stream alert never comes.
3. **One value too many uses up the alert for a much larger incident.** At the default limits, record 1,001 pods, take the value alert, and raise the value limit to 2,000. If `pod` then takes 100,000 new values before the folded stream is retired, 99,000 are folded with no alert. It has the same cause as the first review's case 2, but needs no mark.
