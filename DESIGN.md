# Design

This page is for someone who changes the package. README.md explains its terms, and NOTES.md has the rules that a change must keep.

## Where things are
| Path | What's there |
|-|-|
| labelsets.stet | The public types and calls, with their claims. Their private steps are in registry/. |
| service.stet | One service's tables, limits and marks. service/ has a part for each other job: looking a stream up, admitting an entry that has none, reporting, retiring, and reading labels back. |
| reported.stet, alerts.stet | The alerts that a service remembers, and what an alert says. |
| tables/ | The flat tables that a service is made of. |
| registry/specs.stet, service/specs.stet | The spec functions that the claims use. |
| proved.stet, proofs/, tables/proofs/ | The claims about several calls, and the lemmas. |
| labelsets.tests, tests/ | The tests of the public calls, with a file for each subject. They share helpers.tests, traffic.tests (random entries and calls) and twins.tests (the registry beside the plain model in model.tests). |
| test/, bench/ | Scripts that run built programs, and the benchmarks. |

In the code, only a service is ever called full. A label that can take no more values is at its limit.

## How it works
- A name with one of its values is a term. A name of up to 32 bytes and a value of up to 64 are hashed and compared as two vectors.
- Each name owns some bits of a 128-bit code, where it says which of its terms a set has. So a set's code is exact, order doesn't affect it, and finding its stream usually reads one cache line. Twelve names always fit at the default limits. A set that doesn't fit is stored as a list of terms.
- A run of entries for one service is a batch. Its steady labels, which haven't changed since it began, are only compared with a copy, and not looked up.
- Once it's full, a service keeps the new values from its catch-all apart from those tables, in a set for each label that has a place.
- Marks are a set of names beside the tables. Each name in the tables also has a flag, which a lookup only reads while a marked label still has values.
- An entry that may owe an alert for a folded value is left to the general lookup, so the shortcuts only see entries that raise none.
- A stream is idle if its count is what it was at the last `retire_idle`, so an entry does no work for that. When any is, the service's tables are made afresh from the rest, which also frees their bits of the code.

Every match is confirmed by comparison, so a collision costs time but can't merge two streams.

## Changing the proofs
Each table claims that it finds what was added to it, and nothing else. tables/set_codes.stet proves that a set's code is exact, and service/lookup.stet that the lookups agree on the one stream that an entry belongs in, which the claims call its home. `stet doc FILE --code` prints a file without its proofs.

Keep `proved require` off `pub` functions. With one, every program that imports the package has to prove it all again.
