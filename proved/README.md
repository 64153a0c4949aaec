# A guide to the proofs
No program runs this folder, and the package's users can't import it. Its functions call the real
driver, so that a claim can speak of whole calls. Claims about a single function are beside it, in
driver/. The main README.md says what all of this proves, in a user's words.

**Begin with these three, in order.**

| File | What's in it |
|-|-|
| datasheet.stet | What's assumed of the chip. datasheet.tests checks that against the simulator |
| product.stet | The driver on that chip: what's always true, and what each call does |
| life.stet | Those claims added up, for one alarm through any list of events |

**They rest on these.**

| File | What's in it |
|-|-|
| layout.stet | What the chip's memory holds, and how each transfer changes that |
| polls.stet | What a poll does to the alarm's schedule |
| occurrences.stet | When a repeating alarm's occurrences are |

**Each of the rest stands by itself.**

| File | What's in it |
|-|-|
| calls.stet | What's true of every call: it ends, doesn't panic, and stops at a transfer that fails |
| first_read.stet | A correction's error is the clock's at its first read |
| holds.stet | How many transfers and bytes a hold takes |
| records.stet | What a save leaves, wherever it's cut short |
| rollbacks.stet | A one-off alarm that a format 1 driver saves stays one |

datasheet.stet, layout.stet and the spec functions repeat the driver on purpose, so that a slip in it
isn't in its claims too. Don't merge them with it.

The proofs in product.stet and polls.stet are near the prover's limit, so use `stet prove --thorough`,
and commit what it saves in proofs/found/. A harmless edit to the driver can lose one. Another split
by `cases` has usually brought it back.
