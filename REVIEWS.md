# Reviews

## 2027-01-07, at cefcde0
**No bug found.**

### What I tried
All on the built server, with Postgres 15.

- **A model of my own.** 200 random cases of 220 steps each, by a lawyer, a paralegal and an outsider, through two copies of the server. Every status agreed with it, as did the findings of 28,180 reports, word for word, and the lists of motions, documents and links.
- **Callers at once.** 120 rounds of overlapping merges, new passages and reports, with `Idempotency-Key` retries. In 10 a server was killed, and in 10 its database connections were cut. No passage, link or target was lost or doubled, and no bar moved.
- **Odd input.** Huge and mistyped ids and pages, unknown and repeated fields, NUL and half surrogates, the longest names and passages, other alphabets, `Accept` headers, and paging past a witness who had just been merged away.
- **An upgrade.** A case saved by the build at c823525, with both "J.R. Ewing" and "JR Ewing", kept its findings, and the two could be merged.
- **The largest case,** with short names and five shapes of stale statistics, and 30 callers at once. With four of the shapes, a merge of 20,000 passages and as many targets took under a second. With the fifth it got 503 after 30 s. I don't count that as a bug, since it took autovacuum turned off, 2,000 older cases with exactly one witness each, and 20,000 witnesses in the new one.

### For the owner to decide
README.md or NOTES.md allows each of these, but each could hurt. The worst is first. In the first four, "She complained" wants 2 sources, Ana Ortiz and Dina Shah support it, and Carl Webb contradicts it.

1. **One wrong id from a paralegal can exclude a witness's evidence and lose whose it was.** A granted motion bars Carl Webb. She merges Ana Ortiz into him and gets 200, and the point drops to one source. She gets 403 for correcting the passage afterward. Once the motion is deleted, the chart says that the point has "enough support, from Carl Webb and Dina Shah at page 1 of Ortiz deposition…". No list shows which passages were Ana's. Should merging into a barred witness take a lawyer, as rule 6 in NOTES.md suggests?
2. **A paralegal can change whom a pending motion is against.** It targets Carl Webb, and she merges him into Dina Shah. It now targets Dina, and the worst case goes from 0 findings to the claim failing. The lawyer isn't told that her motion changed. The merge ticket asks for targets to move, but its example has a lawyer do it.
3. **A document that's entered twice sounds safe to lose.** Enter Dina's passage under both "Exhibit 12" and "Ex. 12". The answer is then `0 findings follow on what would fail without Exhibit 12.`, and with Exhibit 12 excluded the point still "has enough support". Witnesses can be merged, but documents can't.
4. **A name that was merged into a barred witness can be entered again, and counts.** Ana Ortiz is barred, and "A. Ortiz" is merged into her. A paralegal adds "A. Ortiz" again and links a passage, and the point "has enough support, from A. Ortiz and Dina Shah". The ticket asks for the name to be free, though only a lawyer may free a barred witness's name by renaming her.
5. **A paralegal gets 403 for merging away a barred duplicate,** although the ticket says that whoever notices a duplicate may merge it. Until a lawyer does, the same person's other entry still counts as a source. NOTES.md already asks about this.
6. **A token issued for the admin's account works alongside ADMIN_TOKEN.** NOTES.md says that changing the setting doesn't end it. So after a leak, changing ADMIN_TOKEN isn't enough, and README.md doesn't say to replace that token too.
7. **Two different people can be refused as one name.** "Ann Alee" gets 409 beside "Anna Lee". The reply is only "it already exists", so it doesn't say which entry is in the way.
