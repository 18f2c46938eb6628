# Reviews

## 2027-01-07, at cefcde0
**No bug found.**

### What I tried
All on the built server, with Postgres 15.

- **A model of my own.** 200 random cases of 220 steps each, by a lawyer, a paralegal and an outsider, through two copies of the server. Every status agreed with it, as did the findings of 28,180 reports, word for word, and the lists of motions, documents and links.
- **Callers at once.** 120 rounds of overlapping merges, new passages and reports, with `Idempotency-Key` retries. In 10 a server was killed, and in 10 its database connections were cut. No passage, link or target was lost or doubled, and no bar moved.
- **Odd input.** Huge and mistyped ids and pages, unknown and repeated fields, NUL and half surrogates, the longest names and passages, other alphabets, `Accept` headers, and paging past a witness who had just been merged away.
- **An upgrade.** A case saved by the build at c823525, with both "J.R. Ewing" and "JR Ewing", kept its findings, and the two could be merged.
- **The largest case,** with short names and five shapes of stale statistics, and 30 callers at once. With four of the shapes, a merge of 20,000 passages and as many targets took under a second. With the fifth it got 503 after 30 s. I don't count that as a bug, since it took autovacuum turned off, 2,000 older cases with exactly one witness each, and 20,000 witnesses in the new one.

### For the owner to decide
README.md or NOTES.md allows each of these, but each could hurt. The worst is first. In the first four, "She complained" wants 2 sources, Ana Ortiz and Dina Shah support it, and Carl Webb contradicts it.

1. **One wrong id from a paralegal can exclude a witness's evidence and lose whose it was.** A granted motion bars Carl Webb. She merges Ana Ortiz into him and gets 200, and the point drops to one source. She gets 403 for correcting the passage afterward. Once the motion is deleted, the chart says that the point has "enough support, from Carl Webb and Dina Shah at page 1 of Ortiz deposition…". No list shows which passages were Ana's. Should merging into a barred witness take a lawyer, as rule 6 in NOTES.md suggests?
2. **A paralegal can change whom a pending motion is against.** It targets Carl Webb, and she merges him into Dina Shah. It now targets Dina, and the worst case goes from 0 findings to the claim failing. The lawyer isn't told that her motion changed. The merge ticket asks for targets to move, but its example has a lawyer do it.
3. **A document that's entered twice sounds safe to lose.** Enter Dina's passage under both "Exhibit 12" and "Ex. 12". The answer is then `0 findings follow on what would fail without Exhibit 12.`, and with Exhibit 12 excluded the point still "has enough support". Witnesses can be merged, but documents can't.
4. **A name that was merged into a barred witness can be entered again, and counts.** Ana Ortiz is barred, and "A. Ortiz" is merged into her. A paralegal adds "A. Ortiz" again and links a passage, and the point "has enough support, from A. Ortiz and Dina Shah". The ticket asks for the name to be free, though only a lawyer may free a barred witness's name by renaming her.
5. **A paralegal gets 403 for merging away a barred duplicate,** although the ticket says that whoever notices a duplicate may merge it. Until a lawyer does, the same person's other entry still counts as a source. NOTES.md already asks about this.
6. **A token issued for the admin's account works alongside ADMIN_TOKEN.** NOTES.md says that changing the setting doesn't end it. So after a leak, changing ADMIN_TOKEN isn't enough, and README.md doesn't say to replace that token too.
7. **Two different people can be refused as one name.** "Ann Alee" gets 409 beside "Anna Lee". The reply is only "it already exists", so it doesn't say which entry is in the way.

## 2027-01-07, a second review, at e69e465
**No bug found.**

### What I tried
All on the running server, with Postgres 15. I left out what the review above had tried.

- **Races in a forced order,** by holding the case's lock. A demotion, a removal or a granted motion stopped the write that was queued behind it. Of two lawyers who left at once, one stayed. A slow request whose token was replaced while its body arrived changed nothing.
- **Repeats** under one `Idempotency-Key`, after a demotion, a removal and a merge, and from another account. None was done twice, or showed what its caller could no longer see.
- **Operating it.** A dump and restore kept the findings, and the rules on names and the last lawyer. Those rules also held in 15 new installations, each killed three times as it started, and then started as three copies at once. README.md's first case gives the answers that it shows.
- **Names.** 5,723 respellings of 4,422 characters, by case and by accent encoding, all got 409. I also tried every kind of space, and names whose keys grow when they're normalized.
- **The JSON** of 2,396 findings, of all ten kinds, on 100 random cases. Each one's kind, ids and references agreed with its sentence, and the reports by `claim_id` added up to the whole one.
- **Size.** The largest case, entered through the API with the longest names. Twenty callers who raced for the last five points or links got exactly five. With 500,000 more passages, reports took under half a second, and merging their witness took 9 s. Among 1,000 cases with a million links between them, no request that I tried took over 40 ms.

### For the owner to decide
I don't count these as bugs, but each could hurt. The worst is first, and none is in the list above. In the first four, "She complained" wants 2 sources, and has Ana Ortiz at pages 14 to 16 of Ortiz deposition and Dina Shah at page 1 of Exhibit 12.

1. **An edit from an out-of-date copy silently undoes a ruling.** One lawyer grants a motion against Ortiz deposition. Another, who listed it earlier, corrects its title, and has to send its status too. She gets 200, the motion is pending again, and the gaps have `0 findings`. Should a PUT be refused if the entry has changed since it was read?
2. **Fixing a typo can take a passage out of a motion's reach.** A pending motion targets page 16. A paralegal corrects Ana's text, and leaves out the optional `last_page`. The passage shrinks to page 14, and the worst case goes from 3 findings to 0. Once the motion is granted, the point still "has enough support".
3. **A paralegal can get round a granted motion by entering the passage again.** Pages 14 to 16 are struck, and she gets 403 for moving the passage to page 17. But she may delete it, and enter and link the same words at page 17. The point then "has enough support", and no trace of the struck passage is left.
4. **A copy of the server from before motions counts barred evidence, if it's still running.** It won't start on the upgraded database, but it isn't stopped. With Ana barred, the current build gave 2 gaps, and the build at 5256508 beside it gave `0 findings`. README.md doesn't say to stop old copies before an upgrade.
5. **Two spellings that look and sound the same count as two sources.** Enter "Ana Ortiz-Lee" with a plain hyphen, and again with a non-breaking one (U+2011). A point that wants 2 then "has enough support, from Ana Ortiz-Lee and Ana Ortiz‑Lee", and the gaps have `0 findings`. Straight and curly double quotes also make two names, although apostrophes don't.
6. **The reply doesn't show that an id was wrong.** Putting the wrong account on a case gets 204, with no name, and that person is a member at once. Deleting the wrong claim gets 204 too, and takes its points and their links with no undo. The log doesn't say which case or entry it was.
7. **A pasted name can be refused for a reason that isn't true of it.** "Exhibit 7" after an invisible direction mark (U+202A), or a Hebrew name after U+200F, gets 400: "must be one line of up to 200 characters, with a letter or a digit in it". So does a name with a tab. Refusing those is fair, but neither the reply nor the limits in NOTES.md mention them, and the user can't see what to take out.
8. **Reports at the same time take far more memory than README.md's 400 MB.** The largest case's chart, as JSON, took the server to 2.3 GB for 16 callers and 3.2 GB for 48. Each got 200, and another case's read and write together waited up to 2 s.
