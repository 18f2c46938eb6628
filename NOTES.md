# Notes

## Open questions
SPEC.md leaves these open. Each has the answer that the program follows until the owner says otherwise.

- **When does a claim "depend on one witness"?** When that witness is the only source for at least one of its points, since a claim has to establish every point. That holds even if the lawyer asked for just one source.
- **Who is the witness for a record, such as a bank statement?** Every passage has to name a witness, so for a record it's whoever made it or will vouch for it. Counting a passage with no witness as a source of its own could overstate a case.
- **What does it mean to "fail"?** A point fails when it has fewer independent sources than the lawyer wants, and a claim fails when one of its points does. A contradiction is reported, but cancels no support: weighing it is her job.
- **What does a finding cite if there's no evidence?** Nothing. It says that no document supports the point, or that the claim has no points.
- **What if a finding has too many references to be short?** It keeps them all, grouped by document, with neighboring pages read as a range.
- **Can part of a document be excluded?** No, only a whole one. A passage that's struck out can be unlinked or deleted.

## Rules that must always hold
1. A witness counts as one source for a point, however many passages and documents repeat them.
2. Excluded evidence never supports a point.
3. I hear of every point that lacks the sources I want and every claim that depends on one witness, and of none that doesn't.
4. Asking what would fail without a document changes nothing, and the answer is what excluding it would really do.
5. Every finding is one complete sentence with its documents and pages, and every list begins with exactly how many findings follow.
6. Only a case's members see or change it, and only its lawyers decide what has to be proved, what's excluded and who's a member.
