# Notes

## Rules that must always hold
1. A witness counts as one source for a point, however many passages and documents repeat them. Two who have been merged are one witness.
2. Excluded evidence never supports or contradicts a point. A passage is excluded exactly when a lawyer has excluded its document or a granted motion covers it.
3. Denying or deleting a granted motion leaves the findings exactly as if it had never been granted.
4. Asking what would fail without a document, or if motions were granted, changes nothing, and the answer is what excluding it or granting them would really do.
5. The lawyer hears of every point that lacks the sources she wants and every claim that depends on one witness, and of none that doesn't.
6. Every finding is one complete sentence with its documents and pages, and every list begins with exactly how many findings follow.
7. Only a case's members see or change it, and only its lawyers decide what has to be proved, what's excluded and who's a member. Nothing that a paralegal does changes a motion, and her merge never changes which passages any motion covers.
8. A merge is done whole or not at all. It loses no passage or link, and changes no other witness's passages. A refusal changes nothing.
9. An edit that gives a motion no status never changes its ruling, and one that gives a passage no new page never changes its pages.
10. Nobody can add or rename an entry so that it has the same name as another in its list.
11. The reason given for refusing a name is true of that name.
12. Every case that's already saved still opens, with the same findings.

## Other rules

### Findings
- A claim depends on one witness when that witness is the only source for at least one of its points, since a claim has to establish every point. That holds even if the lawyer asked for just one source.
- A point fails when it has fewer independent sources than the lawyer wants, and a claim fails when one of its points does. A contradiction is reported, but cancels no support: weighing it is her job.
- A finding with no evidence cites nothing. It says that no document supports the point, or that the claim has no points. Any other keeps all of its references, however many, grouped by document.
- Findings come a claim at a time, in the order that claims were added. Within a kind, they follow the order of their points. A point's witnesses, and its contradictions, come in the order that each witness first appears, by document and then by page.
- A report's opening sentence says if the document is already excluded, the motion is already granted, or no motion is pending. Failing those, it says if the case has no claims.

### Passages, documents and deletions
- Every passage names one witness. For a record, such as a bank statement, that's whoever made it or will vouch for it.
- A passage has one stance on each point, and can't be moved to another document.
- A passage's text has up to 10,000 characters, and can't be empty or only spaces, tabs and line breaks.
- Only a lawyer may rename or delete an excluded document, including one that a granted motion targets whole. So a paralegal who deletes that gets 403, where a lawyer gets 409.
- Where only a lawyer may rename a witness or a document, a paralegal's PUT gets 403 even if it has the same name.
- Any member may delete any passage, even one that's excluded.
- Deleting a claim deletes its points, and deleting a point or a passage deletes its links. A document or a witness can't be deleted while it has passages. A case can't be deleted.

### Motions and merges
- A motion's targets are shown as they were sent, in the same order and with any repeats. A target's field that's null counts as left out.
- A range of pages never makes its document an excluded one, even if it covers every passage there.
- A PUT to a motion that gives none of its fields gets 400 before any 403, and before a 404 for the motion.
- A merge puts the kept witness in each of the duplicate's places among a motion's targets, so a motion that targeted both has her twice.
- A merge whose body can't be read gets 400 first. Then come 404 for the duplicate, 400 for the kept witness, and 403 for a paralegal.

### Names
- A name, a title or a point's text is one line of up to 200 characters, with a visible letter or a digit in it. A modifier such as ʼ isn't one.
- It may not hold a control character (U+0000 to U+001F and U+007F to U+009F, which include the tab and most line breaks), a line or paragraph separator (U+2028 and U+2029), a direction mark (U+061C, U+200E, U+200F, U+202A to U+202E and U+2066 to U+2069), or the private-use characters U+10FE80 to U+10FEFF, which count as control characters here. Other invisible characters, such as U+200B, are allowed.
- A name that holds one of those gets 400 with the reason "can't have a tab, line break, direction mark or other control character, which pasted text may hide", whatever else is wrong with it. Any other name that's too long or has no letter or digit gets "must be one line of up to 200 characters, with a letter or a digit in it".
- Two names are the same exactly when they differ only in case, invisible characters, how an accent is encoded, a straight or a curly apostrophe (' ’ ‘ ʼ), closing punctuation (. , ! ? ; :), or spaces, full stops and commas, present or absent. Between two digits of any script, those last still keep numbers apart, so "Exhibit 1.1" is "Exhibit 1 1" but isn't "Exhibit 11".
- The letters i, I, ı and İ differ only in case, since Turkish and English pair them differently. So "Kır" and "Kir" are one name, as both are "KIR".
- A name is compared with the others in its list. The lists are a case's witnesses, its documents, its claims and its motions, and each claim's points. An entry may be renamed to another spelling of its own name.
- Where a saved list already holds the same name twice, both entries stay, and an edit that leaves the name exactly as it is works. Respelling either gets 409 until the other is renamed, deleted or merged away.
- A name is read as it was typed, without the closing punctuation and invisible characters at its end. If another program has saved any kind of line break in one, it's read as a space.

### Accounts
- The accounts are one firm's: a lawyer may put any of them on her case, and they don't have to accept. An account can't be listed, closed or demoted.
- A member of staff's own token doesn't open a case that they aren't on.
- Once a token is replaced it can't add an account or issue a token, even by a request that was under way. Its other requests that were under way may still finish.
- Issuing a token for the admin's account doesn't end ADMIN_TOKEN.
- Ids count up across all cases, so the gaps between the ids in one show how many entries the others have added.

### Limits
- A case holds up to 200 claims, 2,000 points, 20,000 links and 200 motions, and one more gets 409. Cases, witnesses, documents and passages have no limit on their number.
- A page is a number from 1 to 999,999,999, and a point can want from 1 to 1,000 sources.
