# Notes

## Open questions
- Should a name be allowed to hold U+10FE80 to U+10FEFF? They're private-use characters, which Stet reserves to stand for bytes that aren't text. They have always been refused, so for now they get the reason about control characters, although Unicode doesn't call them that.

## Rules that must always hold
1. A witness counts as one source for a point, however many passages and documents repeat them.
2. Excluded evidence never supports a point.
3. I hear of every point that lacks the sources I want and every claim that depends on one witness, and of none that doesn't.
4. Asking what would fail without a document changes nothing, and the answer is what excluding it would really do.
5. Every finding is one complete sentence with its documents and pages, and every list begins with exactly how many findings follow.
6. Only a case's members see or change it, and only its lawyers decide what has to be proved, what's excluded and who's a member.
7. Nobody can add or rename an entry so that it has the same name as another in its list.
8. Every case that's already saved still opens, with the same findings.
9. A passage that a granted motion covers never supports or contradicts a point, and motions take away no other passage.
10. Asking about motions changes nothing, and the answer is what granting them would really do.
11. Denying or deleting a granted motion leaves the findings exactly as if it had never been granted.
12. After a merge, the two witnesses count as one source for every point.
13. A merge loses no passage or link, and changes no other witness's passages.
14. A merge is done whole or not at all, and any refusal changes nothing.
15. An edit that gives a motion no status never changes its ruling, and one that gives a passage no new page never changes its pages.
16. Nothing that a paralegal does changes a motion, and her merge never changes which passages any motion covers.
17. The reason given for refusing a name is true of that name.

## Other rules
- A claim depends on one witness when that witness is the only source for at least one of its points, since a claim has to establish every point. That holds even if the lawyer asked for just one source.
- Every passage has to name a witness. For a record, such as a bank statement, that's whoever made it or will vouch for it.
- A point fails when it has fewer independent sources than the lawyer wants, and a claim fails when one of its points does. A contradiction is reported, but cancels no support: weighing it is her job.
- A finding with no evidence cites nothing. It says that no document supports the point, or that the claim has no points.
- A finding keeps all of its references, however many, grouped by document, with neighboring pages read as a range.
- A motion's targets are shown as they were sent, in the same order and with any repeats. A field that's null counts as left out.
- A PUT to a motion that gives none of its fields gets 400 before any 403, and before a 404 for the motion.
- A merge puts the kept witness in each of the duplicate's places among a motion's targets, whatever its status. So a motion that targeted both has her twice, and one that targeted either covers the passages of both.
- A merge whose body can't be read gets 400 first. Then come 404 for the duplicate, 400 for the kept witness, and 403 for a paralegal if a motion targets either.
- A range of pages never makes its document an excluded one, even if it covers every passage there.
- Any member may correct a passage that no granted motion covers, even so that one then does.
- Any member may delete any passage, even one that a granted motion covers or that's in an excluded document.
- Findings come a claim at a time, in the order that claims were added. A claim's gaps are its unsupported points, then those with too few sources, then the witnesses it depends on, then contradictions.
- Within a kind, findings follow the order of their points. A point's witnesses, and its contradictions, come in the order that each witness first appears, by document and then by page.
- An excluded passage contradicts nothing, just as it supports nothing.
- Asking about a document or about motions reports only what would get worse. A claim that's already short of sources isn't said to fail, though its points' further losses are reported.
- A report's opening sentence says if the document is already excluded, the motion is already granted, or no motion is pending. Failing those, it says if the case has no claims.
- Two names are the same if they differ only in case, invisible characters, how an accent is encoded, a straight or a curly apostrophe (' ’ ‘ ʼ), closing punctuation (. , ! ? ; :), or spaces, full stops and commas, present or absent. Between two digits of any script, those last still keep numbers apart, so "Exhibit 1.1" is "Exhibit 1 1" but isn't "Exhibit 11".
- No other spellings are one name. "Lee" is a different witness from "Lee…", "Lee。", the full-width "Ｌｅｅ", and "Lee" followed by a blank braille cell (U+2800).
- The letters i, I, ı and İ differ only in case, since Turkish and English pair them differently. So "Kır" and "Kir" are one name, as both are "KIR".
- Adding or renaming to a name that's in the list gets 409, and changes nothing. The lists are a case's witnesses, its documents, its claims and its motions, and each claim's points. An entry may be renamed to another spelling of its own name.
- Where a saved list already holds the same name twice, both entries stay, and an edit that leaves the name exactly as it is works. Respelling either gets 409 until the other is renamed, deleted or merged away.
- No name, title or point's text may hold a control character (U+0000 to U+001F and U+007F to U+009F, which include the tab and most line breaks), a line or paragraph separator (U+2028 and U+2029), a direction mark (U+061C, U+200E, U+200F, U+202A to U+202E and U+2066 to U+2069), or U+10FE80 to U+10FEFF. Other invisible characters, such as U+200B, are allowed.
- A name that holds one of those gets 400 with the reason "can't have a tab, line break, direction mark or other control character, which pasted text may hide", whatever else is wrong with it. Any other name that's too long or has no letter or digit gets "must be one line of up to 200 characters, with a letter or a digit in it".
- A name is read as it was typed, without the closing punctuation and invisible characters at its end. If another program has saved any kind of line break in one, it's read as a space.
- A passage has one witness, and one stance on each point. It can't be moved to another document.
- Only a lawyer may rename or delete an excluded document, including one that a granted motion targets whole. So a paralegal who deletes that gets 403, where a lawyer gets 409.
- Where only a lawyer may rename a witness or a document, a paralegal's PUT gets 403 even if it has the same name.
- Deleting a claim deletes its points, and deleting a point or a passage deletes its links. A document or a witness can't be deleted while it has passages, or while a motion of any status targets it. A case can't be deleted.
- The accounts are one firm's: a lawyer may put any of them on her case, and they don't have to accept.
- Staff are trusted. Their own token doesn't open a case that they aren't on, but they can reach any case by issuing a member's token. An account can't be listed, closed or demoted.
- Ids count up across all cases, so the gaps between the ids in one show how many entries the others have added.
- Once a token is replaced it can't add an account or issue a token, even by a request that was under way. Its other requests that were under way may still finish.
- Issuing a token for the admin's account doesn't end ADMIN_TOKEN, and changing that setting doesn't end the issued token.
- A case holds up to 200 claims, 2,000 points, 20,000 links and 200 motions, and one more gets 409. Cases, witnesses, documents and passages have no limit on their number. A name is one line of up to 200 characters with a visible letter or a digit in it (a modifier such as ʼ isn't one), a passage has up to 10,000, a page is a number from 1 to 999,999,999, and a point can want from 1 to 1,000 sources.
