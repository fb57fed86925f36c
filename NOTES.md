# Notes

## Open questions about the spec
These can each do someone harm, so please decide them before a release:
- **Should strangers be able to use up the server?** They can. Anyone can create an account, and nothing limits how many families one starts, or how many people a family has. A family that everyone has left is never erased. Three accounts filled a server with 512 MB in about ten seconds, and another family's saves were then refused. A family of 300 witnesses takes 0.8 seconds of a core for each first screen. The alternatives are accounts by invitation only (`anyone_may_join`), or quotas.
- **Should an interviewer's edit take an approved answer out of the book?** It does, even if they undo it. If the teller has died, or can no longer sign in, it's then out for good. The alternative is to keep the approved words there until new ones are approved, unless it was the teller who edited them.
- **Should someone who is removed be able to take their words back?** They can't, so an organizer can keep a story in the book against its teller's wishes. The alternative is to leave them their own answers.
- **Should a question be changeable once an answer to it has been written, or was once approved?** It is, while none is in the book, since a refusal would give away that an answer exists. The teller sees the new question when they approve, but isn't told that it has changed. The alternative is to save the question with the answer, and show what has changed in it.
- **May an organizer undo a relative's own "no visits"?** They may, and the relative's switch then says that they're happy to be interviewed. The alternative is that only the relative can undo their own.
- **What if the only organizer dies, or their account is disabled?** Nobody can then be let in or removed, and staff can't help. A relative whose account is disabled is still suggested, though they can't approve. The alternative is for staff, or the other relatives, to name a new organizer.
- **Should the book, My answers and a visit's screen come in pages?** Each is sent whole. They open with 2,000 answers of 20,000 plain letters, but not with 1,000 such answers in four-byte characters. Past about 250 MB of approved words, most of a family's other screens would fail too.

These are readings of the brief:
- **When is someone five?** Only a birth year is known, so they count from the year in which they turn five. Someone born in 1940 can witness 1945, even if their birthday was in December.
- **Does the family keep the old words while an edit waits for approval?** No. An edit takes the answer out of the family book at once, since it may be meant to take something back.
- **Is a question answered once the interviewer has written something?** No, only once the teller has approved it. Otherwise the list of open questions would give away that a private answer exists.
- **Is a visit to one person, or to a household?** To one person.
- **What becomes of someone's answers when they leave, or are removed?** Those that they approved stay in the book, and nobody can edit them. They'd have to be let in again to take one out.
- **Can someone take part without an account?** No, since only a teller can approve. Nobody can enter a life or approve on another's behalf.
- **Does a village count as the region that it's in?** No. Two places are the same if their names are, or if an organizer says that they are.

## Rules that must always hold
Who may see and do what:
- **A visitor** can only sign in or create an account.
- **Someone with an account** can start a family, or ask to join one by its link. Until they're let in, they see only its name. They belong to one family at a time.
- **A relative** sees their family's people, questions, planned visits and book, and nothing of any other family. They can post questions, say where they've lived, and volunteer.
- **A volunteer** is a relative who can also plan a visit, and write down the answers as its interviewer.
- **A teller** is the relative whose answer it is. They can correct it, ask for a change, approve it, take their approval back, or delete it.
- **An organizer** is a relative who also lets people in, removes them, makes other organizers, and tidies questions and place names. They see no more of a private answer than anyone else does.
- **The site's staff and admins** look after accounts. That shows them nothing of any family.

Witnesses and visits:
- Someone is a witness only if, in one and the same year of the question's, they lived in its place and were at least five.
- No visit would cover more unanswered questions than the first that's suggested.
- Only a volunteer plans a visit, in their own name, and never to themselves.
- Two volunteers never have a visit planned to the same relative.

Answers:
- An answer is only taken from a witness, by whoever is visiting them.
- Until its teller approves an answer, nobody but the teller and the interviewer can read it, change it, or tell that it exists.
- Only the teller approves an answer, and only in the words that they were shown.
- An approval, a request for a change or a delete is refused if anything has been done to the answer since it was shown, even if that was undone. Keeping it private has no such check.
- The family book has only words that their teller approved. Any edit needs fresh approval.
- Only the teller takes an answer out of the book without an edit, or deletes one that has ever been approved.
- A question isn't changed while it has an approved answer.

The family:
- Nobody gets into a family unless they ask and an organizer lets them in.
- A family that has anyone in it, or waiting to be let in, has an organizer.
- Only you can say when you were born, where you lived, what you don't remember, and whether you volunteer.
- A question is posted in its author's own name, and only they or an organizer can change it.

## Other rules that a user would notice
- The years of moving in and out both count as years in that place. A home with no last year is where they still live.
- Capitals, extra spaces, invisible characters and the shape of an apostrophe or a dash make no difference to a place's name, but accents do. Turkish ı and İ count as i.
- Linking a place's name brings its other names along, and separating a name frees just that one.
- No year can be in the future, no home can come before its owner's birth, and nobody is over 125. A year or a day is only future or past once it's so in every time zone.
- Of two visits that cover as much, the one to the elder relative is suggested. Each later suggestion covers the most of what's left. Planning a visit doesn't change the suggestions.
- A witness can say that they don't remember something. The family can see that, and the question then doesn't count toward a visit to them, until it's changed.
- A relative, or an organizer, can say that they can't have visits. They're still a witness, but aren't suggested, and no new visit to them can be planned.
- A visit needn't have a day, and can't be put on one that has passed. It lasts until its interviewer, its teller or an organizer ends it, or either of the two leaves the family. Its answers stay.
- A question can have several answers, but only one from each teller to each interviewer.
- A teller has to be a witness when they approve, too. An approved answer stays if they later change where they lived.
- A question is never deleted, only set aside. It then isn't suggested and takes no new answers, but one that's already written can still be approved.
- The only organizer has to hand over before leaving. If nobody else is in the family they can leave, after a warning that nobody will see it again. That stops its link working, and turns away whoever is asking to join.
- Signing out erases any typing that wasn't saved from the device, and asks first if that's an answer or a new question. It's also erased, without asking, if the session has expired by the time that the page is next opened.
- A family can have 2,000 questions, and a relative 100 homes. An answer can have 20,000 characters.
