# Notes

## Open questions about the spec
There are none.

## Rules that must always hold
Who may see and do what:
- **A visitor** can only sign in or create an account.
- **Someone with an account** can start a family, or ask to join one by its link. Until they're let in, they see only its name. They belong to one family at a time.
- **A relative** sees their family's people, questions, planned visits and book, and nothing of a family that they were never in. They can post questions, say where they've lived, and volunteer.
- **Someone who has left a family, or was removed,** learns nothing of it but its name and their own stories in its book, with their questions. They can take each of those out, even from another family, and then no longer see it. To edit, approve or delete one, they have to be let in again.
- **A volunteer** is a relative who can also plan a visit, and write down the answers as its interviewer.
- **A teller** is the relative whose answer it is. They can correct it, ask for a change, approve it, take their approval back, or delete it. Nobody can approve on their behalf, so they need an account.
- **An organizer** is a relative who also lets people in, removes them, makes other organizers, and tidies questions and place names. They see no more of a private answer than anyone else does.
- **The site's staff and admins** look after accounts. That shows them nothing of any family, and they never name an organizer.

Witnesses and visits:
- Someone is a witness only if, in one and the same year of the question's, they lived in its place and were at least five.
- No visit would cover more unanswered questions than the first that's suggested.
- Only a volunteer plans a visit, in their own name, and never to themselves.
- Two volunteers never have a visit planned to the same relative.
- Only a relative can undo their own "no visits", whatever an organizer does in between.

Answers:
- An answer is only taken from a witness, by whoever is visiting them.
- Until its teller approves an answer, nobody but the teller and the interviewer can read it, change it, or tell that it exists. Nor can anyone else read an edit that waits, or tell that there is one.
- Only the teller approves an answer, and only in the words that they were shown.
- An approval, a choice to keep the old words, a request for a change or a delete is refused if anything has been done to the answer since it was shown, even if that was undone, or the answer was deleted and written again. Keeping it private, or taking it out of the book, has no such check.
- The family book has only words that their teller approved. New words only get there by fresh approval.
- Only the teller can take a story out of the book, or delete an answer that has ever been approved.
- The teller's own edit, request for a change, taking out or delete takes the story out at once, and then only their approval puts it back.
- A question isn't changed while it has an approved answer.
- While a question's words, background, place or years differ from when an answer was first written down, or last approved, its teller and interviewer see a notice on it, with the question as it was.

The family:
- Nobody gets into a family unless they ask and an organizer lets them in.
- A family that has anyone in it, or waiting to be let in, has an organizer.
- Only you can say when you were born, where you lived, what you don't remember, and whether you volunteer.
- A question is posted in its author's own name, and only they or an organizer can change it.

## Other rules that a user would notice
- Only a birth year is known, so someone counts as five from the year in which they turn five. Someone born in 1940 can witness 1945, even if their birthday was in December.
- The years of moving in and out both count as years in that place. A home with no last year is where they still live.
- A village doesn't count as the region that it's in. Two places are the same if their names are, or if an organizer says that they are.
- Capitals, extra spaces, invisible characters and the shape of an apostrophe or a dash make no difference to a place's name, but accents do. Turkish ı and İ count as i.
- Linking a place's name brings its other names along, and separating a name frees just that one.
- No year can be in the future, no home can come before its owner's birth, and nobody is over 125. A year or a day is only future or past once it's so in every time zone.
- A visit is to one person, and not to a household.
- Of two visits that cover as much, the one to the elder relative is suggested. Each later suggestion covers the most of what's left. Planning a visit doesn't change the suggestions.
- A witness can say that they don't remember something. The family can see that, and the question then doesn't count toward a visit to them, until it's changed.
- A relative, or an organizer, can say that they can't have visits. They're still a witness, but aren't suggested, and no new visit to them can be planned.
- A "no visits" that an organizer set can be undone by the relative or by any organizer. It's the relative's own if they've said it too, or if it was saved before the app recorded who said it. The Family screen tells an organizer why they can't undo one.
- A disabled account changes no suggestion, since an organizer can say "no visits".
- A visit needn't have a day, and can't be put on one that has passed. It lasts until its interviewer, its teller or an organizer ends it, or either of the two leaves the family. Its answers stay.
- A question is only answered once a teller has approved an answer. Otherwise the list of open questions would give away that a private one exists.
- A question can have several answers, but only one from each teller to each interviewer.
- After an interviewer's edit, the book keeps the approved words and their date, and the question stays answered. The teller sees what has changed, and either approves the new words, which replace the old, or keeps the old ones, which drops the edit. An edit back to the words in the book leaves nothing waiting. The screens tell each of them which words the family sees.
- If the teller takes a story out while an edit waits, the answer keeps the edited words.
- A teller has to be a witness when they approve, too, though not to keep the old words. An approved answer stays if they later change where they lived.
- When a teller leaves, their stories stay in the book until they take them out, and nobody can edit them. One that they take out is then kept private. They find them by a link under My answers, or on the first screen while they're in no family.
- Editing an answer doesn't clear the notice that its question has changed. Approving does, and so does changing the question back. Any respelling of the place counts as a change. An answer that was saved before there were notices only gets one for later changes.
- A question is never deleted, only set aside. It then isn't suggested and takes no new answers, but one that's already written can still be approved.
- While a family has other relatives and just one organizer, the Family screen advises that organizer to name a second. Those who are only asking to join don't count.
- The only organizer has to hand over before leaving. If nobody else is in the family they can leave, after a warning that nobody will see it again, apart from their own stories. That stops its link working, and turns away whoever is asking to join.
- Signing out erases any typing that wasn't saved from the device, and asks first if that's an answer or a new question. It's also erased, without asking, if the session has expired by the time that the page is next opened.
- A family can have 2,000 questions, and a relative 100 homes. An answer can have 20,000 characters. There are no quotas on accounts, families or relatives, and no screen comes in pages.
