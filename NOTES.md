# Notes

## Open questions about the spec
None.

## Rules that must always hold
Who may see and do what:
- **A visitor** can only sign in, create an account, or use a card. No way of signing up takes an email address that hasn't been confirmed.
- **Whoever holds a card** learns only its family's name and its entry's. Wrong, used, expired and stopped cards all get the same refusal.
- **Someone with an account** can start a family, ask to join one by its link, or use a card. Until they're let in, they see only its name. They belong to one family at a time.
- **A relative** sees their family's people, questions, planned visits and book, and nothing of a family that they were never in. They can post questions, say where they've lived, volunteer, and pencil someone in.
- **Someone who is pencilled in** is an *entry*, with no account. They're charted, matched, suggested and visited as a relative is, but can't volunteer or organize. Only whoever added them, or an organizer, can correct or remove the entry, or set or undo its "no visits".
- **Someone who has left a family, or was removed,** learns nothing of it but its name and their own stories in its book, with their questions. They can take each of those out, even from another family, and then no longer see it. To edit, approve or delete one, they have to be let in again.
- **A volunteer** is a relative who can also plan a visit, and write down the answers as its interviewer.
- **A teller** is the relative whose answer it is. They can correct it, ask for a change, approve it, take their approval back, or delete it. Nobody can approve on their behalf, so they need an account.
- **An organizer** is a relative who also lets people in, removes them, makes other organizers, makes and cancels cards, and tidies questions and place names. They see no more of a private answer than anyone else does.
- **The site's staff and admins** look after accounts. That shows them nothing of any family, and they never name an organizer.

Witnesses and visits:
- Someone is a witness only if, in one and the same year of the question's, they lived in its place and were at least five.
- No visit would cover more of the questions that still count than the first that's suggested.
- A volunteer is never sent back to a teller for an answer that she already has from them, even as a note.
- One volunteer's unapproved answers never change another's suggestions, since that would give away that they exist.
- Only a volunteer plans a visit, in their own name, and never to themselves.
- Two volunteers never have a visit planned to the same relative.
- Ending a visit, or calling it off, only ends the one that was shown, and never one that has been planned since.
- Only a relative can undo their own "no visits", whatever an organizer does in between.

Answers:
- An answer is only taken from a witness, by whoever is visiting them.
- An answer that's written down for an entry is a *note*. Nobody but its interviewer can read it, change it, or tell that it exists, until they pass it on. That includes whoever takes the entry over, and a note that was typed before the card was used, and saved after. Nobody can approve a note.
- Only its interviewer passes a note on, and only to whoever took its entry over, while they're in the family.
- Until its teller approves an answer, nobody but the teller and the interviewer can read it, change it, or tell that it exists. Nor can anyone else read an edit that waits, or tell that there is one.
- Only the teller approves an answer, signed in as themselves, and only in the words that they were shown.
- An approval, a choice to keep the old words, a request for a change, a delete or the passing on of a note is refused if anything has been done to the answer since it was shown, even if that was undone, or the answer was deleted and written again. Keeping it private, or taking it out of the book, has no such check.
- One decision on an answer or a request to join, pressed twice within two seconds, does just what it does when pressed once.
- No button signs someone out over an unsaved answer or question, or a change to either, without asking first.
- The family book has only words that their teller approved. New words only get there by fresh approval.
- Only the teller can take a story out of the book, or delete an answer that has ever been approved.
- The teller's own edit, request for a change, taking out or delete takes the story out at once, and then only their approval puts it back.
- A question isn't changed while it has an approved answer.
- While a question's words, background, place or years differ from when an answer was first written down, or last approved, its teller and interviewer see a notice on it, with the question as it was.

The family:
- Nobody gets into a family unless they ask and an organizer lets them in, or they use an organizer's card.
- Letting someone in, turning them away, removing them or changing their role is refused if their standing has changed since it was shown, even if it has changed back. So is leaving, or taking a request back.
- A card lets in one person at most, as an ordinary relative, and never someone who is with a family, or has ever been in this one or asked to join it. A refused try doesn't use it up.
- A card is shown once, and works for 30 days. It stops for good if it's cancelled or replaced, its entry is removed, or its maker stops being an organizer.
- Nobody can reset the password of an account that has a sign-in name.
- A family that has anyone in it, or waiting to be let in, has an organizer.
- Only you can say when you were born, where you lived, what you don't remember, and whether you volunteer. That holds from the moment that you take an entry over.
- A question is posted in its author's own name, and only they or an organizer can change it.

## Other rules that a user would notice
- Only a birth year is known, so someone counts as five from the year in which they turn five. Someone born in 1940 can witness 1945, even if their birthday was in December.
- The years of moving in and out both count as years in that place. A home with no last year is where they still live.
- A village doesn't count as the region that it's in. Two places are the same if their names are, or if an organizer says that they are.
- Capitals, extra spaces, invisible characters and the shape of an apostrophe or a dash make no difference to a place's name, but accents do. Turkish ı and İ count as i.
- Linking a place's name brings its other names along, and separating a name frees just that one.
- No year can be in the future, no home can come before its owner's birth, and nobody is over 125. A year or a day is only future or past once it's so in every time zone.
- A visit is to one person, and not to a household.
- Of two visits that cover as much, the one to the elder relative is suggested. Each later suggestion covers the most of what's left. Planning a visit doesn't change the suggestions.
- An unanswered question is *written down* while it has a note, or an answer that waits for approval or for a change, from someone who is still a witness and can have visits. It then doesn't count toward a visit to anyone. A note counts as coming from whoever took its entry over.
- An answer that's kept private, or taken out of the book, stops its question from counting toward a visit to that teller. It still counts for other witnesses.
- Those two rules go by the answers and notes that the person who is looking told or wrote down, so two relatives can get different suggestions and tallies.
- A question stays written down if it's reworded, or its teller says that they don't remember it.
- A question that's written down is tallied as unanswered, and never as having nobody to ask. If there are some, and nothing is left to suggest, the first screen says that all that can be asked is written down.
- A witness can say that they don't remember something. The family can see that, and the question then doesn't count toward a visit to them, until it's changed.
- A relative, or an organizer, can say that they can't have visits. They're still a witness, but aren't suggested, and no new visit to them can be planned.
- A "no visits" that an organizer set can be undone by the relative or by any organizer. It's the relative's own if they've said it too, or if it was saved before the app recorded who said it. The Family screen tells an organizer why they can't undo one.
- A disabled account changes no suggestion, since an organizer can say "no visits". Nor does it stop its cards, since staff have no say in a family.
- A visit needn't have a day, and can't be put on one that has passed. It lasts until its interviewer, its teller or an organizer ends it, or either of the two leaves the family. Its answers stay.
- A question is only answered once a teller has approved an answer. Otherwise the list of open questions would give away that a private one exists.
- A question can have several answers, but only one from each teller to each interviewer.
- After an interviewer's edit, the book keeps the approved words and their date, and the question stays answered. The teller sees what has changed, and either approves the new words, which replace the old, or keeps the old ones, which drops the edit. An edit back to the words in the book leaves nothing waiting. The screens tell each of them which words the family sees.
- README.md gives the limit on a second press. It also follows a refusal, saving a change to an answer, asking to join and taking that back, and a button that asks before it deletes an answer, passes a note on or takes a story out. A press that's dropped gets no notice, and doesn't make the wait any longer.
- If the teller takes a story out while an edit waits, the answer keeps the edited words.
- A teller has to be a witness when they approve, too, though not to keep the old words. An approved answer stays if they later change where they lived.
- When a teller leaves, their stories stay in the book until they take them out, and nobody can edit them. One that they take out is then kept private. They find them by a link under My answers, or on the first screen while they're in no family.
- Editing an answer doesn't clear the notice that its question has changed. Approving does, and so does changing the question back. Any respelling of the place counts as a change. An answer that was saved before there were notices only gets one for later changes.
- A family can have 200 entries at a time. They don't count when somebody leaves, or for the advice to name a second organizer. An entry stays, with its mark, if whoever added it leaves.
- While visiting an entry, its interviewer can mark or unmark what they don't remember.
- Removing an entry ends its visit. Its notes stay with their interviewers, who can only read or delete them.
- Whoever uses a card gets the entry's life, planned visit, "doesn't remember" and "no visits", which counts as an organizer's. Someone who's signed in keeps their own name.
- Any organizer can cancel or replace an entry's card. Its 30 days are counted from the moment that it's made. Capitals, spaces and hyphens make no difference to its code.
- A card's form has the new password typed twice. If the two differ, no account is made, and the card still works.
- "Change password" has everyone type the new one twice, and changes nothing if the two differ. It tells someone who has a sign-in name that nobody can reset theirs.
- A sign-in name has no @, in any width, and is unique whatever its capitals. Spaces at its ends are dropped. Neither it nor a new account's email address can have a slash. Staff see it in place of an email address, and so do the organizers of a family that its owner asks to join.
- An entry's visit screen goes on taking notes after its card is used, and says so. Only the new relative's own screen takes ordinary answers. While the device has unsaved typing of yours from the entry's screen, theirs says that the card was used, and links to it.
- A note counts as its interviewer's one answer from that teller to that question.
- A note that's ready counts among the answers that wait for its interviewer, who is told who made the card, when it was used, and to check with the teller first. Passing it on needs no visit, and works even if the question has since been changed or set aside. It then waits for approval, with any notice that its question has changed since the note was written.
- While whoever took an entry over is out of the family, its notes can only be read or deleted.
- A question is never deleted, only set aside. It then isn't suggested and takes no new answers, but one that's already written can still be approved.
- While a family has other relatives and just one organizer, the Family screen advises that organizer to name a second. Those who are only asking to join don't count.
- The only organizer has to hand over before leaving. If nobody else is in the family they can leave, after a warning that nobody will see it again, apart from their own stories. That stops its link working, and turns away whoever is asking to join.
- Signing out erases any typing that wasn't saved from the device. It's also erased, without asking, if the session has expired by the time that the page is next opened. An account's sessions expire when its password is set by a mailed link.
- README.md gives the rule on a paragraph's direction. A request for a change keeps its line breaks.
- A family can have 2,000 questions, and a relative 100 homes. An answer can have 20,000 characters. There are no quotas on accounts, families or relatives, and no screen comes in pages.
