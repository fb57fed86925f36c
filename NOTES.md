# Notes

## Open questions about the spec
None.

## Rules that must always hold
Who may see and do what:
- **A visitor** can only sign in, create an account, or use a card. No way of signing up takes an email address that hasn't been confirmed.
- **Someone with an account** can start a family, ask to join one by its link, or use a card. Until they're let in, they see only its name. They belong to one family at a time.
- **A relative** sees their family's people, questions, planned visits and book, and nothing of a family that they were never in. They can post questions and pencil someone in. Only they can say when they were born, where they lived, what they don't remember, and whether they volunteer.
- **Someone who is pencilled in** is an *entry*, with no account. They're charted, matched, suggested and visited as a relative is, but can't volunteer or organize. Only whoever added them, or an organizer, can correct or remove the entry, or set or undo its "no visits", and only until it's taken over.
- **Someone who has left a family, or was removed,** learns nothing of it but its name and their own stories in its book, with their questions. They can take each of those out, even from another family, and then no longer see it. To edit, approve or delete one, they have to be let in again.
- **A volunteer** is a relative who can also plan a visit, and write down the answers as its interviewer.
- **A teller** is the relative whose answer it is. They can correct it, ask for a change, approve it, take their approval back, or delete it.
- **An organizer** is a relative who also lets people in, removes them, makes other organizers, makes and cancels cards, and tidies questions and place names. They see no more of a private answer than anyone else does.
- **The site's staff and admins** look after accounts. That shows them nothing of any family, and they never name an organizer.

Questions and visits:
- Someone is a witness only if, in one and the same year of the question's, they lived in its place and were at least five.
- A question is posted in its author's own name. Only they or an organizer can change it, and not while it has an approved answer.
- No visit would cover more of the questions that still count than the first that's suggested.
- A volunteer is never sent back to a teller for an answer that she already has from them, even as a note.
- Only a volunteer plans a visit, in their own name, and never to themselves or to a relative who already has one planned.
- Only a relative can undo their own "no visits", whatever an organizer does in between.

Answers:
- An answer is only taken from a witness, by whoever is visiting them.
- Until its teller approves an answer or an edit to it, nobody but the teller and the interviewer can read it, change it, or tell that it exists. So it never changes anyone else's suggestions.
- An answer that's written down for an entry is a *note*, even if it's saved after the card was used. Nobody can approve it, and nobody but its interviewer can read it, change it, or tell that it exists. Only they can pass it on, and only to whoever took its entry over, while that person is in the family.
- The family book has only words that their teller approved, signed in as themselves, and just as they were shown. New words only get there by fresh approval.
- Only the teller can take a story out of the book, or delete an answer that has ever been approved. Their own edit, request for a change, taking out or delete takes the story out at once, and then only their approval puts it back.
- While a question's words, background, place or years differ from when an answer was first written down, or last approved, its teller and interviewer see a notice on it, with the question as it was.

The family, and cards:
- Nobody gets into a family unless they ask and an organizer lets them in, or they use an organizer's card.
- A family that has anyone in it, or waiting to be let in, has an organizer.
- A card is shown once, and works for 30 days from that moment. It stops for good if it's used, any organizer cancels or replaces it, its entry is removed, or its maker stops being an organizer.
- A card lets in one person at most, as an ordinary relative, and never someone who is with a family, or has ever been in this one or asked to join it. A refused try doesn't use it up.
- Whoever holds a card learns only its family's name and its entry's. Wrong, used, expired and stopped cards all get the same refusal.
- Nobody can reset the password of an account that has a sign-in name.

Pressing a button:
- **A late press** is refused if what it decides has changed since it was shown, even if it has changed back or been made again.
  - For an answer, that's approving, keeping the old words, asking for a change, deleting and passing on. Keeping it private, or taking it out of the book, has no such check.
  - For someone's standing, it's letting them in, turning them away, removing them, changing their role, leaving and taking a request back.
  - For a visit, it's ending it or calling it off.
- **A second press** on a decision about an answer or a request to join, within two seconds, does nothing more than the first did.
- **Signing out** erases all unsaved typing from the device. No button does that to an answer, a question or a change to either without asking first.

## Other rules that a user would notice
Years and places:
- Only a birth year is known, so someone counts as five from the year in which they turn five. Someone born in 1940 can witness 1945, even if their birthday was in December.
- The years of moving in and out both count as years in that place. A home with no last year is where they still live.
- No year can be in the future, no home can come before its owner's birth, and nobody is over 125. A year or a day is only future or past once it's so in every time zone.
- Two places are the same if their names are, or if an organizer links them, so a village doesn't count as the region that it's in. Linking a name brings its other names along, and separating a name frees just that one.
- Capitals, extra spaces and invisible characters make no difference to a place's name, and Turkish ı and İ count as i. The apostrophes ' ‘ ’ ʼ ´ and \` count as one, as do the hyphen and the dashes ‐ ‑ ‒ – and —. Any other apostrophe or dash makes another place, as an accent does.

Suggestions:
- A visit is to one person. Of two that cover as much, the one to the elder relative is suggested, and each later suggestion covers the most of what's left. Neither planning a visit nor disabling an account changes the suggestions.
- A question is only answered once a teller has approved an answer. It can have several, but only one answer or note from each teller to each interviewer.
- An unanswered question is *written down* while it has a note, or an answer that waits for approval or for a change, from someone who is still a witness and can have visits. A note counts as coming from whoever took its entry over. The question then doesn't count toward a visit to anyone, even if it's reworded or its teller says that they don't remember it.
- An answer that's kept private, or taken out of the book, stops its question from counting toward a visit to that teller. It still counts for other witnesses.
- Those two rules go by the answers and notes that the person who is looking told or wrote down, so two relatives can get different suggestions and tallies.
- A question that's written down is tallied as unanswered, and never as having nobody to ask. If there are some, and nothing is left to suggest, the first screen says that all that can be asked is written down.
- A witness can say that they don't remember something, and whoever is visiting an entry can say or unsay it for them. The family can see that, and the question then doesn't count toward a visit to them, until it's changed.
- A question is never deleted, only set aside. It then isn't suggested and takes no new answers.

Visits:
- A visit needn't have a day, and can't be put on one that has passed. It lasts until its interviewer, its teller or an organizer ends it, either of the two leaves the family, or its entry is removed. Its answers stay.
- A relative, or an organizer, can say that they can't have visits. They're still a witness, but aren't suggested, and no new visit to them can be planned.
- A "no visits" that an organizer set can be undone by the relative or by any organizer. It's the relative's own if they've said it too, or if it was saved before the app recorded who said it. The Family screen tells an organizer why they can't undo one.

Answers:
- After an interviewer's edit, the book keeps the approved words and their date, and the question stays answered. The teller sees what has changed, and either approves the new words or keeps the old ones, which drops the edit. If they take the story out instead, the answer keeps the edited words. An edit back to the words in the book leaves nothing waiting. The screens tell each of them which words the family sees.
- A teller has to be a witness when they approve, though not to keep the old words. An approved answer stays if they later change where they lived.
- When a teller leaves, nobody can edit their stories, and one that they take out is kept private. They find them by a link under My answers, or on the first screen while they're in no family.
- The notice that a question has changed is cleared by approving, or by changing the question back, but not by editing the answer. Any respelling of the place counts as a change. An answer that was saved before there were notices only gets one for later changes.

Entries, cards and notes:
- An entry stays, with its mark, if whoever added it leaves.
- Capitals, spaces and hyphens make no difference to a card's code.
- Whoever uses a card gets the entry's life, planned visit, "doesn't remember" and "no visits", which counts as an organizer's. Someone who's signed in keeps their own name, and a visitor chooses a sign-in name.
- An entry's visit screen goes on taking notes after its card is used, and says so. Only the new relative's own screen takes ordinary answers. While the device has unsaved typing of yours from the entry's screen, theirs says that the card was used, and links to it.
- A note that's ready counts among the answers that wait for its interviewer, who is told who made the card, when it was used, and to check with the teller first. Passing it on needs no visit, and works even if the question has since been changed or set aside. It then waits for approval, with any notice that its question has changed since the note was written.
- Once its entry is removed, or while whoever took that over is out of the family, a note can only be read or deleted.

The family, and accounts:
- While a family has other relatives and just one organizer, the Family screen advises that organizer to name a second, and they have to before leaving. Entries and those who are asking to join don't count as other relatives, and an organizer whose account is disabled still counts as one.
- The last relative can leave, after a warning that nobody will see the family again, apart from their own stories. That stops its link working, and turns away whoever is asking to join.
- A sign-in name has no @, in any width, and spaces at its ends are dropped. Two that are the same in lower case are one name, so Rosa and ROSA are one, but Işık and IŞIK are two. Neither it nor a new account's email address can have a slash. Staff see it in place of an email address, and so do the organizers of a family that its owner asks to join.
- A card's form and "Change password" have the new password typed twice. If the two differ, nothing changes. Both tell someone who has no email that nobody can reset it.
- Setting a password by a mailed link ends that account's sessions.
- Staff can invite people and disable accounts. Admins also give those two roles, and can demote or disable each other.

The page, and sizes:
- The two seconds of a second press begin when the screen shows the result, and cover where the button was and 12 pixels around it, whatever has moved there. They also follow a refusal, saving a change to an answer, asking to join and taking that back, and a button that asks before it deletes an answer, passes a note on or takes a story out. A press that's dropped gets no notice, and doesn't make the wait any longer.
- Each paragraph of an answer, a question, its background or a request for a change runs in the direction of its first letter, wherever it's typed, shown or printed. A paragraph ends at each line break, and a request keeps its line breaks.
- A family can have 2,000 questions and 200 entries at a time, and a relative 100 homes. A question can have 300 characters, its background 5,000, an answer 20,000 and a request for a change 1,000.
