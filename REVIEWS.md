# Reviews

## 2027-01-09, of c343a6d
I read the server, the page and the claims, and then tried the built server, scenes and Chromium:
- strangers, repeats, races to plan, write, approve and use a card, and a restart after a kill;
- stale screens, two tabs, lost replies, going offline, each way of signing out, a phone's width and printing;
- odd places, names and card codes, a rewrite of a 20,000-character answer, and a visit with 2,000 questions.

No private answer showed to anyone else, even in a page's live updates, and no unapproved words reached the book. Nothing that had been saved was lost. I didn't fill the server's memory.

### Bugs, worst first
1. **Signing out on the card screen erases an unsaved answer without asking.**
   - *Input:* Maya is visiting Rosa, who is pencilled in. She types an answer, and doesn't save it yet. She opens Rosa's card on the same tablet, which says "If that isn't you, sign out first", and presses its "Sign out".
   - *Right:* she's asked first, as she is by the header's "Sign out". NOTES.md says that signing out "asks first if that's an answer or a new question".
   - *Seen:* she's signed out at once, and the answer is gone when she signs in again. The only sign is "A change made by the previous account may or may not have been saved", afterward. "Sign in with it", after a password is set by a mailed link, also erases it without asking.
2. **An unsaved note can't be found once its entry is taken over.**
   - *Input:* Maya types a note on her visit to Rosa, doesn't save it, and goes to the first screen. Rosa joins by her card. Maya opens "You're visiting Rosa" again.
   - *Right:* her words are there, or she's shown the way to them. It's the same visit, and they come back if Rosa hasn't joined.
   - *Seen:* the field is empty, with no notice. The words are still at the entry's old address, but no screen links to that. "Sign out" warns of an unsaved answer without saying where it is, and offers only to stay or to erase it.
3. **Some shapes of apostrophe and dash make another place, so a witness is missed.**
   - *Input:* a relative has lived in `Hawai'i` since her birth in 1930, and a question is about `Hawaiʻi` (U+02BB) in 1950.
   - *Right:* she's a witness. NOTES.md says that "the shape of an apostrophe or a dash" makes no difference.
   - *Seen:* the question has no witness, and is tallied as having nobody to ask. It's the same for `O'zbekiston` and `Oʻzbekiston`, `L'viv` and `Lʹviv` (U+02B9), and `תל-אביב` and `תל־אביב` (U+05BE). The apostrophes U+05F3, U+201B, U+2032 and U+FF07, and the dashes U+2015, U+2212 and U+FF0D, don't match either.
4. **Capitals can make a difference to a sign-in name.**
   - *Input:* someone joins by a card as `Işık`, and signs in as `IŞIK`. Someone else then joins as `IŞIK`.
   - *Right:* the first is signed in, and the second is told that it's taken. NOTES.md says that the name "is unique whatever its capitals".
   - *Seen:* the first gets "Those details don't match an account", and the second gets an account. It's the same for `Groß` and `GROSS`.

### For the owner to decide
I saw each of these. The rules allow them, but they could hurt someone.
- **Someone who poses as Rosa can be sent her new answers.** Once her card is used, Maya's link "You're visiting Rosa" leads to the new account's screen. If Maya has no notes from Rosa, nothing there says that a card was used, or to check with her. The pencil mark has gone, the button says "Save for Rosa to approve", and the card's holder can read what's saved at once.
- **A card's account can still be locked out by one typo.** "Change password" takes the new one once and unseen, and doesn't say that nobody can reset it. Its owner could then never approve a story, or take one out.
- **A second volunteer is sent for what's already written down.** After Maya writes down Rosa's three answers, Sam's best visit is still Rosa, for those three, and he's told that none is written down. This is the open question in NOTES.md.
- **A relative who is pencilled in, and joins by the link, can never get their notes.** Once the entry is removed, Maya is sent back to Leo for the answer that she has as a note.
- **Rewording a question can leave it with an answer to something else.** If Sam changes "The piano?" to "Who stole the silver?" while Maya is typing, her words are saved under the new one, with no notice. If he does so after she has saved, it stays written down, and no visit is suggested to her for it.
- **A volunteer isn't told when someone she plans to visit says "no visits".** Her first screen and the visit's still say "You're visiting Leo". Only the Family screen has the mark.
- **A volunteer can be told that her best visit is to herself,** which she can't plan. The other witnesses to those questions then aren't suggested for them.
- **A disabled account's card still lets someone in.** And if that was the only organizer, nobody is left who can cancel it, or let anyone in by the link.
- **An unsaved answer is erased without asking if the session has gone** when the page is next opened.
- **One relative can break a family's screens.** I marked 2,000 questions, each with 5,000 characters of background, as "doesn't remember" for 24 entries. The first screen, the questions, the book, the chart and the places then all got 507. Removing the last entry didn't mend that.

## 2027-01-09, of c748509
I read the server and the page, and looked where the review above didn't, with the built server and Chromium:
- second taps, a slow connection, lists that move while someone types or presses, and old drafts of an edit;
- upgrading the data of 52c41d5 and of c643f01, plain http under a local name, and staff's calls on entries and invited accounts;
- Back after signing out, a session that ends over a draft, odd years and days, right-to-left text, and a long story as a PDF;
- the screens with 200 entries and 2,000 questions, the longest answers, and a full memory.

Both upgrades kept every answer, link and sign-in that I'd made, and a release by invitation only passes its proofs and tests. I couldn't try `--verify`, `stet deploy docker` or its backup, whose tools weren't installed. The program hasn't changed since the review above, so its four bugs stand.

### Bugs, worst first
1. **A second tap on "Approve and share" publishes the next answer, unread.**
   - *Input:* Rosa has two one-line answers waiting under My answers, on a tablet whose replies take a second. She taps "Approve and share" on the first, and taps the same spot again 1.1 seconds later, which is 20 ms after the screen is redrawn.
   - *Right:* only the first is approved. SPEC.md keeps an answer private "until the teller approves it", and she hasn't chosen to approve the second. The page does refuse such a tap when it's Maya's save that has moved the button.
   - *Seen:* both are in the book. The second answer had moved into the first one's place. On a fast connection it happens with taps 0.6 or 1 second apart, on a phone and with a mouse too, though not with a quick double tap. Other buttons do the like:
     - **Two taps on "Take it out of the book" leave the story in the book.** With one story, the second lands on "Approve and share".
     - With one answer waiting, two taps on "Approve and share" leave it private. The second lands on "Take it out of the book".
     - With two people asking to join, two taps on the first one's "Let in", 0.6 seconds apart, let both in.
2. **A right-to-left answer that has a Latin name in it is shown out of order.**
   - *Input:* Rosa approves this answer, which says that Grandpa sold the piano to Kowalski, and then they left:

     `סבא מכר את הפסנתר ב-1943 ל-Kowalski, ואז עזבנו. למה? כי לא היה לחם!`
   - *Right:* it reads from the right, in the order that she said it, since the book is to have her words.
   - *Seen:* the book lays it out from the left, on the screen and in print. Read from the right, it begins with the "!", then has the leaving, then the name, and the sale last.
3. **Searching the questions for a teller's name can miss her stories.**
   - *Input:* Rosa approves an answer, and leaves the family. Under Questions, Answered, its card says "Told by Rosa". Maya types `Rosa` in the search, which offers "A word, a place or a name".
   - *Right:* that question is found, since the name is on its card.
   - *Seen:* "There are no such questions."

### For the owner to decide
I saw each of these. The rules allow them, but they could hurt someone.
- **Correcting an entry can give its notes to another person.** Maya takes a note from Hanna, whom Ida pencilled in. Ida corrects the name to Leo. The note now says "Leo told you", with no notice, and once Leo joins, Maya is told to check with Leo and offered "Pass it on".
- **An interviewer's edit undoes "Keep it private".** Rosa takes a story out, and Maya adds a full stop to it. Rosa is asked to approve it again, with no sign that she had chosen not to. Maya's first screen also stops suggesting Ida for that question.
- **A teller who is removed can't get back what she told in confidence.** Sam, an organizer, interviews Ida, who keeps the answer private, and then removes her. He can still read it, and she can neither see nor delete it.
- **An interviewer can delete words that the teller wrote herself.** Rosa rewrites an answer that was never approved, and keeps it private. Maya deletes it, and Rosa's screen has no trace of it.
- **Neither of an answer's two people is told that the other has left.** Maya's screen goes on saying "Waiting for Rosa to approve. Only you and Rosa can see it." The other way round, Rosa can still send a request for a change, which nobody will read.
- **Removing an entry doesn't warn that its notes can never be passed on.** Ida, an ordinary relative, removes an entry that she added, and Maya's notes from it can then never reach the book.
- **Leaving "Until" blank twice makes a false witness.** Zofia lists Tarnów from 1930, and then Leeds from 1948. Nothing asks whether she left Tarnów, and a question about it in 1990 says that she was "There in 1990, aged 60".
- **Undoing a wrong link between places can leave part of it.** Lemberg is another name for Lwów. Link Lwów to Leeds by mistake, and separate it: Lemberg now counts as Leeds, and no longer as Lwów.
- **A question that's set aside can still get into the book, and then can't be set aside again.** Its teller isn't told that it was set aside when she approves.
- **A volunteer can shut a teller out of the screen where she takes a story out.** After Maya wrote down 1,990 of the longest four-byte answers, Rosa's My answers said "Something went wrong", while her earlier story stayed in the book. Removing Maya didn't mend that.
- **A few strangers can stop every family's saves,** as README.md warns. With 200 MB of memory, one account was refused before any family was, but four accounts got Maya's answer refused. Signing in, taking a story out and deleting one still worked.
