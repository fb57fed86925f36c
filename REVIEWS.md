# Reviews

## 2027-01-09, of c343a6d
I read the server, the page and the claims, and then tried the built server, scenes and Chromium:
- strangers, repeats, races to plan, write, approve and use a card, and a restart after a kill;
- stale screens, two tabs, lost replies, going offline, each way of signing out, a phone's width and printing;
- odd places, names and card codes, a rewrite of a 20,000-character answer, and a visit with 2,000 questions.

No private answer showed to anyone else, even in a page's live updates, and no unapproved words reached the book. Nothing that had been saved was lost. I didn't fill the server's memory.

### Bugs, worst first
1. **Signing out on the card screen erases an unsaved answer without asking.**
   - *Input:* Maya is visiting Rosa, who is pencilled in. She types an answer, and doesn't save it yet. She opens Rosa's card on the same tablet, which says "If that isn't you, sign out first", and presses its "Sign out".
   - *Right:* she's asked first, as she is by the header's "Sign out". NOTES.md says that signing out "asks first if that's an answer or a new question".
   - *Seen:* she's signed out at once, and the answer is gone when she signs in again. The only sign is "A change made by the previous account may or may not have been saved", afterward. "Sign in with it", after a password is set by a mailed link, also erases it without asking.
2. **An unsaved note can't be found once its entry is taken over.**
   - *Input:* Maya types a note on her visit to Rosa, doesn't save it, and goes to the first screen. Rosa joins by her card. Maya opens "You're visiting Rosa" again.
   - *Right:* her words are there, or she's shown the way to them. It's the same visit, and they come back if Rosa hasn't joined.
   - *Seen:* the field is empty, with no notice. The words are still at the entry's old address, but no screen links to that. "Sign out" warns of an unsaved answer without saying where it is, and offers only to stay or to erase it.
3. **Some shapes of apostrophe and dash make another place, so a witness is missed.**
   - *Input:* a relative has lived in `Hawai'i` since her birth in 1930, and a question is about `Hawaiʻi` (U+02BB) in 1950.
   - *Right:* she's a witness. NOTES.md says that "the shape of an apostrophe or a dash" makes no difference.
   - *Seen:* the question has no witness, and is tallied as having nobody to ask. It's the same for `O'zbekiston` and `Oʻzbekiston`, `L'viv` and `Lʹviv` (U+02B9), and `תל-אביב` and `תל־אביב` (U+05BE). The apostrophes U+05F3, U+201B, U+2032 and U+FF07, and the dashes U+2015, U+2212 and U+FF0D, don't match either.
4. **Capitals can make a difference to a sign-in name.**
   - *Input:* someone joins by a card as `Işık`, and signs in as `IŞIK`. Someone else then joins as `IŞIK`.
   - *Right:* the first is signed in, and the second is told that it's taken. NOTES.md says that the name "is unique whatever its capitals".
   - *Seen:* the first gets "Those details don't match an account", and the second gets an account. It's the same for `Groß` and `GROSS`.

### For the owner to decide
I saw each of these. The rules allow them, but they could hurt someone.
- **Someone who poses as Rosa can be sent her new answers.** Once her card is used, Maya's link "You're visiting Rosa" leads to the new account's screen. If Maya has no notes from Rosa, nothing there says that a card was used, or to check with her. The pencil mark has gone, the button says "Save for Rosa to approve", and the card's holder can read what's saved at once.
- **A card's account can still be locked out by one typo.** "Change password" takes the new one once and unseen, and doesn't say that nobody can reset it. Its owner could then never approve a story, or take one out.
- **A second volunteer is sent for what's already written down.** After Maya writes down Rosa's three answers, Sam's best visit is still Rosa, for those three, and he's told that none is written down. This is the open question in NOTES.md.
- **A relative who is pencilled in, and joins by the link, can never get their notes.** Once the entry is removed, Maya is sent back to Leo for the answer that she has as a note.
- **Rewording a question can leave it with an answer to something else.** If Sam changes "The piano?" to "Who stole the silver?" while Maya is typing, her words are saved under the new one, with no notice. If he does so after she has saved, it stays written down, and no visit is suggested to her for it.
- **A volunteer isn't told when someone she plans to visit says "no visits".** Her first screen and the visit's still say "You're visiting Leo". Only the Family screen has the mark.
- **A volunteer can be told that her best visit is to herself,** which she can't plan. The other witnesses to those questions then aren't suggested for them.
- **A disabled account's card still lets someone in.** And if that was the only organizer, nobody is left who can cancel it, or let anyone in by the link.
- **An unsaved answer is erased without asking if the session has gone** when the page is next opened.
- **One relative can break a family's screens.** I marked 2,000 questions, each with 5,000 characters of background, as "doesn't remember" for 24 entries. The first screen, the questions, the book, the chart and the places then all got 507. Removing the last entry didn't mend that.
