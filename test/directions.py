#!/usr/bin/env python3
"""Measures in Chromium that each paragraph runs in the direction of its first letter."""
import os
import sys

import chromium
from built_server import eventually, founder, let_in, running

HEBREW = "סבא מכר את הפסנתר ב-1943 ל-Kowalski, ואז עזבנו. למה? כי לא היה לחם!"
ENGLISH = "We never went back!"

# For each place where the paragraph shows, gives the side at which it begins. That's where its first
# character is, if its last is at the other end of a line, and the text is set against that side.
SIDES = """paragraph => {
  const walker = document.createTreeWalker(document.body, NodeFilter.SHOW_TEXT), letters = [];
  for (let node; node = walker.nextNode();) {
    if (!node.parentElement.checkVisibility() || node.parentElement.closest("textarea")) continue;
    for (let at = 0; at < node.length; at++) letters.push({node, at, letter: node.data[at]});
  }
  const text = letters.map(it => it.letter).join(""), sides = [];
  for (let from = -1; (from = text.indexOf(paragraph, from + 1)) >= 0;) {
    const boxes = letters.slice(from, from + paragraph.length).filter(it => it.letter != " ").map(({node, at}) => {
      const range = new Range();
      range.setStart(node, at);
      range.setEnd(node, at + 1);
      return range.getBoundingClientRect();
    });
    const [first, last] = [boxes[0], boxes.at(-1)];
    const isFurthest = (box, sign) => boxes.every(it => Math.abs(it.y - box.y) > 8 || sign * (box.x - it.x) >= 0);
    let block = letters[from].node.parentElement;
    while (getComputedStyle(block).display == "inline") block = block.parentElement;
    const frame = block.getBoundingClientRect();
    sides.push(
      isFurthest(first, 1) && isFurthest(last, -1) && frame.right - first.right < 40 ? "right"
      : isFurthest(first, -1) && isFurthest(last, 1) && first.left - frame.left < 40 ? "left"
      : "out of order"
    );
  }
  return sides;
}"""


def expect_sides(tab, where, sides):
    for paragraph, side in sides.items():
        found = tab.run(SIDES, paragraph)
        assert set(found) == {side}, f"{where}: {paragraph!r} should begin at the {side}, and is {found}"


def check_screen(tab, person, path, sides):
    tab.open(person, path)
    for media in ("print", "screen"):
        tab.send("Emulation.setEmulatedMedia", media=media)
        expect_sides(tab, f"{person.name}'s {path} in {media}", sides)


def visiting_ida():
    maya = founder("maya", "The Lewins")
    ida = let_in(maya, "ida")
    ida.call("lives/set_about", change={"was": None, "now": {"birth_year": 1941}})
    ida.call("lives/add_home", stay=dict(place="Kraków", moved_in=1941, moved_out=1957))
    ida.id = ida.call("family/me")["id"]
    maya.call("visits/plan", teller_id=ida.id, date=None)
    return maya, ida


def asking(text, background=""):
    return dict(text=text, background=background, place="Kraków", first_year=1947, last_year=1948)


def check_approved_answer(tab, maya, ida):
    words = f"{HEBREW}\n{ENGLISH}"
    question_id = maya.call("questions/ask", asking=asking("The leaving?"))
    maya.call("answers/write", teller_id=ida.id, question_id=question_id, words=words)
    ida.call("answers/approve", seen=ida.call("answers/mine")[0]["wording"])
    for path in ("/book", f"/questions/{question_id}", "/answers"):
        check_screen(tab, ida, path, {HEBREW: "right", ENGLISH: "left"})
    assert ida.call("book/chapters")[0]["entries"][0]["words"] == words


# Letters can't be measured in a field, so this asks whether it goes by what's typed.
FOLLOWS_TYPING = """selector => {
  const field = document.querySelector(selector);
  return field.matches("input") ? field.dir == "auto" : getComputedStyle(field).unicodeBidi == "plaintext";
}"""


def check_fields(tab, *selectors):
    for selector in selectors:
        tab.wait_for(selector)
        assert tab.run(FOLLOWS_TYPING, selector), f"{selector} has one direction, whatever is typed"


# Wherever these show, on any screen, they have to run the right way.
def check_every_text(tab, maya, ida):
    def two_paragraphs(number):
        return {f"שלום Kowalski {number} ואז!": "right", f"Then שלום {number} again!": "left"}

    old_background, background, words, request, draft = map(two_paragraphs, range(5))
    old_question, question = {"מי Kowalski היה?": "right"}, {"למה Kowalski עזב?": "right"}
    edited = {"ערב Nowak טוב!": "right"}
    joined = "\n".join

    was, now = asking(joined(old_question), joined(old_background)), asking(joined(question), joined(background))
    question_id = maya.call("questions/ask", asking=was)
    check_screen(tab, maya, "/", old_question)
    check_screen(tab, maya, "/questions", old_question)
    tab.open(maya, "/ask")
    check_fields(tab, "main input", "textarea")

    # A draft whose form has gone is shown to be copied.
    visit = f"/visits/{ida.id}"
    tab.open(maya, visit)
    check_fields(tab, "textarea")
    tab.type("textarea", joined(draft))
    maya.call("answers/write", teller_id=ida.id, question_id=question_id, words=joined(words))
    eventually(lambda: tab.run(SIDES, next(iter(draft))))
    expect_sides(tab, "a draft", draft)

    maya.call("questions/change", id=question_id, asking=dict(was=was, now=now))
    ida.call("answers/request_change", seen=ida.call("answers/mine")[0]["wording"], request=joined(request))
    for person, path in ((maya, visit), (ida, "/answers")):
        check_screen(tab, person, path, old_question | old_background | question | background | words | request)
    for button, field in (("Ask for a change", "textarea[name=request]"), ("Edit", "textarea.prose")):
        tab.click(button)
        check_fields(tab, field)

    wording = ida.call("answers/mine")[0]["wording"]
    ida.call("answers/approve", seen=wording)
    maya.call("answers/revise", id=wording["id"], change=dict(was=joined(words), now=joined(words | edited)))
    check_screen(tab, ida, "/answers", words | edited)
    assert len(tab.run(SIDES, joined(edited))) == 2, "it's in the new words, and in what has changed"

    for path in ("/book", f"/questions/{question_id}"):
        check_screen(tab, ida, path, question | background | words)
    ida.call("family/leave", seen=ida.call("family/roster")["departure"])
    check_screen(tab, ida, "/left-behind", question | background | words)


if not chromium.PROGRAM:
    with open(os.environ["SKIP_FILE"], "w") as reason:
        reason.write("Chromium isn't installed.")
    sys.exit()

with running(), chromium.Tab() as tab:
    maya, ida = visiting_ida()
    check_approved_answer(tab, maya, ida)
    check_every_text(tab, maya, ida)
