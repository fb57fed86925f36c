#!/usr/bin/env python3
"""Fills the built server with a family that has as many questions as are allowed, and compares its
witnesses and suggested visits with a plain model that goes through every year, also as a volunteer
follows them. Then it gives one teller of another family as many answers, each as long as is
allowed, and has her settle an edit to one, leave, and take it out. Last, it pencils in as many
relatives as are allowed, and has one of them take over an entry that has as many homes, notes and
forgotten questions."""
import random
import time

from built_server import PASSWORD, Person, Refused, founder, let_in, running

RELATIVES, ENTRIES, HOMES, QUESTIONS, LAST_YEAR = 20, 200, 12, 2000, 2020
PLACES = [f"Town {number}" for number in range(15)]
WITHOUT_ANSWERS = """
    family/me family/roster lifelines/everyone lives/mine overview/today place_names/gazetteer
    place_names/known questions/list
""".split()
chance = random.Random(1)


def witnessed(person, question):
    return any(
        year - person.birth_year >= 5 and place == question["place"] and moved_in <= year <= moved_out
        for year in range(question["first_year"], question["last_year"] + 1)
        for place, moved_in, moved_out in person.homes
    )


def add_relative(organizer, number):
    person = let_in(organizer, f"relative{number}")

    # No two are the same age, so that the model needn't break a tie between them.
    person.birth_year, person.homes = 1925 + 2 * number, []
    person.call("lives/set_about", change={"was": None, "now": {"birth_year": person.birth_year}})
    moves = [person.birth_year] + sorted(chance.sample(range(person.birth_year, LAST_YEAR), HOMES))
    for moved_in, moved_out in zip(moves, moves[1:]):
        place = chance.choice(PLACES)
        person.homes.append((place, moved_in, moved_out))
        person.call("lives/add_home", stay=dict(place=place, moved_in=moved_in, moved_out=moved_out))
    return person


def made_up_question(number):
    first_year = chance.randrange(1920, LAST_YEAR - 5)
    return dict(
        text=f"Question {number}?",
        background="So the story goes. " * 20,
        place=chance.choice(PLACES),
        first_year=first_year,
        last_year=first_year + chance.randrange(5),
    )


def best_visits(eldest_first, witnesses):
    left = dict(witnesses)
    while any(left.values()):
        name = max(eldest_first, key=lambda name: sum(name in names for names in left.values()))
        yield name, [text for text, names in left.items() if name in names]
        left = {text: names for text, names in left.items() if name not in names}


def visits_in(today):
    return [
        (visit["teller"]["name"], [it["asking"]["text"] for it in visit["covers"]])
        for visit in today["suggestions"]
    ]


def timed(person, export):
    start = time.monotonic()
    result = person.call(export)
    print(f"{export} took {(time.monotonic() - start) * 1000:.0f} ms")
    return result


def check_matching():
    organizer = founder("organizer", "The Manys")
    relatives = [add_relative(organizer, number) for number in range(RELATIVES)]
    questions = [made_up_question(number) for number in range(QUESTIONS)]
    for number, question in enumerate(questions):
        relatives[number % RELATIVES].call("questions/ask", asking=question)
    try:
        organizer.call("questions/ask", asking=made_up_question(QUESTIONS))
        raise AssertionError("there's no limit on questions")
    except Refused as refusal:
        assert "up to 2,000 questions" in str(refusal), refusal

    witnesses = {it["text"]: {person.name for person in relatives if witnessed(person, it)} for it in questions}
    listed = timed(organizer, "questions/list")
    assert {it["asking"]["text"]: set(it["witnesses"]) for it in listed} == witnesses

    suggested = visits_in(timed(organizer, "overview/today"))
    assert len(suggested) > 1
    assert suggested == list(best_visits([person.name for person in relatives], witnesses))
    check_written_down(organizer, relatives, witnesses)


# A volunteer follows the first suggestion until there's none. Each teller keeps some answers private
# and asks for changes to others, and the second then stops having visits.
def check_written_down(volunteer, relatives, witnesses):
    by_name = {person.name: person for person in relatives}
    onlooker = let_in(volunteer, "onlooker")
    before, my_id = onlooker.call("overview/today"), volunteer.call("family/me")["id"]
    waiting, private, resting, visited = set(), set(), set(), []

    while True:
        today = volunteer.call("overview/today")
        in_reach = {text: names - resting for text, names in witnesses.items()}
        written = {text for name, text in waiting if name not in resting}
        left = {
            text: {name for name in names if (name, text) not in private}
            for text, names in in_reach.items()
            if text not in written
        }
        assert visits_in(today) == list(best_visits(list(by_name), left))
        assert (today["unanswered"], today["written_down"]) == (QUESTIONS, len(written))
        assert today["nobody_to_ask"] == sum(not names for names in left.values())
        if not today["suggestions"]:
            break

        visit = today["suggestions"][0]
        teller, teller_id = by_name[visit["teller"]["name"]], visit["teller"]["id"]
        if teller not in visited:
            volunteer.call("visits/plan", teller_id=teller_id, date=None)
            visited.append(teller)
        for it in visit["covers"]:
            # This is refused if she has been sent back for an answer that she already has.
            volunteer.call("answers/write", teller_id=teller_id, question_id=it["id"], words="Yes.")
            answer_id = dict(question_id=it["id"], teller_id=teller_id, interviewer_id=my_id)
            fate = chance.randrange(10)
            (private if fate == 0 else waiting).add((teller.name, it["asking"]["text"]))
            if fate == 0:
                teller.call("answers/make_private", id=answer_id)
            elif fate == 1:
                seen = dict(id=answer_id, asking=it["asking"], words="Yes.", revision=1)
                teller.call("answers/request_change", seen=seen, request="Say more.")

        if len(visited) == 1:
            assert visits_in(onlooker.call("overview/today")) == visits_in(before)
        if len(visited) == 2 and not resting:
            teller.call("visits/set_takes_visits", person_id=teller_id, takes_visits=False)
            resting.add(teller.name)

    assert written and private and resting


def check_longest_answers():
    interviewer = founder("interviewer", "The Talkers")
    teller = add_relative(interviewer, RELATIVES)
    place, year, _ = teller.homes[-1]
    ids = dict(teller_id=teller.call("family/me")["id"], interviewer_id=interviewer.call("family/me")["id"])
    interviewer.call("visits/plan", teller_id=ids["teller_id"], date=None)

    # This character takes four bytes.
    words = "\U00020bb7" * 20_000
    asking = dict(text="Why?", background=words[:5_000], place=place, first_year=year, last_year=None)
    for number in range(QUESTIONS):
        question_id = interviewer.call("questions/ask", asking=asking)
        interviewer.call("answers/write", teller_id=ids["teller_id"], question_id=question_id, words=words)
        if number > 0:
            seen = dict(id=dict(ids, question_id=question_id), asking=asking, words=words, revision=1)
            teller.call("answers/approve", seen=seen)

    assert timed(teller, "family/me")["waiting_answers"] == 1
    assert timed(interviewer, "overview/today")["written_down"] == 1

    # Only a screen that shows all of those words has any reason to run out of room.
    for person in (teller, interviewer):
        for export in WITHOUT_ANSWERS:
            person.call(export)
        person.call("questions/one", id=question_id)

    answer_id, edited = seen["id"], words[1:] + "!"
    for choice, revision in (("keep_old_words", 3), ("approve", 5)):
        interviewer.call("answers/revise", id=answer_id, change=dict(was=words, now=edited))
        assert teller.call("family/me")["waiting_answers"] == 2
        assert [it["words"] for it in teller.call("questions/one", id=question_id)["entries"]] == [words]
        teller.call(f"answers/{choice}", seen=dict(seen, words=edited, revision=revision))
    assert [it["words"] for it in teller.call("questions/one", id=question_id)["entries"]] == [edited]

    departure = teller.call("family/roster")["departure"]
    teller.call("family/leave", seen=departure)
    story_id = dict(family_id=departure["family_id"], question_id=question_id, interviewer_id=ids["interviewer_id"])
    teller.call("left_behind/take_out", id=story_id)
    assert timed(teller, "left_behind/count") == QUESTIONS - 2


def check_most_entries():
    keeper = founder("keeper", "The Elders")
    ids = []
    for number in range(ENTRIES):
        ids.append(keeper.call("entries/add", particulars=dict(name=f"{number:0100}", birth_year=1930)))
        for home in range(100 if number < 10 else 1):
            stay = dict(place=f"Town {home}", moved_in=1930, moved_out=None)
            keeper.call("lives/add_home", stay=stay, entry_id=ids[-1])

    # Every entry is a witness to every question.
    words = "\U00020bb7" * 20_000
    asking = dict(text="Why?", background="", place="Town 0", first_year=1950, last_year=None)
    keeper.call("visits/plan", teller_id=ids[0], date=None)
    for _ in range(QUESTIONS):
        question_id = keeper.call("questions/ask", asking=asking)
        keeper.call("answers/write", teller_id=ids[0], question_id=question_id, words=words)
        cue = dict(question_id=question_id, asking=asking)
        keeper.call("lives/set_forgotten", seen=cue, is_forgotten=True, entry_id=ids[0])
    for export in WITHOUT_ANSWERS:
        keeper.call(export)
    codes = [keeper.call("cards/make", entry_id=entry_id) for entry_id in ids]

    teller = Person("teller")
    teller.call("cards/join", code=codes[0], name="Rosa", sign_in_name="rosa36", password=PASSWORD)
    assert len(teller.call("lives/mine")["homes"]) == 100
    prompts = teller.call("visits/sheet", teller_id=teller.call("family/me")["id"])["prompts"]
    assert [(it["is_forgotten"], it.get("answer")) for it in prompts] == [(True, None)] * QUESTIONS
    assert timed(keeper, "family/me")["waiting_answers"] == QUESTIONS
    today = timed(keeper, "overview/today")
    assert (today["written_down"], today["suggestions"]) == (QUESTIONS, [])
    today = timed(teller, "overview/today")
    assert (today["written_down"], len(today["suggestions"][0]["covers"])) == (0, QUESTIONS)

    note_id = dict(question_id=question_id, teller_id=ids[0], interviewer_id=keeper.call("family/me")["id"])
    keeper.call("answers/pass_on", seen=dict(id=note_id, asking=asking, words=words, revision=1))
    [answer] = teller.call("answers/mine")
    teller.call("answers/approve", seen=answer["wording"])
    assert [it["words"] for it in keeper.call("questions/one", id=question_id)["entries"]] == [words]

    # All the other cards stop with their maker.
    keeper.call("family/set_standing", seen=teller.call("family/me")["seat"], standing="organizer")
    keeper.call("family/leave", seen=keeper.call("family/roster")["departure"])
    assert all(teller.call("entries/one", id=entry_id).get("card") is None for entry_id in ids[1:])


with running():
    check_matching()
    check_longest_answers()
    check_most_entries()
