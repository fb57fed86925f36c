fn gaps_from(tellers_of_each: [List<Text>]) -> List<Gap> {
  var gaps = List<Gap>()
  for i, tellers in tellers_of_each {
    gaps.push(Gap { question_id: "{i}", tellers: Set.of(tellers) })
  }

  gaps
}

fn described(stops: [Stop]) -> List<Text> {
  stops.map(stop => "{stop.teller_id}: {stop.gaps.map(gap => copy gap.question_id).join(" ")}")
}

test "the second visit is the one that adds the most, and not the second best" {
  gaps = gaps_from([["a", "b"], ["a", "b"], ["a"], ["c"], []])
  expect described(suggest(["c", "b", "a"], gaps)) == ["a: 0 1 2", "c: 3"]
}

test "a tie goes to whoever is listed first" {
  expect described(suggest(["b", "a"], gaps_from([["a"], ["b"]]))) == ["b: 1", "a: 0"]
}

test "there's nothing to suggest without both a gap and its teller" {
  expect suggest([], gaps_from([["a"]])).is_empty()
  expect suggest(["a"], []).is_empty()
}

type Someone = ann | bo | cy | di

test "each gap that someone could cover is in just one visit" (each_gap: List<List<Someone>>) {
  gaps = gaps_from(each_gap.map(people => people.map(person => Text(person.name))))
  stops = suggest(["ann", "bo", "cy"], gaps)
  for i, gap in gaps {
    can_be_covered = each_gap[i].any(person => person != :di)
    expect stops.count(stop => stop.gaps.has(gap)) == (if can_be_covered { 1 } else { 0 })
  }

  for i in 1..stops.size { expect stops[i].gaps.size <= stops[i - 1].gaps.size }
}
