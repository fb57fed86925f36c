// The same proofs for each call that changes an answer or its question, or ends an entry. Even an
// exact guess at someone else's answer gets the same reply as if there were none.
part of secrecy

pub fn writing_keeps_secret(
  edit a: State,
  edit b: State,
  user: User,
  teller_id: Text,
  question_id: Text,
  words: Words,
) -> ProofOnly<Bool> fails nothing {
  proved require look_the_same(a, b, user.id)
  claim result

  proof access.same_membership(a, b, user)
  from_a = outcome(() => answers.write(user, edit a, teller_id, question_id, words))
  from_b = outcome(() => answers.write(user, edit b, teller_id, question_id, words))
  proof_only(identical(from_a, from_b))
}

pub fn revising_keeps_secret(
  edit a: State,
  edit b: State,
  user: User,
  id: AnswerId,
  change: Edit<Words>,
) -> ProofOnly<Bool> fails nothing {
  proved require look_the_same(a, b, user.id)
  claim result

  proof access.same_membership(a, b, user)
  from_a = outcome(() => answers.revise(user, edit a, id, change))
  from_b = outcome(() => answers.revise(user, edit b, id, change))
  proof_only(identical(from_a, from_b))
}

pub fn approving_keeps_secret(
  edit a: State,
  edit b: State,
  user: User,
  now: Now,
  seen: Seen<Wording>,
) -> ProofOnly<Bool> fails nothing {
  proved require look_the_same(a, b, user.id)
  claim result

  proof access.same_membership(a, b, user)
  from_a = outcome(() => answers.approve(user, now, edit a, seen))
  from_b = outcome(() => answers.approve(user, now, edit b, seen))
  proof_only(identical(from_a, from_b))
}

pub fn keeping_old_words_keeps_secret(
  edit a: State,
  edit b: State,
  user: User,
  seen: Seen<Wording>,
) -> ProofOnly<Bool> fails nothing {
  proved require look_the_same(a, b, user.id)
  claim result

  proof access.same_membership(a, b, user)
  from_a = outcome(() => answers.keep_old_words(user, edit a, seen))
  from_b = outcome(() => answers.keep_old_words(user, edit b, seen))
  proof_only(identical(from_a, from_b))
}

pub fn making_private_keeps_secret(
  edit a: State,
  edit b: State,
  user: User,
  id: AnswerId,
) -> ProofOnly<Bool> fails nothing {
  proved require look_the_same(a, b, user.id)
  claim result

  proof access.same_membership(a, b, user)
  from_a = outcome(() => answers.make_private(user, edit a, id))
  from_b = outcome(() => answers.make_private(user, edit b, id))
  proof_only(identical(from_a, from_b))
}

pub fn requesting_keeps_secret(
  edit a: State,
  edit b: State,
  user: User,
  seen: Seen<Wording>,
  request: Request,
) -> ProofOnly<Bool> fails nothing {
  proved require look_the_same(a, b, user.id)
  claim result

  proof access.same_membership(a, b, user)
  from_a = outcome(() => answers.request_change(user, edit a, seen, request))
  from_b = outcome(() => answers.request_change(user, edit b, seen, request))
  proof_only(identical(from_a, from_b))
}

pub fn discarding_keeps_secret(
  edit a: State,
  edit b: State,
  user: User,
  seen: Seen<Wording>,
) -> ProofOnly<Bool> fails nothing {
  proved require look_the_same(a, b, user.id)
  claim result

  proof access.same_membership(a, b, user)
  from_a = outcome(() => answers.discard(user, edit a, seen))
  from_b = outcome(() => answers.discard(user, edit b, seen))
  proof_only(identical(from_a, from_b))
}

pub fn passing_on_keeps_secret(
  edit a: State,
  edit b: State,
  user: User,
  seen: Seen<Wording>,
) -> ProofOnly<Bool> fails nothing {
  proved require look_the_same(a, b, user.id)
  claim result

  proof access.same_membership(a, b, user)
  from_a = outcome(() => answers.pass_on(user, edit a, seen))
  from_b = outcome(() => answers.pass_on(user, edit b, seen))
  proof_only(identical(from_a, from_b))
}

pub fn removing_entry_keeps_secret(
  edit a: State,
  edit b: State,
  user: User,
  seen: Seen<Named>,
) -> ProofOnly<Bool> fails nothing {
  proved require share_the_same(a, b, user.id)
  claim result

  proof access.same_membership(a, b, user)
  from_a = outcome(() => entries.remove(user, edit a, seen))
  from_b = outcome(() => entries.remove(user, edit b, seen))
  proof_only(identical(from_a, from_b))
}

pub fn using_card_keeps_secret(
  edit a: State,
  edit b: State,
  user: User,
  now: Now,
  code: Text,
) -> ProofOnly<Bool> fails nothing {
  proved require share_the_same(a, b, user.id) and open_the_same(a, b, now, code)
  claim result

  proof access.same_membership(a, b, user)
  proof same_card(a, b, now, code)
  from_a = outcome(() => cards.use(user, now, edit a, code))
  from_b = outcome(() => cards.use(user, now, edit b, code))
  proof_only(identical(from_a, from_b))
}

pub fn taking_out_keeps_secret(
  edit a: State,
  edit b: State,
  user: User,
  id: StoryId,
) -> ProofOnly<Bool> fails nothing {
  proved require have_the_same_stories(a, b, user.id)
  claim result

  from_a = outcome(() => left_behind.take_out(user, edit a, id))
  from_b = outcome(() => left_behind.take_out(user, edit b, id))
  proof_only(identical(from_a, from_b))
}

pub fn changing_question_keeps_secret(
  edit a: State,
  edit b: State,
  user: User,
  now: Now,
  id: Text,
  change: Edit<Asking>,
) -> ProofOnly<Bool> fails nothing {
  proved require look_the_same(a, b, user.id)
  claim result

  proof access.same_membership(a, b, user)
  from_a = outcome(() => questions.change(user, now, edit a, id, change))
  from_b = outcome(() => questions.change(user, now, edit b, id, change))
  proof_only(identical(from_a, from_b))
}

pub fn setting_aside_keeps_secret(
  edit a: State,
  edit b: State,
  user: User,
  id: Text,
  is_set_aside: Bool,
) -> ProofOnly<Bool> fails nothing {
  proved require look_the_same(a, b, user.id)
  claim result

  proof access.same_membership(a, b, user)
  from_a = outcome(() => questions.set_aside(user, edit a, id, is_set_aside))
  from_b = outcome(() => questions.set_aside(user, edit b, id, is_set_aside))
  proof_only(identical(from_a, from_b))
}
