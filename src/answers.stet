// The answers that staff report from visitors.
import calls
import server/backend { Tx, User }
import ../share/demand { Offer }
import ./access
import ./account
import ./roles
import ./state { State }

pub data Answer {
  key id: Text,
  offer: Offer,
  reporter: Text,
  reported_at: Moment,
  may_remove: Bool,
}

// Gives the newest first.
export query list(user: User, db: State, sample_id: Text) -> List<Answer> {
  claim succeeds == db.samples.has(sample_id)

  // Staff look here before they report a visitor again, so it has each saved answer once.
  claim if succeeds {
    is_permutation(
      result.map(it => (it.id, it.offer, it.reported_at)),
      db.answers_about(sample_id).map(((id, saved)) => (id, saved.offer, saved.reported_at)),
    )
  }

  sample = access.sample(db, user, sample_id)
  access.answers(db, user, sample_id).map(((id, saved)) => Answer {
    id,
    offer: saved.offer,
    reporter: account.name_of(db, saved.reporter_id),
    reported_at: saved.reported_at,
    may_remove: access.removal_refusal(user, sample, saved) is none,
  })
}

// Returns the answer's id, so that it can be undone.
export mutation report(
  user: User,
  edit db: State,
  edit tx: Tx,
  sample_id: Text,
  offer: Offer,
) -> Text {
  claim succeeds == (old db.samples.row(sample_id)?.is_on_counter == true)

  // It saves just what was said, as an answer of its own, even if another visitor said the same.
  claim if succeeds {
    key = (sample_id, result)
    old db.answers.row(key) is none
      and db.answers.row(key)
        == state.Answer { offer, reporter_id: user.id, reported_at: old tx.now }
      and db.answers.differs_only_at(old db.answers, key)
  }

  claim identical(db, State { ..old db, answers: db.answers })

  if not access.sample(db, user, sample_id).is_on_counter {
    fail calls.invalid("This sample has been taken off the counter, so that answer wasn't saved.")
  }

  id = tx.new_id()
  db.answers.insert((sample_id, id), state.Answer {
    offer,
    reporter_id: user.id,
    reported_at: tx.now,
  })

  id
}

spec fn may_remove(db: State, user: User, sample_id: Str, id: Str) -> Bool {
  sample = db.samples.row(sample_id) else return false
  answer = db.answers.row((sample_id, id)) else return false
  roles.is_buyer(user.role) or (answer.reporter_id == user.id and sample.is_on_counter)
}

// An answer never changes, so its id is enough to say which one the person saw.
export mutation remove(user: User, edit db: State, sample_id: Text, id: Text) {
  claim succeeds == may_remove(old db, user, sample_id, id)
  claim if succeeds { db.answers.row((sample_id, id)) is none }
  claim db.answers.differs_only_at(old db.answers, (sample_id, id))
  claim identical(db, State { ..old db, answers: db.answers })

  _ = access.answer_to_remove(db, user, sample_id, id)
  db.answers.remove((sample_id, id))
}
