// The shop's one setting, which is its currency.
import calls { Edit }
import server/backend { User }
import ../share/money { Currency }
import ./access
import ./state { State }

export query currency(_user: User, db: State) -> Currency { db.currency }

export mutation set_currency(user: User, edit db: State, change: Edit<Currency>) -> Currency {
  claim if succeeds {
    db.currency == result and result == change.over(old db.currency)
  }

  claim identical(db, State { ..old db, currency: db.currency })

  _ = access.as_buyer(user)
  chosen = change.over(db.currency)
  if chosen != db.currency and db.answers.size() > 0 {
    fail calls.invalid(
      "Visitors have answered in {db.currency.code}, so the currency can't change now."
    )
  }

  db.currency = chosen
  chosen
}
