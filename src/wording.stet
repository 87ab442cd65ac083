// Keeps an answer from being taken for a question that's put differently than it was shown, which
// is rule 8 in NOTES.md. A request is checked against the quote's table before it's applied. If it
// then ends a guarantee, and so moves the quote to another table, some of its answers may be set
// aside.
import error
import ./answer { Answer }
import ./desk { Change }
import ./quote { Quote }
import ./rate_table { Kind, Name, RateTable }
import ./report { format_of }
import ./review { Answers }
import ./schedule { Schedule }
import ./terms

// If a change says which table was shown, that exists, and puts each of the questions that the
// change names as `rates` does.
pub spec fn is_as_shown(change: Change, tables: Schedule, rates: RateTable) -> Bool {
  match change {
    :save(answers, some(shown)) => tables.row(shown) is some(row)
      and every id, _ in answers { terms.is_put_alike(id, row.rates, rates) }
    :reconfirm(names, some(shown)) => tables.row(shown) is some(row)
      and every id in names { terms.is_put_alike(id, row.rates, rates) }
    else => true
  }
}

// If a save says which table was shown, and `rates` puts one of its questions differently, that
// answer is set aside. It fits no question of any table, so no price can be worked out from it.
pub spec fn prices_nothing_unseen(
  change: Change,
  answers: Answers,
  tables: Schedule,
  rates: RateTable,
) -> Bool {
  :save(sent, some(shown)) = change else return true
  tables.row(shown) is some(row) and every id, _ in sent {
    if rates.question(id) is not none and not terms.is_put_alike(id, row.rates, rates) {
      answers.get(id) is some(saved) and every kind: Kind { not terms.fits(saved, kind) }
    }
  }
}

// Those are the only answers that a save sets aside.
pub spec fn sets_aside_no_other(
  change: Change,
  answers: Answers,
  tables: Schedule,
  rates: RateTable,
) -> Bool {
  every id: Name {
    if change is :save(sent, shown)
        and sent.has(id)
        and answers.get(id)?.must_resend == some(true) {
      shown is some(shown_id)
        and tables.row(shown_id) is some(row)
        and rates.question(id) is not none
        and not terms.is_put_alike(id, row.rates, rates)
    }
  }
}

// This comes before any answer is read, since one to an old question may not fit the new one.
pub fn check_shown(change: Change, tables: Schedule, rates: RateTable) {
  claim succeeds == is_as_shown(change, tables, rates)

  alike = questions_put_alike(tables, change.shown() else return, rates)
  for at, name in change.names() {
    if not alike.has(name) {
      fail error.with_field(
        error.conflict("isn't asked as it was shown", code: "question_changed"),
        if change is :save(_, _) { "answers.{name}" } else { "questions[{at}]" },
      )
    }
  }
}

// Sets aside each answer of a save that `rates` puts differently than it was shown. `checked` is
// the table that `check_shown` accepted the save for. That may not be the one that was shown, but
// it puts each of these questions just as that one does, so comparing with either gives the same
// answer.
pub fn set_aside_unseen(edit quote: Quote, change: Change, checked: RateTable, rates: RateTable) {
  claim identical(quote.guarantee, old quote.guarantee)
  claim every id: Name {
    if change is :save(sent, some(_))
        and sent.has(id)
        and rates.question(id) is not none
        and not terms.is_put_alike(id, checked, rates) {
      (old quote.answers).get(id) is some(saved)
        and quote.answers.get(id) == some(Answer { ..saved, must_resend: true })
    } else {
      quote.answers.get(id) == (old quote.answers).get(id)
    }
  }

  :save(sent, some(_)) = change else return
  for name, _ in sent {
    if rates.question(name) is not none and not is_put_alike(name, checked, rates) {
      quote.set_aside(name)
    }
  }
}

// Each question is compared once, however often a request names it.
fn questions_put_alike(tables: Schedule, shown: Str, rates: RateTable) -> List<Name> {
  claim succeeds == (tables.row(shown) is not none)
  claim if succeeds and tables.row(shown) is some(row) {
    every id: Name { result.has(id) == terms.is_put_alike(id, row.rates, rates) }
  }

  row = tables.get(shown) else fail error.with_field(
    error.bad_request("isn't the id of a rate table", code: "unknown_rate_table"),
    "rate_table",
  )

  rates.questions.map(question => question.id).filter(id => is_put_alike(id, row.rates, rates))
}

// Whether a report would show this question in the same way from either table.
fn is_put_alike(id: Name, shown: RateTable, rates: RateTable) -> Bool {
  claim result == terms.is_put_alike(id, shown, rates)

  shown.question(id) is some(was)
    and rates.question(id) is some(now)
    and was.prompt == now.prompt
    and format_of(was.answer) == format_of(now.answer)
}
