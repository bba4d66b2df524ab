import calls { Seen }
import server/backend
import server/saved_state
import ./borrowing
import ./holding
import ./owning
import ./samples { later, shown, sling_at_home, yoga_class, yoga_state }
import ./updates

type Days = Int where 0 <= it < 3 * 365

test "a reader can tell just which day each update means" (start: Days, length: Days) {
  today = later(Date { year: 2027, month: 1, day: 1 }, start)
  (until, now) = (later(today, length), today.start_of_day())
  var db = yoga_state(yoga_class(["ann", "bo"]), sling_at_home(until))
  (ann, bo) = (backend.fake_user("ann"), backend.fake_user("bo"))
  var by_ann = saved_state.fake_tx("ann", now), by_bo = saved_state.fake_tx("bo", now)

  borrowing.ask(bo, edit db, edit by_bo, Seen.of(shown(db, "bo", now)), until, "")
  holding.accept(ann, edit db, edit by_ann, "sling", Seen.of(shown(db, "ann", now).asks[0]), "")
  borrowing.receive(bo, edit db, edit by_bo, Seen.of(shown(db, "bo", now)))
  owning.extend(ann, edit db, edit by_ann, Seen.of(shown(db, "ann", now)), later(until, 1))

  expect updates.list(ann, db).map(it => date_in(it.text, today)) == [some(until), some(until)]
  expect updates.list(bo, db).map(it => date_in(it.text, today)) == [some(later(until, 1)), none]
}

// Reads an update's date as a person would, who takes it to be this year's unless it says not.
fn date_in(text: Str, today: Date) -> Date? {
  words = (try text.cut_text(" until ").1).replace(",", "").replace(".", "").split(' ').list()
  month = 1 + try time.month_names.find(words[0])
  year = if words.size > 2 { try words[2].to_int() } else { today.year }
  Date.of(year, month, try words[1].to_int())
}
