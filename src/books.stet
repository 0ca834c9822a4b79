// The company's books: whose midnight closes a month, and which month is the first.
import error
import json { Json }
import sql { Row }
import time { YearMonth }
import tzdata
import zone { Zone }
import server/db { Tx }
import server/http
import server/verbs { Verbs }
import ./access { Accountant, Bearer, Office }
import ./fields { refusal, zone_refusal }
import ./local_time

pub fn add_routes(edit router: http.Router<Bearer>) {
  router.change("PUT /books", set_books)
  router.query("GET /books", show_books)
}

type Currency = Text
  where it.size == 3 and it.bytes.all(letter => letter is 'A'..='Z'),
    "must be three capital letters"

pub data Books is Json, Row { zone: Text, currency: Currency, first_month: YearMonth }

// An earlier build may have saved a zone that isn't a place's.
pub fn Books.clocks(self) -> Zone { tzdata.load(@zone) else panic("a saved zone exists") }

pub fn load(office: Office, edit tx: Tx) -> Books {
  tx.one<Books>("select * from {access.books(office)}")
    else fail error.conflict("An accountant has to set up the books first.", code: "no_books")
}

fn show_books(office: Office, edit tx: Tx) -> Books { load(office, edit tx) }

fn set_books(accountant: Accountant, edit tx: Tx, new: Books) {
  clocks = local_time.zone_of_place(new.zone) else fail zone_refusal()
  if new.first_month.year < 1970
      or new.first_month > clocks.to_local(Clock.now()).date.year_month() {
    fail refusal("first_month", "must be between 1970 and now")
  }

  if tx.one<Text>("select month from {accountant.closings()} limit 1") is not none {
    fail error.conflict("The books can't be changed once a month is locked.", code: "books_locked")
  }

  tx.execute("delete from {accountant.books()}")
  tx.insert(accountant.books(), new)
}
