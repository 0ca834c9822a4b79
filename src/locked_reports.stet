// A locked month's report, which is sent just as it was saved.
import sql { Row }
import time { YearMonth }
import server/db { Tx }
import server/http
import server/row
import ./access { Office }

// An earlier build saved a report whole, and with no parts.
pub type LockedReport = in_parts(YearMonth) | whole(Text)

// Returns none if the month isn't locked.
pub fn LockedReport.find(office: Office, edit tx: Tx, month: YearMonth) -> LockedReport? {
  saved = try tx.one<Text>("select report from {access.closings(office)} where month = {month}")
  if saved.is_empty() { :in_parts(month) } else { :whole(saved) }
}

pub fn LockedReport.send(take self, office: Office, edit out: http.Stream) {
  match take self {
    :in_parts(month) => out.send_with(http.json(200, ""), to => send_parts(office, month, edit to))
    :whole(text) => out.send(http.json(200, text))
  }
}

data PartSize is Row { list: Int, place: Int, size: Int }

// A locked month's parts never change, so they needn't be read in one snapshot.
fn send_parts(office: Office, month: YearMonth, edit to: http.BodyWriter) {
  saved = access.report_parts(office).where("month = {month}")
  sizes = db.all<PartSize>(
    "select list, place, octet_length(text) as size from {saved} order by list, place"
  )
  to.set_length(sizes.sum(part => part.size))
  for part in sizes {
    to.add(
      row.required(
        db.one<Text>("select text from {saved} where list = {part.list} and place = {part.place}")
      )
    )
  }
}
