// An open month's report, which is worked out afresh each time that it's read.
import time { YearMonth }
import server/db { Tx }
import server/http
import ./access { Office }
import ./calendar { Calendar }
import ./parts { Heading, Part, Writer }
import ./review

// A draft is all in memory before it's sent, so that a slow client doesn't hold its snapshot open.
pub type Draft { written: List<Part> }

pub fn Draft.of(office: Office, edit tx: Tx, month: YearMonth) -> Draft {
  months = Calendar.load(office, edit tx)
  scope = months.scope(month, Clock.now())
  var writer = Writer(Heading.of(months.books, scope.month, :open)), written = List<Part>()
  review.in_pieces(office, edit tx, scope, (_, findings) => written.append(writer.add(findings)))
  written.append(writer.finish())
  written.sort_by(part => (part.list, part.place))
  Draft { written }
}

pub fn Draft.send(self, edit out: http.Stream) {
  out.send_with(http.json(200, ""), to => {
    to.set_length(@written.sum(part => part.text.size))
    for part in @written { to.add(part.text) }
  })
}
