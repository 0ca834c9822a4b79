// The rules that the database keeps, tried with statements that no route would send.
import fake_net
import sql
import tasks
import server/test_db
import ./journey { Journey, Record, Step }
import ./ownership
import ./samples { dated, day, handoff, loss }

with fake_net.Network = test_db.network(),
  Net = fake_net.FakeNet {},
  test_db.TestDb = test_db.new(Migrations.steps)

const source: [u8] = embed "database.stet"

test "the comment at the top of database.stet has each of today's tables, with its columns" {
  comment = source.cut_bytes("\nimport ").0.utf8_lossy().replace("//", "").words().list().join(" ")
  tables = test_db.connect(connection => with db.Pool = db.new_pool(), db.Db = connection {
    db.all<Text>("""
      select table_name || ' (' || string_agg(column_name, ', ' order by ordinal_position) || ')'
      from information_schema.columns
      where table_schema = 'public' and table_name !~ '^(st_|acted_once$)' group by table_name
      """)
  })

  expect not tables.is_empty()
  for described in tables { expect comment.contains(" {described}") }
}

// Sends the statements in one transaction. Returns "saved", or the name of the rule that refused.
fn outcome(statements: [sql.Statement]) -> Text {
  test_db.connect(connection => with db.Pool = db.new_pool(), db.Db = connection {
    db.transaction(tx => for statement in statements { tx.execute(statement) }) catch e {
      return if e.cause is :constraint(name) {
        name
      } else {
        "{e}".trim_prefix("it broke the rule ")
      }
    }

    "saved"
  })
}

// Shipment 1 has 100 units, and is bought at loading under contract 1.
fn add_shipment() {
  expect outcome([
    "insert into contract values (1, 'PO', 'purchase', 'Acme', 'loading')",
    "insert into shipment values (1, 'S', 'Kettles', 100, 2.50, 1, null, null, 1)",
  ]) == "saved"
}

fn new_handoff(id: Int, step: Step, quantity: Int, on: Int) -> sql.Statement {
  "insert into handoff values ({id}, 1, {step}, {quantity}, {id}::bigint::text, '', 'UTC', {day(on)}, 1)"
}

test "no write leaves a shipment with handoffs that don't fit" {
  add_shipment()
  expect outcome([new_handoff(1, :loading, 60, 1), new_handoff(2, :delivery, 60, 3)]) == "saved"
  expect outcome([new_handoff(3, :loading, 41, 2)]) == "handoffs_fit"
  expect outcome(["update shipment set quantity = 59"]) == "handoffs_fit"
  expect outcome(["update handoff set quantity = 101 where id = 2"]) == "handoffs_fit"
  expect outcome(["update handoff set at = {day(4)} where id = 1"]) == "handoffs_fit"
  expect outcome(["update handoff set step = 'delivery' where id = 1"]) == "handoffs_fit"
  expect outcome([
    "update handoff set voided_at = now() where id = 1",
    new_handoff(3, :loading, 41, 2),
  ]) == "saved"
  expect outcome(["update handoff set voided_at = null"]) == "handoffs_fit"
}

fn new_loss(id: Int, after: Step, quantity: Int, on: Int) -> sql.Statement {
  "insert into loss values ({id}, 1, {after}, {quantity}, {id}::bigint::text, '', 'UTC', {day(on)}, 1)"
}

test "no write has lost units take a further step" {
  add_shipment()
  expect outcome([new_handoff(1, :delivery, 60, 3), new_loss(1, :loading, 40, 3)]) == "saved"
  expect outcome([new_loss(2, each(Step.pickup, Step.loading), 1, 4)]) == "handoffs_fit"
  expect outcome([new_loss(2, :delivery, 1, 4)]) == "loss_after_check"
  expect outcome([new_handoff(2, :delivery, 1, 4)]) == "handoffs_fit"
  expect outcome(["update shipment set quantity = 99"]) == "handoffs_fit"
  expect outcome(["update loss set quantity = 41"]) == "handoffs_fit"
  expect outcome(["update loss set voided_at = now()", new_handoff(2, :delivery, 1, 4)]) == "saved"
  expect outcome(["update loss set voided_at = null"]) == "handoffs_fit"
}

test "no write puts a record outside its own day" {
  add_shipment()
  expect outcome([new_handoff(1, :loading, 60, 3), new_loss(1, :loading, 40, 3)]) == "saved"
  expect outcome(["update handoff set not_before = at, not_after = at"]) == "saved"
  expect outcome(["update handoff set not_before = {day(4)}"]) == "handoff_within_day"
  expect outcome(["update loss set not_after = {day(2)}"]) == "loss_within_day"
}

fn noted() -> List<Text> {
  test_db.connect(connection => with db.Pool = db.new_pool(), db.Db = connection {
    db.all<Text>("""
      select 'shipment ' || shipment_id from unsettled
      union all select 'contract ' || contract_id from changed_terms order by 1
      """)
  })
}

// Shipment 1 has a handoff and a loss, 2 has none, and neither has news.
fn add_settled_shipments() {
  add_shipment()
  expect outcome([
    "insert into shipment values (2, 'T', 'Tea', 100, 2.50, 1, null, null, 1)",
    new_handoff(1, :loading, 60, 1),
    new_loss(1, :loading, 10, 2),
  ]) == "saved"
  expect outcome(["delete from unsettled"]) == "saved"
}

fn noted_after(statement: sql.Statement) -> Text {
  expect outcome([statement]) == "saved"
  found = noted().join(", ")
  expect outcome(["delete from unsettled", "delete from changed_terms"]) == "saved"
  found
}

test "any write that could change a report is noted as news" {
  add_settled_shipments()
  expect noted_after(new_handoff(2, :pickup, 1, 0)) == "shipment 1"
  expect noted_after(new_loss(2, :loading, 1, 2)) == "shipment 1"
  expect noted_after("update handoff set voided_at = now() where id = 2") == "shipment 1"
  expect noted_after("update loss set voided_at = now() where id = 2") == "shipment 1"
  expect noted_after("update handoff set shipment_id = 2 where id = 1") == "shipment 1, shipment 2"
  expect noted_after("update loss set shipment_id = 2 where id = 1") == "shipment 1, shipment 2"
  expect noted_after("delete from handoff where id = 1") == "shipment 2"
  expect noted_after("delete from loss where id = 1") == "shipment 2"
  expect noted_after("update shipment set unit_cost = 3 where id = 2") == "shipment 2"
  expect noted_after("insert into shipment values (3, 'U', 'Tea', 1, 1, 1, null, null, 1)")
    == "shipment 3"
  expect noted_after("update contract set passes_at = 'pickup'") == "contract 1"
  expect noted_after("update contract set passes_at = 'pickup', counterparty = 'Zenith'") == ""
}

// The first transaction does as a lock would. The second doesn't take a turn, as a route would.
test "news that's written during a lock is still noted after it" {
  add_settled_shipments()
  expect outcome(["insert into unsettled values (1)"]) == "saved"
  _ = tasks.map_index(
    2,
    i => test_db.connect(
      db.all_read_committed(),
      connection => with db.Pool = db.new_pool(), db.Db = connection {
        db.transaction(tx => if i == 0 {
          _ = tx.one<Int>("select id from write_turn for update")
          for _ in 0..10 { _ = tx.one<Int>("select count(*) from handoff") }
          tx.execute("delete from unsettled")
        } else {
          for _ in 0..3 { _ = tx.one<Int>("select count(*) from handoff") }
          tx.execute("update handoff set voided_at = now()")
        })
      },
    ),
  )
  expect noted() == ["shipment 1"]
}

// A row's quantity can be changed, or another row can take its id. Within one statement, the
// handoffs' foreign key doesn't notice that the first was deleted or renumbered.
type Way = update | delete | renumber

fn resize(way: Way, quantity: Int) -> sql.Statement {
  match way {
    :update => "update shipment set quantity = {quantity} where id = 1"
    :delete => """
      with gone as (delete from shipment where id = 1 returning id)
      insert into shipment select 1, 'S', 'Tea', {quantity}::bigint, 1, 1, null, null, 1 from gone
      """
    :renumber => """
      with gone as (
        update shipment set id = 2 + {quantity}, reference = 'S' || {quantity}::bigint
        where id = 1 returning id)
      insert into shipment select 1, 'S', 'Tea', {quantity}::bigint, 1, 1, null, null, 1 from gone
      """
  }
}

test "a shipment can't be replaced by one that its handoffs don't fit" {
  add_shipment()
  expect outcome([new_handoff(1, :loading, 60, 1)]) == "saved"
  expect outcome([resize(:delete, 59)]) == "handoffs_fit"
}

type Few = Int where 1 <= it <= 4

type Slack = Int where 0 <= it <= 2

// If it has only a date, `leeway` says how much earlier and later than `day` it may have been.
data Drawn { step: Step, quantity: Few, day: Few, is_loss: Bool, leeway: (Slack, Slack)? }
  where not is_loss or step is not :delivery

fn Drawn.record(self) -> Record {
  at = day(@day)
  timed = if @is_loss { loss(at, @step, @quantity) } else { handoff(at, @step, @quantity) }
  (earlier, later) = @leeway else return timed
  dated(timed, 24h * earlier, 24h * later)
}

fn new_record(id: Int, record: Record) -> sql.Statement {
  if record.is_loss {
    return """
      insert into loss values ({id}, 1, {record.step}, {record.quantity}, {id}::bigint::text, '', 'UTC',
        {record.when.at}, 1, now(), null, null, {record.when.not_before}, {record.when.not_after})
      """
  }

  """
    insert into handoff values ({id}, 1, {record.step}, {record.quantity}, {id}::bigint::text, '', 'UTC',
      {record.when.at}, 1, now(), null, null, {record.when.not_before}, {record.when.not_after})
    """
}

type DrawnRecords = List<Drawn> where it.size <= 10

test "the database needs just as many units for some handoffs and losses as the server does" (
  drawn: DrawnRecords,
  way: Way,
) {
  add_shipment()
  records = drawn.map(each => each.record())
  for id, record in records { expect outcome([new_record(id, record)]) == "saved" }

  var needed = 0
  while Journey.of(needed, records) is none { needed += 1 }
  expect outcome([resize(way, needed)]) == "saved"
  if needed > 0 { expect outcome([resize(way, needed - 1)]) == "handoffs_fit" }
}

// Each is checked before the other has committed.
test "two transactions can't each load the same units" {
  add_shipment()
  outcomes = tasks.map_index(
    2,
    i => test_db.connect(
      db.all_read_committed(),
      connection => with db.Pool = db.new_pool(), db.Db = connection {
        db.transaction(tx => {
          tx.execute("set constraints all immediate")
          tx.execute(new_handoff(i, :loading, 60, 1))
          for _ in 0..5 { _ = tx.one<Int>("select count(*) from handoff") }
        }) catch _ {
          return false
        }

        true
      },
    ),
  )
  expect outcomes.sorted() == [false, true]
}

test "a shipment's quantity and value stay within what a report can add up" {
  add_shipment()
  refused = "shipment_within_limits"
  expect outcome(["update shipment set quantity = 1000000000, unit_cost = 1000"]) == "saved"
  expect outcome(["update shipment set quantity = 1000000001, unit_cost = 1"]) == refused
  expect outcome(["update shipment set unit_cost = 1000.01"]) == refused
  expect outcome(["update shipment set sale_id = 1, unit_price = 1000.01"]) == refused
  expect outcome(["update shipment set quantity = 0, unit_cost = 1000000000000"]) == "saved"
  expect outcome(["update shipment set unit_cost = 1000000000000.01"]) == refused
}

test "no write has a shipment sold before it's bought" {
  (bought_at, sold_at) = (each(Step.all), each(Step.all))
  expected = if ownership.can_pass(bought_at, sold_at) { "saved" } else { "bought_before_sold" }
  add_shipment()
  expect outcome([
    "update contract set passes_at = {bought_at}",
    "insert into contract values (2, 'SO-1', 'sale', 'Acme', {sold_at})",
    "insert into contract values (3, 'SO-2', 'sale', 'Acme', 'delivery')",
    "update shipment set sale_id = 3, unit_price = 4",
  ]) == "saved"

  expect outcome(["insert into shipment values (2, 'T', 'Tea', 1, 1, 1, 2, 4, 1)"]) == expected
  expect outcome(["update contract set passes_at = {sold_at} where id = 3"]) == expected
  expect outcome(["update shipment set sale_id = 2 where id = 1"]) == expected
}

test "no write stores a token for account 1" {
  expect outcome(["update account set token_hash = 'x'"]) == "token_is_a_setting"
  expect outcome(["insert into account values (2, 'Sam', 'admin', 'x')"]) == "saved"
}

fn new_closing(month: Str) -> sql.Statement {
  "insert into closing values ({month}, now(), now(), 1, '')"
}

fn new_entry(for_month: Str, month: Str) -> sql.Statement {
  "insert into entry values (1, {for_month}, {month}, 1, 0, 0, 0, 0, -1, 0)"
}

fn set_up_books() {
  add_shipment()
  expect outcome(["insert into books values (1, 'UTC', 'USD', '2026-12')"]) == "saved"
}

test "a month's entries are saved with its lock, and never afterward" {
  set_up_books()
  refused = "entry_comes_with_lock"
  expect outcome([new_closing("2026-12")]) == "saved"
  expect outcome([new_entry("2026-12", "2026-12")]) == refused
  expect outcome([new_closing("2027-01"), new_entry("2026-12", "2026-12")]) == refused
  expect outcome([new_closing("2027-01"), new_entry("2027-01", "2026-12")]) == "entry_looks_back"
  expect outcome([new_closing("2027-01"), new_entry("2026-12", "2027-01")]) == "saved"
  expect outcome([new_entry("2027-01", "2027-01")]) == refused
}

fn new_part(month: Str, place: Int) -> sql.Statement {
  "insert into report_part values ({month}, 0, {place}, 'null')"
}

test "a report's parts are saved with its lock, and never change" {
  set_up_books()
  expect outcome([new_closing("2026-12"), new_part("2026-12", 0)]) == "saved"
  expect outcome([new_part("2026-12", 1)]) == "part_comes_with_lock"
  expect outcome([new_closing("2027-01"), new_part("2026-12", 1)]) == "part_comes_with_lock"
  expect outcome(["update report_part set text = ''"]) == "part_is_final"
  expect outcome(["delete from report_part"]) == "part_is_kept"
}

test "an entry's write-off counts toward its balance" {
  set_up_books()
  expect outcome([
    new_closing("2026-12"),
    "insert into entry values (1, '2026-12', '2026-12', 0, 0, 0, 0, 0, 0, 0, 1)",
  ]) == "entry_balances"
  expect outcome([
    new_closing("2026-12"),
    "insert into entry values (1, '2026-12', '2026-12', 0, -1, 0, 0, 0, 0, 0, 1)",
  ]) == "saved"
}

test "the locked months follow on from the books' first, which then can't change" {
  expect outcome([new_closing("2026-12")]) == "closing_is_next"
  set_up_books()
  expect outcome(["update books set zone = 'Asia/Tokyo'"]) == "saved"
  expect outcome([new_closing("2027-01")]) == "closing_is_next"
  expect outcome([new_closing("2026-12")]) == "saved"
  expect outcome([new_closing(each("2026-11", "2027-02"))]) == "closing_is_next"
  expect outcome([new_closing("2027-01")]) == "saved"
  expect outcome(["update books set first_month = '2027-01'"]) == "books_are_final"
  expect outcome(["delete from books"]) == "books_are_kept"
}
