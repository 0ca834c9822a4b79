// The tables, and the rules that the database itself keeps. The steps below are their history, so
// some have been replaced by later ones. This comment has what's in force today. Keep it so when
// you add a step.
//
// ## Tables
// What people enter:
// - account (id, name, role, token_hash)
// - books (id, zone, currency, first_month) has at most one row.
// - contract (id, reference, kind, counterparty, passes_at)
// - shipment (id, reference, goods, quantity, unit_cost, purchase_id, sale_id, unit_price,
//   forwarder_id, entered_at)
// - handoff (id, shipment_id, step, quantity, reference, local_time, zone, at, recorded_by,
//   recorded_at, voided_at, voided_by, not_before, not_after)
// - loss (id, shipment_id, after, quantity, reference, local_time, zone, at, recorded_by,
//   recorded_at, voided_at, voided_by, not_before, not_after)
// In those two, the last two columns are null unless the record has only a date.
//
// What a lock saves:
// - closing (month, closes_at, locked_at, locked_by, report, locked_in) has each locked month. Its
//   `report` is empty, unless an earlier build saved the whole report there.
// - report_part (month, list, place, text) has the report's JSON, in pieces.
// - entry (shipment_id, for_month, month, inventory, goods_in_transit, undecided_goods,
//   cost_of_sales, receivables, payables, revenue, transit_losses) has what's booked, to be added
//   up when late news needs an adjustment.
// - doubt (shipment_id, month, undecided) has what the reports last said of an earlier closing.
// - listed_loss (loss_id, listed_in) and listed_void (loss_id, listed_in) say which report listed
//   each loss, and each void of one.
//
// What the server keeps for its own work:
// - unsettled (shipment_id) and changed_terms (contract_id) say what the next report has to review.
// - upgrade_progress (after_id) has a row while upgrade.stet has shipments left to look at.
// - write_turn (id) has one row, which each writer locks for its turn.
// The library also has its own, for migrations, rules and idempotency keys.
//
// ## Rules
// Each names the steps that have it as it now stands. A table's own step has its keys and its
// simple checks.
// - A shipment's handoffs and losses fit its quantity. `check_fit_at_any_times` has the check, and
//   `check_handoffs_fit`, `check_replaced_shipments` and `check_losses_fit` have its triggers.
// - A shipment is within the limits on quantity and value (`limit_shipments`), and isn't sold
//   before it's bought (`bought_before_sold`).
// - A dated record's `at` is within its day (`add_handoff_days`, `add_loss_days`).
// - No exact reference is repeated among contracts, among shipments, or among a shipment's standing
//   handoffs of one step (`void_handoffs`). Among its standing losses, no reference's key is
//   (`create_loss`). `ignore_all_white_space` has the key, and the `reindex` steps its indexes.
// - An entry balances (`add_transit_losses`), and isn't for a later month than its own
//   (`entries_look_back`).
// - Entries and a report's parts are only added along with their month's lock
//   (`check_entries_come_with_lock`, `create_report_part`).
// - Closings, entries and parts never change, and nor do the books once a month is locked (the
//   steps that end in `final` and `kept`).
// - Months are locked in order (`closing_is_next`).
// - Account 1 has no stored token (`end_stored_admin_token`).
// - Each write to a shipment, its records or its terms is noted as news (`create_unsettled`, and
//   the `note` steps).

import server/db
import server/db_rules
import server/idempotency_sql

pub type Migrations {}

// At startup the server runs any of these that it hasn't run before. To change a table, add a step
// at the end, and never edit one that has run.
pub Migrations is db.Schema {
  steps = [
    // Another app has another id, so neither starts on the other's database. Only change it if you
    // copy this project to begin a new app.
    db.app_id("404f8e14e57ed651"),
    idempotency_sql.create_table,
    db.step(
      "create_account",
      """
        create table account (
          id bigserial primary key,
          name text not null,
          role text not null,
          token_hash bytea unique);
        insert into account (name, role) values ('admin', 'admin')
        """,
    ),
    db.step(
      "create_write_turn",
      "create table write_turn (id bigint primary key); insert into write_turn values (1)",
    ),
    db.step(
      "create_contract",
      """
        create table contract (
          id bigserial primary key,
          reference text not null unique,
          kind text not null check (kind in ('purchase', 'sale')),
          counterparty text not null,
          passes_at text not null check (passes_at in ('pickup', 'loading', 'delivery')))
        """,
    ),
    db.step(
      "create_shipment",
      """
        create table shipment (
          id bigserial primary key,
          reference text not null unique,
          goods text not null,
          quantity bigint not null check (quantity >= 0),
          unit_cost numeric(15, 2) not null check (unit_cost >= 0),
          purchase_id bigint references contract,
          sale_id bigint references contract,
          unit_price numeric(15, 2) check (unit_price >= 0),
          forwarder_id bigint not null references account,
          entered_at timestamptz not null default now(),
          check (purchase_id is not null or sale_id is not null),
          check ((sale_id is null) = (unit_price is null)));
        create index shipment_by_forwarder on shipment (forwarder_id, id);
        create index shipment_by_purchase on shipment (purchase_id);
        create index shipment_by_sale on shipment (sale_id)
        """,
    ),
    // `void_handoffs` has since replaced `handoff_entered_once`.
    db.step(
      "create_handoff",
      """
        create table handoff (
          id bigserial primary key,
          shipment_id bigint not null references shipment,
          step text not null check (step in ('pickup', 'loading', 'delivery')),
          quantity bigint not null check (quantity > 0),
          reference text not null,
          local_time text not null,
          zone text not null,
          at timestamptz not null,
          recorded_by bigint not null references account,
          recorded_at timestamptz not null default now());
        create index handoff_by_shipment on handoff (shipment_id, id);
        create unique index handoff_entered_once on handoff (shipment_id, step, reference)
        """,
    ),
    db.step(
      "create_books",
      """
        create table books (
          id bigint primary key default 1 check (id = 1),
          zone text not null,
          currency text not null,
          first_month text not null)
        """,
    ),
    // `create_report_part` has since taken the reports out of `closing`, and `add_transit_losses`
    // has replaced `entry_balances`.
    db.step(
      "create_closing",
      """
        create table closing (
          month text primary key,
          closes_at timestamptz not null,
          locked_at timestamptz not null check (locked_at >= closes_at),
          locked_by bigint not null references account,
          report text not null);
        create table entry (
          shipment_id bigint not null references shipment,
          for_month text not null references closing,
          month text not null references closing,
          inventory numeric(18, 2) not null,
          goods_in_transit numeric(18, 2) not null,
          undecided_goods numeric(18, 2) not null,
          cost_of_sales numeric(18, 2) not null,
          receivables numeric(18, 2) not null,
          payables numeric(18, 2) not null,
          revenue numeric(18, 2) not null,
          primary key (shipment_id, for_month, month),
          constraint entry_balances check (inventory + goods_in_transit + undecided_goods
            + cost_of_sales + receivables + payables + revenue = 0))
        """,
    ),
    db_rules.on_update("closing_is_final", "closing", "false"),
    db_rules.on_delete("closing_is_kept", "closing", "false"),
    db_rules.on_update("entry_is_final", "entry", "false"),
    db_rules.on_delete("entry_is_kept", "entry", "false"),
    db.step(
      "void_handoffs",
      """
        alter table handoff add voided_at timestamptz, add voided_by bigint references account;
        drop index handoff_entered_once;
        create unique index handoff_entered_once on handoff (shipment_id, step, reference)
          where voided_at is null
        """,
    ),
    // This `check_fit` has been replaced, last by `check_fit_at_any_times`. Its triggers, which run
    // it at each commit, are in force.
    db.step(
      "check_handoffs_fit",
      """
        create function check_fit(of_shipment bigint) returns void language plpgsql as $$
        declare
          units bigint;
          picked_up bigint := 0;
          loaded bigint := 0;
          delivered bigint := 0;
          moved record;
        begin
          update shipment set quantity = quantity where id = of_shipment
            returning quantity into units;
          for moved in
            select step, quantity from handoff where shipment_id = of_shipment and voided_at is null
            order by at, step = 'delivery', step = 'loading'
          loop
            case moved.step
              when 'pickup' then picked_up := picked_up + moved.quantity;
              when 'loading' then loaded := loaded + moved.quantity;
              when 'delivery' then delivered := delivered + moved.quantity;
            end case;
            loaded := greatest(loaded, delivered);
            picked_up := greatest(picked_up, loaded);
          end loop;
          if picked_up > units then
            raise check_violation using constraint = 'handoffs_fit',
              message = 'the handoffs need more units than their shipment has';
          end if;
        end $$;
        create function check_handoff() returns trigger language plpgsql
          as $$ begin perform check_fit(new.shipment_id); return null; end $$;
        create function check_quantity() returns trigger language plpgsql
          as $$ begin perform check_fit(new.id); return null; end $$;
        create constraint trigger handoffs_fit after update on shipment initially deferred
          for each row when (new.quantity < old.quantity) execute function check_quantity();
        create constraint trigger handoffs_fit after insert or update on handoff initially deferred
          for each row when (new.voided_at is null) execute function check_handoff()
        """,
    ),
    // A shipment that's past the limits of `Quantity` and `Price`, or that has no valid `Terms`,
    // couldn't be loaded, and so would stop every report and lock.
    db.step(
      "limit_shipments",
      """
        alter table shipment add constraint shipment_within_limits check (quantity <= 1000000000
          and greatest(unit_cost, unit_price) * greatest(quantity, 1) <= 1000000000000)
        """,
    ),
    db_rules.always(
      "bought_before_sold",
      "shipment",
      """
        not exists (
          select 1 from contract purchase, contract sale
          where purchase.id = shipment.purchase_id and sale.id = shipment.sale_id
            and (purchase.passes_at, sale.passes_at)
              in (('loading', 'pickup'), ('delivery', 'pickup'), ('delivery', 'loading')))
        """,
    ),
    // Only the transaction that locks a month can give it entries. The default is set afterward, so
    // that the months that are already locked belong to none.
    db.step(
      "check_entries_come_with_lock",
      """
        alter table closing add locked_in xid8;
        alter table closing alter locked_in set default pg_current_xact_id();
        create function check_entries() returns trigger language plpgsql as $$
        begin
          if exists (
            select month from added
            except select month from closing where locked_in = pg_current_xact_id()
          ) then
            raise check_violation using constraint = 'entry_comes_with_lock',
              message = 'an entry has to be saved along with its month''s lock';
          end if;
          return null;
        end $$;
        create trigger entry_comes_with_lock after insert on entry referencing new table as added
          for each statement execute function check_entries()
        """,
    ),
    db.step(
      "entries_look_back",
      "alter table entry add constraint entry_looks_back check (for_month <= month)",
    ),
    // The next open month is found by counting the locked ones from the books' first.
    db_rules.on_insert(
      "closing_is_next",
      "closing",
      """
        (select 12 * (left(new.month, 4)::int - left(books.first_month, 4)::int)
          + right(new.month, 2)::int - right(books.first_month, 2)::int from books)
        = (select count(*) from closing where closing.month < new.month)
        """,
    ),
    db_rules.on_update("books_are_final", "books", "not exists (select 1 from closing)"),
    db_rules.on_delete("books_are_kept", "books", "not exists (select 1 from closing)"),
    // What the locked reports last said of each earlier closing. Without a row, a doubt is listed
    // again.
    db.step(
      "create_doubt",
      """
        create table doubt (
          shipment_id bigint not null references shipment,
          month text not null references closing,
          undecided bigint not null check (undecided >= 0),
          primary key (shipment_id, month))
        """,
    ).ignorable(),
    // A statement can give a shipment's id, and so its handoffs, to another row.
    db.step(
      "check_replaced_shipments",
      """
        create function check_replaced() returns trigger language plpgsql
          as $$ begin perform check_fit(old.id); return null; end $$;
        create constraint trigger handoffs_still_fit after delete or update of id on shipment
          initially deferred for each row execute function check_replaced()
        """,
    ).ignorable(),
    // This `reference_key` has been replaced by `ignore_all_white_space`.
    db.step(
      "create_reference_key",
      """
        create function reference_key(reference text) returns text language sql immutable
          return translate(reference,
            'ABCDEFGHIJKLMNOPQRSTUVWXYZ'
              || U&'\\0020\\0009'                          -- space and tab
              || U&'\\000A\\000B\\000C\\000D\\0085\\2028\\2029'  -- line breaks
              || U&'\\00A0\\2007\\202F',                    -- no-break spaces
            'abcdefghijklmnopqrstuvwxyz')
        """,
    ).ignorable(),
    // These three have been dropped, and made again by the `reindex` steps.
    db.step(
      "index_contract_by_key",
      "create index concurrently if not exists contract_by_key on contract (reference_key(reference))",
    ),
    db.step(
      "index_shipment_by_key",
      "create index concurrently if not exists shipment_by_key on shipment (reference_key(reference))",
    ),
    db.step(
      "index_handoff_by_key",
      """
        create index concurrently if not exists handoff_by_key
          on handoff (shipment_id, step, reference_key(reference)) where voided_at is null
        """,
    ),
    // A stored token would outlast a change of ADMIN_TOKEN. The check also keeps an earlier build
    // from storing another.
    db.step(
      "end_stored_admin_token",
      """
        update account set token_hash = null where id = 1;
        alter table account add constraint token_is_a_setting check (id <> 1 or token_hash is null)
        """,
    ).ignorable(),
    // An index keeps the keys that its rows had when they were saved, so each is made again.
    db.step("drop_contract_by_key", "drop index concurrently if exists contract_by_key")
      .ignorable(),
    db.step("drop_shipment_by_key", "drop index concurrently if exists shipment_by_key")
      .ignorable(),
    db.step("drop_handoff_by_key", "drop index concurrently if exists handoff_by_key").ignorable(),
    // This `reference_key` is in force. Two references are the same if their keys are. `translate`
    // drops all that Unicode calls white space, since it's given nothing to turn that into. Unlike
    // `lower`, it doesn't depend on the database's locale.
    db.step(
      "ignore_all_white_space",
      """
        create or replace function reference_key(reference text) returns text language sql immutable
          return translate(reference,
            'ABCDEFGHIJKLMNOPQRSTUVWXYZ'
              || U&'\\0009\\000A\\000B\\000C\\000D\\0020\\0085\\00A0\\1680'
              || U&'\\2000\\2001\\2002\\2003\\2004\\2005\\2006\\2007\\2008\\2009\\200A'
              || U&'\\2028\\2029\\202F\\205F\\3000',
            'abcdefghijklmnopqrstuvwxyz')
        """,
    ).ignorable(),
    // These can't be unique, since a database may have twins from before there were keys. A writer
    // looks for one on its turn.
    db.step(
      "reindex_contract_by_key",
      "create index concurrently if not exists contract_by_key on contract (reference_key(reference))",
    ),
    db.step(
      "reindex_shipment_by_key",
      "create index concurrently if not exists shipment_by_key on shipment (reference_key(reference))",
    ),
    db.step(
      "reindex_handoff_by_key",
      """
        create index concurrently if not exists handoff_by_key
          on handoff (shipment_id, step, reference_key(reference)) where voided_at is null
        """,
    ),
    // An earlier build would leave losses out of its reports, and could lock a month that way.
    db.step(
      "add_transit_losses",
      """
        alter table entry add transit_losses numeric(18, 2) not null default 0,
          drop constraint entry_balances,
          add constraint entry_balances check (inventory + goods_in_transit + undecided_goods
            + transit_losses + cost_of_sales + receivables + payables + revenue = 0)
        """,
    ).block_rollback(),
    db.step(
      "create_loss",
      """
        create table loss (
          id bigserial primary key,
          shipment_id bigint not null references shipment,
          after text not null check (after in ('pickup', 'loading')),
          quantity bigint not null check (quantity > 0),
          reference text not null,
          local_time text not null,
          zone text not null,
          at timestamptz not null,
          recorded_by bigint not null references account,
          recorded_at timestamptz not null default now(),
          voided_at timestamptz,
          voided_by bigint references account);
        create index loss_by_shipment on loss (shipment_id, id);
        create unique index loss_entered_once on loss (shipment_id, reference_key(reference))
          where voided_at is null
        """,
    ),
    // This `check_fit` has been replaced by `check_fit_at_any_times`. Its trigger is in force.
    db.step(
      "check_losses_fit",
      """
        create or replace function check_fit(of_shipment bigint) returns void language plpgsql as $$
        declare
          units bigint;
          picked_up bigint := 0;
          loaded bigint := 0;
          delivered bigint := 0;
          lost_after_pickup bigint := 0;
          lost_after_loading bigint := 0;
          event record;
        begin
          update shipment set quantity = quantity where id = of_shipment
            returning quantity into units;
          for event in
            select kind, quantity from (
              select step as kind, quantity, at, false as is_loss
              from handoff where shipment_id = of_shipment and voided_at is null
              union all
              select 'loss after ' || after, quantity, at, true
              from loss where shipment_id = of_shipment and voided_at is null) events
            order by at, is_loss, kind = 'delivery', kind = 'loading'
          loop
            case event.kind
              when 'pickup' then picked_up := picked_up + event.quantity;
              when 'loading' then loaded := loaded + event.quantity;
              when 'delivery' then delivered := delivered + event.quantity;
              when 'loss after pickup' then lost_after_pickup := lost_after_pickup + event.quantity;
              when 'loss after loading' then lost_after_loading := lost_after_loading + event.quantity;
            end case;
            loaded := greatest(loaded, delivered + lost_after_loading);
            picked_up := greatest(picked_up, loaded + lost_after_pickup);
          end loop;
          if picked_up > units then
            raise check_violation using constraint = 'handoffs_fit',
              message = 'the handoffs and losses need more units than their shipment has';
          end if;
        end $$;
        create constraint trigger handoffs_fit after insert or update on loss initially deferred
          for each row when (new.voided_at is null) execute function check_handoff()
        """,
    ),
    // The locked report that listed each loss. Until a loss has a row, it's still to be listed.
    db.step(
      "create_listed_loss",
      """
        create table listed_loss (
          loss_id bigint primary key references loss,
          listed_in text not null references closing)
        """,
    ),
    // These are null unless the record has only a date. An earlier build would take its noon for a
    // real time, and could lock a month that way.
    db.step(
      "add_handoff_days",
      """
        alter table handoff add not_before timestamptz, add not_after timestamptz,
          add constraint handoff_within_day check (at between not_before and not_after)
        """,
    ).block_rollback(),
    db.step(
      "add_loss_days",
      """
        alter table loss add not_before timestamptz, add not_after timestamptz,
          add constraint loss_within_day check (at between not_before and not_after)
        """,
    ),
    // This `check_fit` is in force. A shipment whose records don't fit would stop every report and
    // lock, so it does in SQL what `timeline.follow` does after `best_times.of`, and a test
    // compares the two. As one of `db_rules`, such a check made a handoff up to twice as slow to
    // enter.
    // - The update changes nothing, but has a shipment's writers take turns at any isolation level.
    // - A dated loading is met twice, as its day begins and as it ends. In between, `spare` has its
    //   units, in order of the days' ends.
    // - It blocks a rollback, since an earlier build can't load records that don't fit at noon.
    db.step(
      "check_fit_at_any_times",
      """
        create or replace function check_fit(of_shipment bigint) returns void language plpgsql as $$
        declare
          units bigint;
          picked_up bigint := 0;
          loaded bigint := 0;
          delivered bigint := 0;
          lost_after_pickup bigint := 0;
          lost_after_loading bigint := 0;
          spare bigint[] := array[]::bigint[];
          soonest int := 1;
          used bigint;
          event record;
        begin
          update shipment set quantity = quantity where id = of_shipment
            returning quantity into units;
          for event in
            with standing as (
              select step, quantity, coalesce(not_before, at) as earliest,
                coalesce(not_after, at) as latest
              from handoff where shipment_id = of_shipment and voided_at is null),
            dated as (
              select quantity, earliest, latest, (row_number() over (order by latest))::int as place
              from standing where step = 'loading' and earliest < latest)
            select kind, quantity, place from (
              select step as kind, quantity, 0 as place, false as is_loss,
                case step when 'pickup' then earliest else latest end as at
              from standing where step <> 'loading' or earliest = latest
              union all
              select 'day begins', quantity, place, false, earliest from dated
              union all
              select 'day ends', quantity, place, true, latest from dated
              union all
              select 'loss after ' || after, quantity, 0, true, coalesce(not_after, at)
              from loss where shipment_id = of_shipment and voided_at is null) events
            order by at, is_loss, kind = 'delivery', kind = 'loading'
          loop
            case event.kind
              when 'pickup' then picked_up := picked_up + event.quantity;
              when 'loading' then loaded := loaded + event.quantity;
              when 'delivery' then delivered := delivered + event.quantity;
              when 'loss after pickup' then lost_after_pickup := lost_after_pickup + event.quantity;
              when 'loss after loading' then lost_after_loading := lost_after_loading + event.quantity;
              when 'day begins' then
                spare[event.place] := event.quantity;
                soonest := least(soonest, event.place);
              when 'day ends' then
                loaded := loaded + spare[event.place];
                spare[event.place] := 0;
            end case;
            while loaded < delivered + lost_after_loading and soonest <= array_upper(spare, 1) loop
              used := least(coalesce(spare[soonest], 0), delivered + lost_after_loading - loaded);
              loaded := loaded + used;
              if used = 0 then
                soonest := soonest + 1;
              else
                spare[soonest] := spare[soonest] - used;
              end if;
            end loop;
            loaded := greatest(loaded, delivered + lost_after_loading);
            picked_up := greatest(picked_up, loaded + lost_after_pickup);
          end loop;
          if picked_up > units then
            raise check_violation using constraint = 'handoffs_fit',
              message = 'the handoffs and losses need more units than their shipment has';
          end if;
        end $$
        """,
    ).block_rollback(),
    // The locked report that listed each listed loss's void. Until there's a row, it's still to be
    // listed.
    db.step(
      "create_listed_void",
      """
        create table listed_void (
          loss_id bigint primary key references listed_loss,
          listed_in text not null references closing)
        """,
    ),
    // From here on a closing's `report` is empty, and the report is its parts in order. Like its
    // entries, they can only be added by the transaction that locks the month.
    db.step(
      "create_report_part",
      """
        create table report_part (
          month text not null references closing,
          list bigint not null,
          place bigint not null,
          text text not null,
          primary key (month, list, place));
        create function check_part() returns trigger language plpgsql as $$
        begin
          if not exists (
            select from closing where month = new.month and locked_in = pg_current_xact_id()
          ) then
            raise check_violation using constraint = 'part_comes_with_lock',
              message = 'a report has to be saved along with its month''s lock';
          end if;
          return null;
        end $$;
        create trigger part_comes_with_lock after insert on report_part
          for each row execute function check_part()
        """,
    ),
    db_rules.on_update("part_is_final", "report_part", "false"),
    db_rules.on_delete("part_is_kept", "report_part", "false"),
    // A report reviews just the shipments that are `unsettled`, or whose contract has changed its
    // terms. Any write notes its news here, whatever program makes it. A lock then clears the
    // contracts, and the shipments that have ended. A trigger waits for that, or its note could be
    // cleared by a lock that hadn't seen the news.
    db.step(
      "create_unsettled",
      """
        create table unsettled (shipment_id bigint primary key);
        create table changed_terms (contract_id bigint primary key);
        create function note_shipment() returns trigger language plpgsql as $$
        begin
          perform from write_turn for key share;
          insert into unsettled values (new.id) on conflict do nothing;
          return null;
        end $$;
        create function note_record() returns trigger language plpgsql as $$
        begin
          perform from write_turn for key share;
          insert into unsettled
            select id from (values (old.shipment_id), (new.shipment_id)) ids (id) where id is not null
            on conflict do nothing;
          return null;
        end $$;
        create function note_terms() returns trigger language plpgsql as $$
        begin
          if (old.id, old.passes_at) is distinct from (new.id, new.passes_at) then
            perform from write_turn for key share;
            insert into changed_terms values (old.id) on conflict do nothing;
          end if;
          return null;
        end $$
        """,
    ),
    db.step(
      "note_shipments",
      """
        create trigger is_news after insert or update on shipment
          for each row execute function note_shipment()
        """,
    ),
    db.step(
      "note_handoffs",
      """
        create trigger is_news after insert or update or delete on handoff
          for each row execute function note_record()
        """,
    ),
    db.step(
      "note_losses",
      """
        create trigger is_news after insert or update or delete on loss
          for each row execute function note_record()
        """,
    ),
    db.step(
      "note_terms",
      """
        create trigger is_news after update or delete on contract
          for each row execute function note_terms()
        """,
    ),
    // While `upgrade_progress` has a row, upgrade.stet has yet to look at the shipments after it.
    db.step(
      "unsettle_all",
      """
        insert into unsettled select id from shipment order by id on conflict do nothing;
        create table upgrade_progress (after_id bigint primary key);
        insert into upgrade_progress select 0 where exists (select from closing)
        """,
    ),
  ]
}
