// The tables and their rules. `stet test` checks every statement in the program against them.
//
// The steps below are a history, and some undo earlier ones. So this lists the rules that are in
// force, apart from plain keys and checks on a single row. When you add or end a rule, update the
// list, and mark the step that you've overtaken.
//
// ## Rules from db_rules, each defined by the step of its name
//
//   Table         Rules
//   task          built_within_plan
//   entry         entry_is_only_voided_or_corrected, entry_is_kept,
//                 void_entry_is_in_no_live_transfer, void_entry_is_in_no_placing
//   movement      movement_is_final, movement_is_kept
//   work          work_is_final, work_is_kept
//   substitution  substitution_is_final, substitution_is_kept
//   correction    correction_times_a_live_slip, correction_is_final, correction_is_kept
//   transfer      drawn_before_use, transfer_joins_live_entries_of_two_jobs,
//                 transfer_within_its_slip, transfer_within_its_report,
//                 transfer_is_only_voided, transfer_stays_with_its_settlement, transfer_is_kept
//   settlement    settlement_is_only_voided_whole, settlement_is_kept
//   placement     placing_within_its_truck_return, placing_is_final, placing_is_kept
//
// ## Unique indexes on what isn't void
//
//   Index                                   Defined by the step
//   slip_entered_once, report_entered_once  add_voids
//   one_live_settlement                     create_settlement
//
// ## Triggers
//
// credits_are_backed: At no moment have a job's returns, placings and write-offs of a part come to
// more than it had drawn and not lent. The test itself is check_account, in placings_are_backed,
// and five triggers lead to it.
//
//   After                     Trigger defined by            Function, and the step that defines it
//   new movements             credits_are_checked_together  check_added_credits, the same
//   an update of a slip       credits_are_backed            check_credits, placings_are_backed
//   a single transfer         placings_are_backed           check_credits, the same
//   a settlement's transfers  placings_are_backed           check_settled_credits, the same
//   a settlement's placings   placings_are_backed           check_settled_credits, the same
//
// corrected_slip_is_drawn_before_use: A slip stays earlier than the reports of its live transfers.
// The step of that name defines it.
//
// lock_crew: The writes that those two rules check take turns, crew by crew. The step
// checked_writes_lock_their_crew defines it.

import server/db
import server/db_rules
import server/idempotency_sql

pub type Migrations {}

// At startup the server runs any of these that it hasn't run before. To change a table, add a step
// at the end, and never edit one that has run. For a rule that spans rows, such as a total, add a
// step from server/db_rules (`stet doc SQL-RULES.checked`).
pub Migrations is db.Schema {
  steps = [
    // Another app has another id, so neither starts on the other's database. Only change it if you
    // copy this project to begin a new app.
    db.app_id("96e0f0d61829c09e"),
    idempotency_sql.create_table,
    db.step(
      "create_account",
      """
        create table account (
          id bigserial primary key,
          name text not null,
          role text not null,
          token_hash bytea unique);
        insert into account (name, role) values ('admin', 'manager')
        """,
    ),
    db.step(
      "create_crew",
      """
        create table crew (
          id bigserial primary key,
          name text not null,
          cooperative text not null,
          unique (cooperative, name));
        alter table account
          add crew_id bigint references crew,
          add constraint only_leaders_have_crews check ((role = 'crew_leader') = (crew_id is not null))
        """,
    ),
    db.step(
      "create_catalog",
      """
        create table part (code text primary key, name text not null, unit text not null);
        create table substitute (
          part text not null references part,
          substitute text not null references part,
          approved_by bigint not null references account,
          primary key (part, substitute),
          check (part <> substitute));
        create table assembly (code text primary key, name text not null);
        create table component (
          assembly text not null references assembly,
          part text not null references part,
          quantity bigint not null check (quantity > 0),
          primary key (assembly, part))
        """,
    ),
    db.step(
      "create_plan",
      """
        create table line (id bigserial primary key, name text not null unique);
        create table job (
          id bigserial primary key,
          line_id bigint not null references line,
          number text not null unique);
        create index job_by_line on job (line_id, id);
        create table pole (
          id bigserial primary key,
          job_id bigint not null references job,
          tag text not null,
          unique (job_id, tag),
          unique (job_id, id));
        create table task (
          pole_id bigint not null references pole,
          assembly text not null references assembly,
          planned bigint not null check (planned >= 0),
          primary key (pole_id, assembly))
        """,
    ),

    // Partly in force: add_voids replaces the index slip_entered_once, and allow_truck_returns
    // lets job_id be null.
    db.step(
      "create_entries",
      """
        create table entry (
          id bigserial primary key,
          crew_id bigint not null references crew,
          job_id bigint not null references job,
          kind text not null,
          at timestamptz not null,
          slip text,
          recorded_by bigint not null references account,
          recorded_at timestamptz not null default now(),
          unique (crew_id, id));
        create unique index slip_entered_once on entry (kind, slip);
        create table movement (
          entry_id bigint not null,
          crew_id bigint not null,
          part text not null references part,
          kind text not null,
          quantity bigint not null check (quantity > 0),
          primary key (crew_id, part, entry_id, kind),
          foreign key (crew_id, entry_id) references entry (crew_id, id));
        create index movement_by_entry on movement (entry_id)
        """,
    ),
    db.step(
      "add_entry_reason",
      """
        alter table entry add reason text
        """,
    ),

    // Partly in force: add_voids replaces the index report_entered_once.
    db.step(
      "create_work",
      """
        alter table entry
          add pole_id bigint,
          add foreign key (job_id, pole_id) references pole (job_id, id),
          add constraint only_reports_have_poles check ((kind = 'build_report') = (pole_id is not null));
        create unique index report_entered_once on entry (crew_id, pole_id, at);
        create table work (
          entry_id bigint not null,
          crew_id bigint not null,
          pole_id bigint not null,
          assembly text not null,
          count bigint not null check (count > 0),
          primary key (entry_id, assembly),
          foreign key (crew_id, entry_id) references entry (crew_id, id),
          foreign key (pole_id, assembly) references task);
        create index work_by_task on work (pole_id, assembly);
        create table substitution (
          entry_id bigint not null,
          crew_id bigint not null,
          part text not null references part,
          substitute text not null references part,
          quantity bigint not null check (quantity > 0),
          foreign key (crew_id, entry_id) references entry (crew_id, id));
        create index substitution_by_entry on substitution (entry_id)
        """,
    ),

    // No longer in force: built_within_plan replaces it, and leaves out void reports.
    db_rules.always(
      "built_as_planned",
      "task",
      """
        planned >= (select coalesce(sum(work.count), 0) from work
                    where work.pole_id = task.pole_id and work.assembly = task.assembly)
        """,
      message: "more of an assembly would be reported built than the pole's plan has",
    ),

    // Partly in force: index_for_settlements replaces the last two indexes.
    db.step(
      "create_transfer",
      """
        create table transfer (
          id bigserial primary key,
          crew_id bigint not null,
          part text not null references part,
          quantity bigint not null check (quantity > 0),
          issue_id bigint not null,
          build_id bigint not null,
          recorded_by bigint not null references account,
          recorded_at timestamptz not null default now(),
          constraint drawn_by_the_crew foreign key (crew_id, issue_id) references entry (crew_id, id),
          constraint used_by_the_crew foreign key (crew_id, build_id) references entry (crew_id, id));
        create index transfer_by_crew on transfer (crew_id, id);
        create index transfer_by_issue on transfer (issue_id, part);
        create index transfer_by_build on transfer (build_id, part)
        """,
    ),
    db_rules.on_insert(
      "drawn_before_use",
      "transfer",
      """
        (select at from entry where id = new.issue_id and kind = 'issue_slip')
          < (select at from entry where id = new.build_id and kind = 'build_report')
        """,
    ),
    db_rules.drop("built_as_planned"),
    db.step(
      "add_voids",
      """
        alter table entry
          add voided_by bigint references account,
          add voided_at timestamptz,
          add void_reason text,
          add check (num_nulls(voided_by, voided_at, void_reason) in (0, 3));
        alter table transfer
          add voided_by bigint references account,
          add voided_at timestamptz,
          add void_reason text,
          add check (num_nulls(voided_by, voided_at, void_reason) in (0, 3));
        drop index slip_entered_once, report_entered_once;
        create unique index slip_entered_once on entry (kind, slip) where voided_at is null;
        create unique index report_entered_once on entry (crew_id, pole_id, at) where voided_at is null
        """,
    ),
    db_rules.always(
      "built_within_plan",
      "task",
      """
        planned >= (select coalesce(sum(work.count), 0)
                    from work join entry on entry.id = work.entry_id
                    where work.pole_id = task.pole_id and work.assembly = task.assembly
                      and entry.voided_at is null)
        """,
      message: "more of an assembly would be reported built than the pole's plan has",
    ),

    // No longer in force: entry_is_only_voided_or_corrected replaces it.
    db_rules.on_update(
      "entry_is_only_voided",
      "entry",
      """
        old.voided_at is null
          and (new.id, new.crew_id, new.job_id, new.kind, new.at, new.slip, new.pole_id,
               new.reason, new.recorded_by, new.recorded_at)
          is not distinct from
              (old.id, old.crew_id, old.job_id, old.kind, old.at, old.slip, old.pole_id,
               old.reason, old.recorded_by, old.recorded_at)
        """,
    ),
    db_rules.on_update(
      "transfer_is_only_voided",
      "transfer",
      """
        old.voided_at is null
          and (new.id, new.crew_id, new.part, new.quantity, new.issue_id, new.build_id,
               new.recorded_by, new.recorded_at)
            = (old.id, old.crew_id, old.part, old.quantity, old.issue_id, old.build_id,
               old.recorded_by, old.recorded_at)
        """,
    ),
    db_rules.on_update("movement_is_final", "movement", "false"),
    db_rules.on_update("work_is_final", "work", "false"),
    db_rules.on_update("substitution_is_final", "substitution", "false"),
    db_rules.on_delete("entry_is_kept", "entry", "false"),
    db_rules.on_delete("transfer_is_kept", "transfer", "false"),
    db_rules.on_delete("movement_is_kept", "movement", "false"),
    db_rules.on_delete("work_is_kept", "work", "false"),
    db_rules.on_delete("substitution_is_kept", "substitution", "false"),
    db.step(
      "index_entry_by_job",
      """
        create index entry_by_job on entry (job_id, crew_id)
        """,
    ),

    // Movements never change and a void is final, so only a new transfer can raise these totals. If
    // the entry doesn't list the part, its quantity is null, which breaks the rule too. Each write
    // takes a lock for every key that a rule's `where` looks it up by, so the part is left to
    // `filter`: a report then takes one lock, and not one for each of its parts.
    db_rules.on_insert(
      "transfer_within_its_slip",
      "transfer",
      """
        (select coalesce(sum(quantity), 0) from transfer
         where issue_id = new.issue_id and part = new.part and voided_at is null)
          <= (select sum(quantity) filter (where part = new.part and kind = 'issued')
              from movement where entry_id = new.issue_id)
        """,
    ),
    db_rules.on_insert(
      "transfer_within_its_report",
      "transfer",
      """
        (select coalesce(sum(quantity), 0) from transfer
         where build_id = new.build_id and part = new.part and voided_at is null)
          <= (select sum(quantity) filter (where part = new.part and kind = 'installed')
              from movement where entry_id = new.build_id)
        """,
    ),

    // This and void_entry_is_in_no_live_transfer keep a live transfer from naming a void entry,
    // whichever comes second. An `always` would be checked for each new entry too.
    db_rules.on_insert(
      "transfer_joins_live_entries_of_two_jobs",
      "transfer",
      """
        (select job_id from entry where id = new.issue_id and voided_at is null)
          <> (select job_id from entry where id = new.build_id and voided_at is null)
        """,
    ),

    // No longer in force: void_entry_is_in_no_live_transfer replaces it.
    db_rules.on_update(
      "void_entry_is_in_no_transfer",
      "entry",
      """
        not exists (select 1 from transfer where issue_id = new.id and voided_at is null)
          and not exists (select 1 from transfer where build_id = new.id and voided_at is null)
        """,
    ),

    // A step from db_rules would cost every line of every report something, so these triggers wait
    // for the writes that can break the rule. They rely on lock_crew.
    //
    // Partly in force: only the trigger on entry is left. placings_are_backed replaces the function
    // and the trigger on transfer, and credits_are_checked_together the trigger on movement.
    db.step(
      "credits_are_backed",
      """
        create function check_credits() returns trigger language plpgsql as $$
        declare
          changed bigint;  -- the entry whose job is checked
          parts text[];
        begin
          if tg_table_name = 'movement' then
            changed := new.entry_id; parts := array[new.part];
          elsif tg_table_name = 'transfer' then
            changed := new.issue_id; parts := array[new.part];
          else
            changed := new.id; parts := array(select part from movement where entry_id = new.id);
          end if;

          if exists (
            select from (
              select sum(case when line.kind = 'issued' then line.quantity - line.lent
                              else -line.quantity end)
                       over (partition by line.part order by entry.at) as kept
              from entry, lateral (
                select part, kind, quantity,
                  (select coalesce(sum(transfer.quantity), 0) from transfer
                   where transfer.issue_id = entry.id and transfer.part = movement.part
                     and transfer.voided_at is null) as lent
                from movement
                where entry_id = entry.id and part = any(parts)
                  and kind in ('issued', 'returned', 'written_off')
                offset 0  -- keeps this join order when the statistics are stale
              ) line
              where entry.job_id = (select job_id from entry where id = changed)
                and entry.crew_id = new.crew_id and entry.kind <> 'build_report'
                and entry.voided_at is null
            ) moments where kept < 0
          ) then
            raise 'this breaks the rule credits_are_backed';
          end if;
          return null;
        end $$;
        create constraint trigger credits_are_backed after insert on movement initially deferred
          for each row when (new.kind in ('returned', 'written_off')) execute function check_credits();
        create constraint trigger credits_are_backed after insert on transfer initially deferred
          for each row execute function check_credits();
        create constraint trigger credits_are_backed after update on entry initially deferred
          for each row when (new.kind <> 'build_report') execute function check_credits()
        """,
    ),

    // A stored token would still sign in as the admin once ADMIN_TOKEN had been changed.
    db.step(
      "admin_has_no_stored_token",
      """
        update account set token_hash = null where id = 1;
        alter table account add constraint admin_has_no_stored_token check (id <> 1 or token_hash is null)
        """,
    ),
    db.step(
      "allow_truck_returns",
      """
        alter table entry
          alter job_id drop not null,
          add constraint only_returns_lack_jobs check (job_id is not null or kind = 'return_slip')
        """,
    ),

    // A placing is void when its settlement is. Postgres reserves the word "placing".
    db.step(
      "create_settlement",
      """
        create table settlement (
          id bigserial primary key,
          crew_id bigint not null references crew,
          recorded_by bigint not null references account,
          recorded_at timestamptz not null default now(),
          voided_by bigint references account,
          voided_at timestamptz,
          void_reason text,
          check (num_nulls(voided_by, voided_at, void_reason) in (0, 3)),
          unique (crew_id, id));
        create unique index one_live_settlement on settlement (crew_id) where voided_at is null;
        create table placement (
          settlement_id bigint not null,
          crew_id bigint not null,
          return_id bigint not null,
          job_id bigint not null references job,
          part text not null references part,
          quantity bigint not null check (quantity > 0),
          primary key (settlement_id, part, return_id, job_id),
          foreign key (crew_id, settlement_id) references settlement (crew_id, id),
          foreign key (crew_id, return_id) references entry (crew_id, id));
        alter table transfer
          add settlement_id bigint,
          add foreign key (crew_id, settlement_id) references settlement (crew_id, id);
        create index transfer_by_settlement on transfer (settlement_id) where settlement_id is not null
        """,
    ),
    db_rules.on_update(
      "settlement_is_only_voided_whole",
      "settlement",
      """
        old.voided_at is null
          and (new.id, new.crew_id, new.recorded_by, new.recorded_at)
            = (old.id, old.crew_id, old.recorded_by, old.recorded_at)
          and not exists (select 1 from transfer where settlement_id = new.id and voided_at is null)
        """,
    ),
    db_rules.on_update(
      "transfer_stays_with_its_settlement",
      "transfer",
      """
        new.settlement_id is not distinct from old.settlement_id
          and not exists (select 1 from settlement where id = new.settlement_id and voided_at is null)
        """,
    ),
    db_rules.on_update("placing_is_final", "placement", "false"),
    db_rules.on_delete("settlement_is_kept", "settlement", "false"),
    db_rules.on_delete("placing_is_kept", "placement", "false"),

    // Each settlement that's replaced leaves thousands of void transfers, which the rules would
    // read again for each new one.
    db.step(
      "index_for_settlements",
      """
        create index live_transfer_by_issue on transfer (issue_id, part) where voided_at is null;
        create index live_transfer_by_build on transfer (build_id, part) where voided_at is null;
        drop index transfer_by_issue, transfer_by_build;
        create index placement_by_return on placement (return_id, part)
        """,
    ),
    db_rules.on_insert(
      "placing_within_its_truck_return",
      "placement",
      """
        exists (select 1 from entry where id = new.return_id and job_id is null and voided_at is null)
          and (select sum(quantity) filter (where settlement_id = new.settlement_id)
               from placement where return_id = new.return_id and part = new.part)
            <= (select sum(quantity) filter (where part = new.part and kind = 'returned')
                from movement where entry_id = new.return_id)
        """,
    ),
    db_rules.on_update(
      "void_entry_is_in_no_placing",
      "entry",
      """
        not exists (select 1 from placement join settlement on settlement.id = placement.settlement_id
                    where placement.return_id = new.id and settlement.crew_id = new.crew_id
                      and settlement.voided_at is null)
        """,
    ),

    // credits_are_backed now counts placings as returns. A settlement has thousands of rows, so
    // those are checked once for each statement, and not for each row.
    //
    // This is the check_credits that's in force. Its branch for movement no longer runs, since
    // credits_are_checked_together gives that table another function.
    db.step(
      "placings_are_backed",
      """
        create function check_account(of_crew bigint, of_job bigint, parts text[]) returns void
        language plpgsql as $$
        begin
          if exists (
            select from (
              select sum(gain) over (partition by part order by at) as kept
              from (
                select line.part, entry.at,
                  case when line.kind = 'issued' then line.quantity - line.lent
                       else -line.quantity end as gain
                from entry, lateral (
                  select part, kind, quantity,
                    (select coalesce(sum(transfer.quantity), 0) from transfer
                     where transfer.issue_id = entry.id and transfer.part = movement.part
                       and transfer.voided_at is null) as lent
                  from movement
                  where entry_id = entry.id and part = any(parts)
                    and kind in ('issued', 'returned', 'written_off')
                  offset 0  -- keeps this join order when the statistics are stale
                ) line
                where entry.job_id = of_job and entry.crew_id = of_crew
                  and entry.kind <> 'build_report' and entry.voided_at is null
                union all
                select part, (select at from entry where id = return_id), -quantity from placement
                where job_id = of_job and part = any(parts) and settlement_id
                  = (select id from settlement where crew_id = of_crew and voided_at is null)
              ) lines
            ) moments where kept < 0
          ) then
            raise 'this breaks the rule credits_are_backed';
          end if;
        end $$;

        create or replace function check_credits() returns trigger language plpgsql as $$
        declare
          changed bigint;  -- the entry whose job is checked
          parts text[];
        begin
          if tg_table_name = 'movement' then
            changed := new.entry_id; parts := array[new.part];
          elsif tg_table_name = 'transfer' then
            changed := new.issue_id; parts := array[new.part];
          else
            changed := new.id; parts := array(select part from movement where entry_id = new.id);
          end if;

          perform check_account(new.crew_id, (select job_id from entry where id = changed), parts);
          return null;
        end $$;

        create function check_settled_credits() returns trigger language plpgsql as $$
        begin
          if tg_table_name = 'transfer' then
            perform check_account(crew_id, job_id, array_agg(distinct part))
            from (select crew_id, (select job_id from entry where id = issue_id), part
                  from added where settlement_id is not null) lent
            group by crew_id, job_id;
          else
            perform check_account(crew_id, job_id, array_agg(distinct part))
            from added group by crew_id, job_id;
          end if;
          return null;
        end $$;

        drop trigger credits_are_backed on transfer;
        create constraint trigger credits_are_backed after insert on transfer initially deferred
          for each row when (new.settlement_id is null) execute function check_credits();
        create trigger settled_credits_are_backed after insert on transfer
          referencing new table as added execute function check_settled_credits();
        create trigger settled_credits_are_backed after insert on placement
          referencing new table as added execute function check_settled_credits()
        """,
    ),

    // A slip's `at` is its latest time, so all that reads it follows a correction.
    db.step(
      "create_correction",
      """
        create table correction (
          id bigserial primary key,
          crew_id bigint not null,
          entry_id bigint not null,
          from_at timestamptz not null,
          to_at timestamptz not null,
          reason text not null,
          recorded_by bigint not null references account,
          recorded_at timestamptz not null default now(),
          check (from_at <> to_at),
          foreign key (crew_id, entry_id) references entry (crew_id, id));
        create index correction_by_entry on correction (crew_id, entry_id, id)
        """,
    ),
    db_rules.on_update("correction_is_final", "correction", "false"),
    db_rules.on_delete("correction_is_kept", "correction", "false"),
    db_rules.on_insert(
      "correction_times_a_live_slip",
      "correction",
      """
        new.to_at = (select at from entry
                     where id = new.entry_id and kind = 'issue_slip' and voided_at is null)
        """,
    ),

    // credits_are_backed already checks each update of a slip. This is a trigger of the same kind,
    // since a step from db_rules would have every write of an entry or a transfer take one lock.
    db.step(
      "corrected_slip_is_drawn_before_use",
      """
        create function check_drawn_before_use() returns trigger language plpgsql as $$
        begin
          if exists (
            select from transfer
            where issue_id = new.id and voided_at is null
              and (select at from entry where id = build_id) <= new.at
          ) then
            raise check_violation using constraint = 'corrected_slip_is_drawn_before_use';
          end if;
          return null;
        end $$;
        create constraint trigger corrected_slip_is_drawn_before_use after update on entry
          initially deferred for each row when (new.at > old.at)
          execute function check_drawn_before_use()
        """,
    ),

    // The two rules that these replace took every update of an entry for a void.
    db_rules.on_update(
      "entry_is_only_voided_or_corrected",
      "entry",
      """
        old.voided_at is null
          and (new.id, new.crew_id, new.job_id, new.kind, new.slip, new.pole_id,
               new.reason, new.recorded_by, new.recorded_at)
          is not distinct from
              (old.id, old.crew_id, old.job_id, old.kind, old.slip, old.pole_id,
               old.reason, old.recorded_by, old.recorded_at)
          and (new.at = old.at
               or (select from_at = old.at and to_at = new.at from correction
                   where crew_id = new.crew_id and entry_id = new.id order by id desc limit 1))
        """,
    ),
    db_rules.on_update(
      "void_entry_is_in_no_live_transfer",
      "entry",
      """
        new.voided_at is null
          or not exists (select 1 from transfer where issue_id = new.id and voided_at is null)
            and not exists (select 1 from transfer where build_id = new.id and voided_at is null)
        """,
    ),
    db_rules.drop("entry_is_only_voided"),
    db_rules.drop("void_entry_is_in_no_transfer"),

    // The triggers above only see what's committed, so the writes that they check take turns. A
    // handler has this lock already.
    db.step(
      "checked_writes_lock_their_crew",
      """
        create function lock_crew() returns trigger language plpgsql as $$
        begin
          perform from crew where id = new.crew_id for no key update;
          return new;
        end $$;
        create trigger lock_crew before insert on movement
          for each row when (new.kind in ('returned', 'written_off')) execute function lock_crew();
        create trigger lock_crew before insert on transfer for each row execute function lock_crew();
        create trigger lock_crew before insert on placement for each row execute function lock_crew();
        create trigger lock_crew before update on entry for each row execute function lock_crew()
        """,
    ),

    // Each check reads all of a job's slips, so a return's lines share one.
    db.step(
      "credits_are_checked_together",
      """
        create function check_added_credits() returns trigger language plpgsql as $$
        begin
          perform check_account(crew_id, (select job_id from entry where id = entry_id), array_agg(part))
          from added where kind in ('returned', 'written_off') group by crew_id, entry_id;
          return null;
        end $$;
        drop trigger credits_are_backed on movement;
        create trigger credits_are_backed after insert on movement
          referencing new table as added execute function check_added_credits()
        """,
    ),
  ]
}
