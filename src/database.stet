// The tables, and the rules that the database keeps about their rows.
//
// A step that has run can't be edited, so some below define what a later one replaces. These are
// the rules that hold today, each with the step that has its present definition in brackets.
//
// Charges
// - within_allowance: an account uses no more than its allowance. [create_account]
// - charges_add_up: what it uses is the sum of the photos that it holds. [charges_add_up]
// - count_inherited: its inherited_bytes is kept equal to the sum of those that it didn't upload.
//   [count_inherited]
// - within_inherit_limit: nobody is given a photo that leaves them over their limit.
//   [inherits_within_limit]
//
// Holders
// - held_or_in_grace: a photo has a holder or a deadline, and never both. [add_grace_period]
// - shared_by_holder: it names its uploader only while they hold it. [add_grace_period]
// - holder_has_saved: its holder is one of its savers. [create_save]
// - holder_is_willing: it only passes to a saver who is willing. [holder_is_willing]
// - not_withdrawn_by_heir, not_removed_by_heir and no_new_uploader: while an inherited photo has
//   savers, it can only pass on or go into grace. [heir_only_passes_on]
//
// Grace
// - not_removed_early, grace_not_shortened and not_rescued_late: while a photo in grace has savers,
//   it lasts until its deadline, and can't be rescued afterward. [grace_runs_its_course]
// - no_photo_stranded: no photo is left in grace while a saver is willing and has room. It's the
//   function refuse_stranded [add_inherit_limit], and a trigger on each of three tables: account
//   [add_inherit_limit], photo [growth_strands_nothing] and save [no_photo_stranded].
//
// Albums
// - one_cover and the keys of entry: an album has only photos that its owner has saved, each in a
//   place of its own, and at most one of them is its chosen cover. [create_album]
import server/db
import server/db_rules
import server/idempotency_sql
import server/jobs_sql

pub type Migrations {}

// At startup the server runs any of these that it hasn't run before. To change a table or a rule,
// add a step at the end, and bring the list above up to date. For a rule that spans rows, such as a
// total, add a step from server/db_rules.
pub Migrations is db.Schema {
  steps = [
    // Another app has another id, so neither starts on the other's database. Only change it if you
    // copy this project to begin a new app.
    db.app_id("9b774941e5ab411b"),
    idempotency_sql.create_table,
    create_account,
    create_photo,
    charges_add_up,
    create_save,
    create_album,
    add_grace_period,
    jobs_sql.create_calls_table,
    no_photo_stranded,
    holder_is_willing,
    grace_runs_its_course,
    heir_only_passes_on,
    add_inherited_bytes,
    count_inherited,
    add_inherit_limit,
    within_inherit_limit,
    db_rules.drop("within_inherit_limit"),
    inherits_within_limit,
    growth_strands_nothing,
  ]
}

const create_account = db.step(
  "create_account",
  """
    create table account (
      id bigserial primary key,
      name text not null,
      token_hash bytea unique,
      allowance_bytes bigint not null,
      used_bytes bigint not null default 0,
      constraint within_allowance check (used_bytes between 0 and allowance_bytes))
    """,
)

// add_grace_period lets holder_id be null.
const create_photo = db.step(
  "create_photo",
  """
    create table photo (
      id bigserial primary key,
      title text not null,
      bytes bigint not null check (bytes > 0),
      uploader_id bigint references account,
      holder_id bigint not null references account);
    create index photo_by_uploader on photo (uploader_id, id);
    create index photo_by_holder on photo (holder_id, id) include (bytes)
    """,
)

const charges_add_up = db_rules.always(
  "charges_add_up",
  "account",
  "used_bytes = (select coalesce(sum(bytes), 0) from photo where holder_id = account.id)",
)

// A save's id is its place in the line of a photo's savers. A holder is always one of them.
const create_save = db.step(
  "create_save",
  """
    create table save (
      id bigserial primary key,
      member_id bigint not null references account on delete cascade,
      photo_id bigint not null references photo on delete cascade,
      willing boolean not null,
      saved_at timestamptz not null default now(),
      unique (member_id, photo_id));
    create index save_by_photo on save (photo_id, id);
    create index save_by_time on save (member_id, saved_at, photo_id);
    alter table photo add constraint holder_has_saved
      foreign key (holder_id, id) references save (member_id, photo_id)
      deferrable initially deferred
    """,
)

// An entry goes with its owner's save, and that goes with the photo. Nothing is left to repair
// then, since the cover is a mark on an entry, and positions are counted along sort_key.
const create_album = db.step(
  "create_album",
  """
    create table album (
      id bigserial primary key,
      member_id bigint not null references account on delete cascade,
      title text not null,
      unique (member_id, id));
    create table entry (
      member_id bigint not null,
      album_id bigint not null,
      photo_id bigint not null,
      sort_key bigint not null,
      is_cover boolean not null default false,
      primary key (member_id, photo_id, album_id),
      unique (member_id, album_id, sort_key) deferrable initially deferred,
      foreign key (member_id, album_id) references album (member_id, id) on delete cascade,
      foreign key (member_id, photo_id) references save (member_id, photo_id) on delete cascade);
    create unique index one_cover on entry (member_id, album_id) where is_cover
    """,
)

const add_grace_period = db.step(
  "add_grace_period",
  """
    alter table photo
      alter holder_id drop not null,
      add grace_ends_at timestamptz,
      add constraint held_or_in_grace check ((holder_id is null) <> (grace_ends_at is null)),
      add constraint shared_by_holder
        check (uploader_id is null or uploader_id is not distinct from holder_id);
    create index photo_by_deadline on photo (grace_ends_at, id) where grace_ends_at is not null
    """,
)

// Mostly replaced: only its trigger on save is still in force. add_inherit_limit replaces the
// function and the trigger on account, and growth_strands_nothing replaces the trigger on photo.
const no_photo_stranded = db.step(
  "no_photo_stranded",
  """
    create function refuse_stranded() returns trigger language plpgsql as $$
    declare
      orphan photo;
      is_stranded boolean;
    begin
      if tg_table_name = 'account' then
        is_stranded = exists (
          select from account join save on save.member_id = account.id
            join photo on photo.id = save.photo_id
          where account.id = new.id and willing and grace_ends_at > now()
            and bytes <= allowance_bytes - used_bytes);
      elsif tg_table_name = 'photo' then
        -- Most have been handed over by now, so read the photo before any of its savers.
        select * into orphan from photo where id = new.id;
        if orphan.grace_ends_at > now() then
          is_stranded = exists (
            select from save join account on account.id = save.member_id
            where photo_id = orphan.id and willing
              and orphan.bytes <= allowance_bytes - used_bytes);
        end if;
      else
        select * into orphan from photo where id = new.photo_id;
        if orphan.grace_ends_at > now() then
          is_stranded = exists (
            select from save join account on account.id = save.member_id
            where save.id = new.id and willing
              and orphan.bytes <= allowance_bytes - used_bytes);
        end if;
      end if;

      if is_stranded then
        raise sqlstate '23R01' using constraint = tg_name;
      end if;
      return null;
    end $$;

    create constraint trigger no_photo_stranded after update on account
      deferrable initially deferred for each row
      when (new.allowance_bytes - new.used_bytes > old.allowance_bytes - old.used_bytes)
      execute function refuse_stranded();
    create constraint trigger no_photo_stranded after update on photo
      deferrable initially deferred for each row when (new.holder_id is null)
      execute function refuse_stranded();
    create constraint trigger no_photo_stranded after insert or update on save
      deferrable initially deferred for each row when (new.willing)
      execute function refuse_stranded()
    """,
)

const holder_is_willing = db.step(
  "holder_is_willing",
  """
    create function refuse_unwilling() returns trigger language plpgsql as $$
    begin
      if not exists (
        select from save where member_id = new.holder_id and photo_id = new.id and willing
      ) then
        raise sqlstate '23R01' using constraint = tg_name;
      end if;
      return null;
    end $$;

    create trigger holder_is_willing after update on photo for each row
      when (new.holder_id is not null and new.holder_id is distinct from old.holder_id)
      execute function refuse_unwilling()
    """,
)

// While it has savers, a photo in grace stays until its deadline, and after that it's past
// rescue. The delete is checked before it happens, since it takes the saves with it.
const grace_runs_its_course = db.step(
  "grace_runs_its_course",
  """
    create function refuse_if_saved() returns trigger language plpgsql as $$
    begin
      if exists (select from save where photo_id = old.id) then
        raise sqlstate '23R01' using constraint = tg_name;
      end if;
      return coalesce(new, old);
    end $$;

    create trigger not_removed_early before delete on photo for each row
      when (old.grace_ends_at > now())
      execute function refuse_if_saved();
    create trigger grace_not_shortened before update on photo for each row
      when (new.grace_ends_at < old.grace_ends_at)
      execute function refuse_if_saved();
    create trigger not_rescued_late before update on photo for each row
      when (old.grace_ends_at <= now() and new.grace_ends_at is distinct from old.grace_ends_at)
      execute function refuse_if_saved()
    """,
)

// A photo that has a holder and no uploader is inherited. While it has savers, it can only pass
// to another holder or go into grace, and no heir can be made its uploader to get around that.
const heir_only_passes_on = db.step(
  "heir_only_passes_on",
  """
    create trigger not_withdrawn_by_heir before update on photo for each row
      when (old.holder_id is not null and old.uploader_id is null and new.grace_ends_at <= now())
      execute function refuse_if_saved();
    create trigger not_removed_by_heir before delete on photo for each row
      when (old.holder_id is not null and old.uploader_id is null)
      execute function refuse_if_saved();
    create trigger no_new_uploader before update on photo for each row
      when (new.uploader_id is not null and new.uploader_id is distinct from old.uploader_id)
      execute function refuse_if_saved()
    """,
)

const add_inherited_bytes = db.step(
  "add_inherited_bytes",
  "alter table account add inherited_bytes bigint not null default 0",
)

// The database keeps this total itself, so no route has to. A statement may write thousands of
// photos, so it's counted as a whole.
const count_inherited = db.step(
  "count_inherited",
  """
    create function count_inherited() returns trigger language plpgsql as $$
    declare
      changes refcursor;
      change record;
    begin
      if tg_op = 'INSERT' then
        open changes for select holder_id, sum(bytes) as bytes from new_photo
          where holder_id is not null and uploader_id is null group by holder_id;
      elsif tg_op = 'DELETE' then
        open changes for select holder_id, -sum(bytes) as bytes from old_photo
          where holder_id is not null and uploader_id is null group by holder_id;
      else
        open changes for select holder_id, sum(bytes) as bytes
          from (
            select holder_id, uploader_id, bytes from new_photo
            union all select holder_id, uploader_id, -bytes from old_photo) moved
          where holder_id is not null and uploader_id is null
          group by holder_id order by holder_id;
      end if;

      loop
        fetch changes into change;
        exit when not found;
        update account set inherited_bytes = inherited_bytes + change.bytes
        where id = change.holder_id;
      end loop;
      close changes;
      return null;
    end $$;

    create trigger count_inherited_added after insert on photo
      referencing new table as new_photo for each statement execute function count_inherited();
    create trigger count_inherited_removed after delete on photo
      referencing old table as old_photo for each statement execute function count_inherited();
    create trigger count_inherited_moved after update on photo
      referencing old table as old_photo new table as new_photo for each statement
      execute function count_inherited();

    update account set inherited_bytes = held.bytes
    from (
      select holder_id, sum(bytes) as bytes from photo where uploader_id is null group by holder_id
    ) held
    where account.id = held.holder_id
    """,
)

// Null is no limit. `least` skips a null, so the allowance alone then decides who has room.
//
// This has the function of no_photo_stranded, which a trigger calls for each kind of write that
// could strand a photo. If two writes overlap, it relies on their taking turns (turns.stet).
//
// db_rules doesn't suit that rule. `always` can't read the clock, and with `on_update` no two
// members' writes could overlap, and closing a full account took over three times as long. The
// function raises the code that db_rules does, so a request gets 500 and the log names the rule.
const add_inherit_limit = db.step(
  "add_inherit_limit",
  """
    alter table account add inherit_limit_bytes bigint;

    create function room_to_inherit(saver account) returns bigint language sql immutable as $$
      select greatest(0, least(
        saver.allowance_bytes - saver.used_bytes,
        saver.inherit_limit_bytes - saver.inherited_bytes))
    $$;

    create or replace function refuse_stranded() returns trigger language plpgsql as $$
    declare
      orphan photo;
      is_stranded boolean;
    begin
      if tg_table_name = 'account' then
        is_stranded = exists (
          select from account join save on save.member_id = account.id
            join photo on photo.id = save.photo_id
          where account.id = new.id and willing and grace_ends_at > now()
            and bytes <= room_to_inherit(account));
      elsif tg_table_name = 'photo' then
        -- Most have been handed over by now, so read the photo before any of its savers.
        select * into orphan from photo where id = new.id;
        if orphan.grace_ends_at > now() then
          is_stranded = exists (
            select from save join account on account.id = save.member_id
            where photo_id = orphan.id and willing and orphan.bytes <= room_to_inherit(account));
        end if;
      else
        select * into orphan from photo where id = new.photo_id;
        if orphan.grace_ends_at > now() then
          is_stranded = exists (
            select from save join account on account.id = save.member_id
            where save.id = new.id and willing and orphan.bytes <= room_to_inherit(account));
        end if;
      end if;

      if is_stranded then
        raise sqlstate '23R01' using constraint = tg_name;
      end if;
      return null;
    end $$;

    drop trigger no_photo_stranded on account;
    create constraint trigger no_photo_stranded after update on account
      deferrable initially deferred for each row
      when (room_to_inherit(new) > room_to_inherit(old))
      execute function refuse_stranded()
    """,
)

// Replaced: the next step drops it, and inherits_within_limit has the rule that now bears its name.
const within_inherit_limit = db_rules.on_update(
  "within_inherit_limit",
  "account",
  """
    new.inherited_bytes <= old.inherited_bytes
      or new.inherit_limit_bytes is null or new.inherited_bytes <= new.inherit_limit_bytes
    """,
)

// A lowered limit or a corrected size may leave an account over its limit, so this looks only at
// whoever is given a photo. It waits for the commit, by when count_inherited has updated their
// total.
const inherits_within_limit = db.step(
  "inherits_within_limit",
  """
    create function refuse_over_limit() returns trigger language plpgsql as $$
    begin
      if exists (
        select from account where id = new.holder_id and inherited_bytes > inherit_limit_bytes
      ) then
        raise sqlstate '23R01' using constraint = tg_name;
      end if;
      return null;
    end $$;

    create constraint trigger within_inherit_limit
      after insert or update of holder_id, uploader_id on photo
      deferrable initially deferred for each row
      when (new.holder_id is not null and new.uploader_id is null)
      execute function refuse_over_limit()
    """,
)

// A photo in grace that only grows can't have come to fit anyone, so its savers needn't be
// read.
const growth_strands_nothing = db.step(
  "growth_strands_nothing",
  """
    drop trigger no_photo_stranded on photo;
    create constraint trigger no_photo_stranded after update on photo
      deferrable initially deferred for each row
      when (new.holder_id is null
        and (new.bytes < old.bytes or new.grace_ends_at is distinct from old.grace_ends_at))
      execute function refuse_stranded()
    """,
)
