// The tables, and the rules that the database itself keeps.
import server/db
import server/db_rules
import server/idempotency_sql

pub type Migrations {}

// At startup the server runs any of these that it hasn't run before. To change a table, add a step
// at the end, and never edit one that has run.
pub Migrations is db.Schema {
  steps = [
    // Another app has another id, so neither starts on the other's database.
    db.app_id("426a89fb5f315fa1"),
    idempotency_sql.create_table,
    db.step(
      "create_account",
      """
        create table account (
          id bigserial primary key,
          name text not null,
          role text not null,
          token_hash bytea unique);
        insert into account (name, role) values ('admin', 'manager')
        """,
    ),
    db.step("create_feature", "create table feature (key text primary key, name text not null)"),
    db.step(
      "create_clause",
      """
        create table clause (
          key text not null check (key not like 'own-%'),
          version bigint not null,
          title text not null,
          wording text not null,
          position bigint not null,
          triggers text[] not null,
          is_withdrawn boolean not null,
          is_latest boolean not null default true,
          primary key (key, version));
        create unique index latest_clause on clause (key) where is_latest
        """,
    ),
    db.step(
      "create_application",
      """
        create table application (
          id bigserial primary key,
          reference text not null unique,
          site text not null,
          assessor_id bigint not null references account,
          status text not null default 'open' check (status in ('open', 'approved', 'withdrawn')),
          features text[] not null default array[]::text[],
          revision bigint not null default 0);
        create index application_by_assessor on application (assessor_id, id);
        create index application_by_status on application (status, id);

        create table condition (
          application_id bigint not null references application,
          key text not null,
          title text not null,
          wording text not null,
          position bigint not null,
          clause_version bigint,
          is_edited boolean not null,
          standing text not null check (standing in ('triggered', 'kept', 'retired', 'removed')),
          causes text[] not null,
          waived_causes text[] not null,
          primary key (application_id, key),
          foreign key (key, clause_version) references clause (key, version));

        create table revision (
          application_id bigint not null references application,
          revision bigint not null,
          action text not null,
          author_id bigint not null references account,
          made_at timestamptz not null default now(),
          draft jsonb not null,
          primary key (application_id, revision))
        """,
    ),
    db_rules.on_update("closed_application_is_final", "application", "old.status = 'open'"),
    db_rules.on_update("revision_is_final", "revision", "false"),
    db_rules.on_delete("revision_is_kept", "revision", "false"),
    db_rules.on_update(
      "approval_has_sound_references",
      "application",
      """
        new.status <> 'approved' or not exists (
          select 1 from condition source, condition target
          where source.application_id = new.id and source.standing in ('triggered', 'kept')
            and target.application_id = new.id and target.standing in ('retired', 'removed')
            and strpos(source.wording, '[[' || target.key || ']]') > 0)
        """,
    ),
    // This replaces the rule above, which missed a key that the application never had. It searches
    // the wording itself, so it doesn't rely on the server's reading of references. Like each rule,
    // it's checked at the commit, so it sees all of the conditions that the change has saved.
    db_rules.on_update(
      "approval_cites_its_own_conditions",
      "application",
      """
        new.status <> 'approved' or not exists (
          select (regexp_matches(wording, '\\[\\[([a-z][a-z0-9-]*)\\]\\]', 'g'))[1] from condition
          where application_id = new.id and standing in ('triggered', 'kept')
          except
          select key from condition
          where application_id = new.id and standing in ('triggered', 'kept'))
        """,
    ),
    db_rules.drop("approval_has_sound_references"),
    db_rules.on_update(
      "approval_waits_for_decisions",
      "application",
      """
        new.status <> 'approved' or not exists (
          select 1 from condition
          where application_id = new.id
            and ((standing = 'triggered' and cardinality(causes) = 0)
              or (standing = 'removed' and not causes <@ waived_causes)))
        """,
    ),
    // The change that closes an application can't write its conditions either.
    db_rules.on_insert(
      "condition_is_added_while_open",
      "condition",
      "exists (select 1 from application where id = new.application_id and status = 'open')",
    ),
    db_rules.on_update(
      "condition_is_changed_while_open",
      "condition",
      """
        new.application_id = old.application_id and new.key = old.key
          and exists (select 1 from application where id = new.application_id and status = 'open')
        """,
    ),
    db_rules.on_delete("condition_is_kept", "condition", "false"),
    // An approval is read from the latest draft, so that can't be a way around the rules above.
    db_rules.on_insert(
      "revision_matches_application",
      "revision",
      """
        exists (
          select 1 from application, revision saved
          where application.id = new.application_id and application.revision = new.revision
            and saved.application_id = new.application_id and saved.revision = new.revision
            and saved.draft ->> 'status' = application.status)
        """,
    ),
    // An assessor's words only change along with a revision of theirs that asks for that. Its draft
    // has to show the new words, or a revision that was saved earlier would do.
    db_rules.on_update(
      "assessors_wording_is_kept",
      "condition",
      """
        not old.is_edited
          or (new.is_edited and new.title = old.title and new.wording = old.wording)
          or exists (
            select 1 from application, revision latest
            where application.id = new.application_id and latest.application_id = new.application_id
              and latest.revision = application.revision
              and latest.author_id = application.assessor_id
              and latest.action in ('revise ' || new.key, 'adopt ' || new.key)
              and latest.draft -> 'conditions' @> jsonb_build_array(jsonb_build_object(
                'key', new.key, 'title', new.title, 'wording', new.wording,
                'is_edited', new.is_edited)))
        """,
    ),
    // The rule above only protects words that are marked as the assessor's.
    db.step(
      "own_condition_is_edited",
      """
        alter table condition add constraint own_condition_is_edited
          check (is_edited or clause_version is not null)
        """,
    ),
    db_rules.on_update(
      "rewording_is_marked",
      "condition",
      """
        old.is_edited or new.is_edited or new.clause_version > old.clause_version
          or (new.title = old.title and new.wording = old.wording)
        """,
    ),
    db_rules.on_update(
      "assessors_condition_is_not_retired",
      "condition",
      """
        new.standing <> 'retired' or old.standing = 'retired'
          or (old.standing = 'triggered' and not old.is_edited)
        """,
    ),
    db_rules.on_update(
      "only_assessor_removes_or_restores",
      "condition",
      """
        (new.standing = 'removed') = (old.standing = 'removed') or exists (
          select 1 from application, revision latest
          where application.id = new.application_id and latest.application_id = new.application_id
            and latest.revision = application.revision
            and latest.author_id = application.assessor_id
            and case new.standing
              when 'removed' then latest.action = 'remove ' || new.key
              else latest.action in ('keep ' || new.key, 'adopt ' || new.key) end)
        """,
    ),
    // The admin's token is a setting. No route could revoke a second one that was stored here.
    db.step(
      "admin_has_no_stored_token",
      """
        update account set token_hash = null where id = 1;
        alter table account add constraint admin_has_no_stored_token
          check (id <> 1 or token_hash is null)
        """,
    ),
    db.step("add_kept_at_version", "alter table condition add column kept_at_version bigint"),
    // In the "C" collation, only A to Z have a case. Duplicates that are already saved are marked
    // and left out of the index, where the first of them stands for them all. Some are closed, so
    // the rules are off while they're marked. Nothing else can write the table until this commits.
    db.step(
      "reference_has_one_spelling",
      """
        alter table application add column is_old_duplicate boolean not null default false;
        alter table application disable trigger user;
        update application set is_old_duplicate = true where id in (
          select id from application
          except
          select min(id) from application group by lower(btrim(reference) collate "C"));
        alter table application enable trigger user;
        create unique index application_by_reference
          on application (lower(btrim(reference) collate "C")) where not is_old_duplicate
        """,
    ),
    // A development goes by the id of its first application, which the others have as
    // `original_id`. An approval has at most one modification that isn't withdrawn, so the
    // approvals form a line.
    db.step(
      "add_modifications",
      """
        alter table application
          add column modifies bigint references application,
          add column original_id bigint references application,
          add constraint modification_has_original check ((modifies is null) = (original_id is null));
        create index application_by_development on application (coalesce(original_id, id));
        create unique index approval_has_one_successor
          on application (modifies) where modifies is not null and status <> 'withdrawn'
        """,
    ),
    db_rules.on_insert(
      "modification_follows_approval",
      "application",
      """
        new.modifies is null or exists (
          select 1 from application modified
          where modified.id = new.modifies and modified.status = 'approved'
            and coalesce(modified.original_id, modified.id) = new.original_id)
        """,
    ),
    // An older build that's still serving would leave them out, even of an approval.
    db_rules.on_insert(
      "modification_shows_changes",
      "revision",
      """
        not exists (select 1 from application where id = new.application_id and modifies is not null)
          or exists (
            select 1 from revision saved
            where saved.application_id = new.application_id and saved.revision = new.revision
              and jsonb_typeof(saved.draft -> 'changes') = 'array')
        """,
    ),
  ]
}
