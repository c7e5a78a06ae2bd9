// The tables, and the rules that the database keeps about them.
import server/db
import server/db_rules
import server/idempotency_sql
import server/members
import server/members_sql
import server/session_sql

pub const accounts: members_sql.Accounts = members_sql.Accounts {
  options: members.Options { names: :emails },
}

pub type Migrations {}

// The server runs any new steps at startup. Add to the end, and never edit one that has run.
pub Migrations is db.Schema {
  steps = [
    db.app_id("6d3041ebc3905cd8"),
    db.step(
      "create_consultation",
      "create table consultation (id bigserial primary key, title text not null)",
    ),
    members_sql.create_table,
    session_sql.create_table,
    idempotency_sql.create_table,

    // A paragraph has no text of its own. Each response keeps its sender's exact copy, as a part,
    // so nobody's response depends on another's, or on its group. `is_pinned` says that a
    // supervisor placed it, and the code reads it as `is_placed`.
    db.step(
      "create_response",
      """
        create table letter_group (
          id bigserial primary key,
          consultation_id bigint not null references consultation,
          unique (consultation_id, id));
        create table response (
          id bigserial primary key,
          consultation_id bigint not null references consultation,
          member_id text not null references st_member,
          name text not null,
          publication text not null check (publication in ('named', 'anonymous', 'confidential')),
          digest bytea not null,
          submitted_at timestamptz not null default now(),
          group_id bigint not null,
          is_pinned boolean not null,
          foreign key (consultation_id, group_id) references letter_group (consultation_id, id),
          constraint one_response_each unique (member_id, consultation_id));
        create index response_by_group on response (group_id, id);
        create index response_by_consultation on response (consultation_id, id);
        create table paragraph (
          id bigserial primary key,
          consultation_id bigint not null references consultation,
          fingerprint bytea not null,
          weight integer not null,
          unique (consultation_id, fingerprint),
          unique (consultation_id, id));
        create table part (
          response_id bigint not null references response on delete cascade,
          position integer not null,
          paragraph_id bigint not null references paragraph,
          text text not null,
          is_public boolean not null,
          primary key (response_id, position));
        create index part_by_paragraph on part (paragraph_id, response_id)
        """,
    ),
    db_rules.always(
      "parts_rebuild_response",
      "response",
      """
        digest = (
          select sha256(convert_to(string_agg(text, '' order by position), 'UTF8'))
          from part where response_id = response.id)
        """,
    ),
    db_rules.always(
      "paragraph_has_sender",
      "paragraph",
      "exists (select 1 from part where paragraph_id = paragraph.id)",
    ),
    db_rules.always(
      "group_has_response",
      "letter_group",
      "exists (select 1 from response where group_id = letter_group.id)",
    ),
    db.step(
      "create_topic",
      """
        create table topic (
          id bigserial primary key,
          consultation_id bigint not null references consultation,
          name text not null,
          name_key text not null,
          unique (consultation_id, name_key),
          unique (consultation_id, id));
        create table tag (
          consultation_id bigint not null,
          topic_id bigint not null,
          paragraph_id bigint not null,
          primary key (topic_id, paragraph_id),
          foreign key (consultation_id, topic_id)
            references topic (consultation_id, id) on delete cascade,
          foreign key (consultation_id, paragraph_id)
            references paragraph (consultation_id, id) on delete cascade);
        create index tag_by_paragraph on tag (paragraph_id)
        """,
    ),

    // The public views go by a part's mark alone.
    db_rules.always(
      "marks_follow_publication",
      "response",
      """
        publication = 'anonymous' or not exists (
          select 1 from part
          where response_id = response.id and is_public <> (response.publication = 'named'))
        """,
    ),

    // SQL can't repeat `publication.is_public`, so this only looks for a name that's spelled just
    // as it was given, between spaces or line breaks. That catches marks which were left as they
    // were when a sender became anonymous.
    db_rules.always(
      "signature_is_not_public",
      "response",
      """
        publication <> 'anonymous' or name collate "C" !~ '[A-Za-z]' or not exists (
          select 1 from part
          where response_id = response.id and is_public and strpos(
            ' ' || translate(text, chr(10) || chr(13), '  ') || ' ',
            ' ' || response.name || ' ') > 0)
        """,
    ),

    // A withdrawal erases the sender's identity. This reads the library's table, where a
    // respondent's role is 0.
    db_rules.on_delete(
      "account_goes_with_last_response",
      "response",
      """
        exists (select 1 from response where member_id = old.member_id)
        or not exists (select 1 from st_member where id = old.member_id and role = 0)
        """,
    ),

    // See rereading.stet. An older build would store stale fingerprints, and publish signatures.
    db.step(
      "mark_stale_consultations",
      """
        alter table consultation add column is_stale boolean not null default true;
        alter table consultation alter column is_stale set default false
        """,
    ).block_rollback(),

    // An older build would publish a paragraph that has only part of its sender's name.
    db.step("reread_for_words_of_names", "update consultation set is_stale = true")
      .block_rollback(),

    // A paragraph is in a point by way of its tag, so it's in at most one of a topic's, and leaves
    // that when it's untagged. An older build would quote it, and leave empty points behind.
    db.step(
      "create_point",
      """
        create table point (
          id bigserial primary key,
          consultation_id bigint not null,
          topic_id bigint not null,
          summary text not null,
          fingerprint bytea not null,
          constraint one_point_per_summary unique (topic_id, fingerprint),
          unique (topic_id, id),
          foreign key (consultation_id, topic_id)
            references topic (consultation_id, id) on delete cascade);
        create index point_by_consultation on point (consultation_id);
        alter table tag add column point_id bigint,
          add constraint point_is_in_topic foreign key (topic_id, point_id)
            references point (topic_id, id) on delete cascade;
        create index tag_by_point on tag (point_id)
        """,
    ).block_rollback(),
    db_rules.always(
      "point_has_paragraph",
      "point",
      "exists (select 1 from tag where point_id = point.id)",
    ),

    // These are for finding rewordings. Rereading fills them in, and an older build wouldn't.
    db.step(
      "add_paragraph_words",
      """
        alter table paragraph add column words text[] not null default array[]::text[];
        update consultation set is_stale = true
        """,
    ).block_rollback(),

    // An older build would publish a name that has other accents, and something joined to it.
    db.step("reread_for_endings_and_footnotes", "update consultation set is_stale = true")
      .block_rollback(),

    // See retries.stet. An older build would let a retry undo a request for anonymity.
    db.step(
      "create_used_key",
      """
        create table used_key (
          member_id text not null references st_member on delete cascade,
          digest bytea not null,
          used_at timestamptz not null default now(),
          primary key (member_id, digest))
        """,
    ).block_rollback(),
  ]
}
