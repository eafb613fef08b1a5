// What the checker reports.
import ./names { Name }
import ./records { Place }

// An error can't work, a warning probably isn't what the customer meant, and what's unverified
// can't be judged from the supplied files.
pub type Severity = error | warning | unverified

pub table Problem           | severity: Severity {
  unreadable_line           | :error
  address_as_name           | :error
  url_as_name               | :error
  skipped_line              | :unverified
  missing_dot               | :error
  likely_missing_dot        | :warning
  alias_loop                | :error
  endless_aliases           | :error
  missing_target            | :error
  missing_address           | :error
  alias_without_address     | :warning
  server_is_alias           | :warning
  long_alias_chain          | :warning
  unverified_target         | :unverified
  mixed_alias               | :error
  rival_aliases             | :error
  outside_zone              | :error
  extra_soa                 | :error
  incomplete_zone           | :warning
  hidden_record             | :warning
  unreachable_zone          | :error
  missing_glue              | :warning
  stale_glue                | :warning
  not_delegated             | :warning
  servers_differ            | :warning
  wildcard_gap              | :warning
  wildcard_target           | :warning
  false_wildcard            | :warning
  bare_name_without_address | :warning
  bad_sender_list           | :error
  rival_sender_lists        | :error
  missing_sender_list       | :error
  sender_list_loop          | :error
  includes_broken_list      | :error
  too_many_lookups          | :error
  too_many_empty_lookups    | :error
  anyone_may_send           | :warning
  unused_sender_term        | :warning
  ignored_sender_list       | :error
  mail_refused              | :error
  private_mail_server       | :warning
  bad_signing_key           | :error
  bad_mail_policy           | :error
  misplaced_mail_policy     | :warning
  lost_answer               | :error
  changed_answer            | :warning
  unverified_change         | :unverified
}

pub type Sentence = Text where not it.is_empty()

// What a lookup gave on each side of a change.
pub data Contrast { before: Sentence, after: Sentence }

pub data Finding {
  place: Place,
  problem: Problem,
  about: Name? = none,   // Set by a check of a whole name or zone, in place of one record.
  target: Name? = none,  // Set if it's about a record's target, or a name that a list looks up.
  cause: Sentence,
  contrast: Contrast? = none,
  symptom: Sentence,  // What the customer would notice.
  advice: Sentence,
}
