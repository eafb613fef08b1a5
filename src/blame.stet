// Says which line each kind of finding has to be on. Only claims use this module.
import ./findings { Finding, Problem }
import ./records { Record }
import ./spf
import ./targets
import ./zones { Node, Zone, Zones }

// Whether the finding is on this record's line, and the record is one that can have that problem.
pub spec fn points_to(finding: Finding, record: Record) -> Bool {
  finding.place == record.place and match finding.problem {
    :missing_dot | :likely_missing_dot => has_relative_name(record)
    :alias_loop | :endless_aliases | :missing_target | :missing_address | :alias_without_address
      | :server_is_alias | :long_alias_chain | :wildcard_target => record.value is :target(_)
    :unverified_target => record.value is :target(_) or is_sender_list(record)
    :mixed_alias => record.kind == :cname
    :rival_aliases => record.kind is :cname | :dname
    :extra_soa => record.kind == :soa
    :unreachable_zone | :missing_glue | :not_delegated | :servers_differ => record.kind == :ns
    :stale_glue => record.value is :address(_)
    :hidden_record | :false_wildcard => true
    :bad_sender_list | :rival_sender_lists | :missing_sender_list | :sender_list_loop
      | :includes_broken_list | :too_many_lookups | :anyone_may_send | :unused_sender_term =>
        is_sender_list(record)
    :ignored_sender_list => record.kind is :txt | :spf
    :mail_refused | :private_mail_server => record.kind == :mx and record.value is :target(_)
    :bad_signing_key | :bad_mail_policy | :misplaced_mail_policy => record.kind == :txt
    // These aren't about one of a zone's records.
    :outside_zone | :incomplete_zone | :wildcard_gap | :bare_name_without_address | :unreadable_line
      | :address_as_name | :url_as_name | :skipped_line => false
  }
}

spec fn has_relative_name(record: Record) -> Bool {
  record.owner.appended > 0 or match record.value {
    :target(target) => target.appended > 0
    :authority(soa) => soa.server.appended > 0 or soa.contact.appended > 0
    else => false
  }
}

pub spec fn is_sender_list(record: Record) -> Bool {
  record.kind == :txt and record.value is :text(text) and spf.is_sender_list(text)
}

pub spec fn points_into(finding: Finding, node: Node) -> Bool {
  any _, set in node.sets {
    any record in set { points_to(finding, record) }
  }
}

// Whether a server would object to this when it loads the file, even in a record that it never
// serves.
pub spec fn is_about_layout(problem: Problem) -> Bool {
  problem is :mixed_alias | :rival_aliases | :extra_soa
}

pub spec fn is_about_mail(problem: Problem) -> Bool {
  problem is :ignored_sender_list | :mail_refused | :private_mail_server | :bad_signing_key
    | :bad_mail_policy | :misplaced_mail_policy
}
