// Says which line each kind of finding has to be on. Only claims use this module.
import ./findings { Finding, Problem }
import ./names { Name }
import ./records { Record }
import ./spf
import ./targets
import ./zones { Node, Zone, Zones }

// Whether the finding is on this record's line, and the record is one that can have that problem.
pub spec fn points_to(finding: Finding, record: Record) -> Bool {
  finding.place == record.place and match finding.problem {
    :missing_dot | :likely_missing_dot => has_relative_name(record)
    :alias_loop | :endless_aliases | :missing_target | :missing_address | :alias_without_address
      | :server_is_alias | :long_alias_chain => names_target(finding, record)
    :unverified_target | :wildcard_target => names_target(finding, record) or is_sender_list(record)
    :mixed_alias => record.kind == :cname
    :rival_aliases => record.kind is :cname | :dname | :alias | :aname
    :extra_soa => record.kind == :soa
    :unreachable_zone | :missing_glue => record.kind == :ns and names_target(finding, record)
    :not_delegated | :servers_differ => record.kind == :ns
    :stale_glue => record.value is :address(_)
    :hidden_record | :false_wildcard => true
    :bad_sender_list | :rival_sender_lists | :missing_sender_list | :sender_list_loop
      | :includes_broken_list | :too_many_lookups | :too_many_empty_lookups | :anyone_may_send
      | :unused_sender_term => is_sender_list(record)
    :ignored_sender_list => record.kind is :txt | :spf
    :mail_refused => record.kind == :mx and record.value is :target(_)
    :private_mail_server => record.kind == :mx and names_target(finding, record)
    :bad_signing_key | :bad_mail_policy | :misplaced_mail_policy => record.kind == :txt
    // These aren't about one of a zone's records.
    :outside_zone | :incomplete_zone | :wildcard_gap | :bare_name_without_address | :unreadable_line
      | :address_as_name | :url_as_name | :skipped_line => false
    // No check gives these, since they're about two versions of a zone.
    :lost_answer | :changed_answer | :unverified_change => false
  }
}

// `compare` tells one name's findings apart by their targets.
pub spec fn names_target(finding: Finding, record: Record) -> Bool {
  record.value is :target(target) and finding.target == target.name
}

spec fn has_relative_name(record: Record) -> Bool {
  (record.owner.appended > 0 and not record.is_indented) or match record.value {
    :target(target) => target.appended > 0
    :authority(soa) => soa.server.appended > 0 or soa.contact.appended > 0
    else => false
  }
}

pub spec fn is_sender_list(record: Record) -> Bool {
  record.kind == :txt and record.value is :text(text, _) and spf.is_sender_list(text)
}

pub spec fn is_about_senders(problem: Problem) -> Bool {
  problem is :bad_sender_list | :rival_sender_lists | :missing_sender_list | :sender_list_loop
    | :includes_broken_list | :too_many_lookups | :too_many_empty_lookups | :anyone_may_send
    | :unused_sender_term | :unverified_target | :wildcard_target
}

pub spec fn points_into(finding: Finding, node: Node) -> Bool {
  any _, set in node.sets {
    any record in set { points_to(finding, record) }
  }
}

// Whether a server would object to this when it loads the file, even in a record that it never
// serves.
pub spec fn is_about_layout(problem: Problem) -> Bool {
  problem is :mixed_alias | :rival_aliases | :extra_soa
}

pub spec fn is_about_mail(problem: Problem) -> Bool {
  problem is :ignored_sender_list | :mail_refused | :private_mail_server | :bad_signing_key
    | :bad_mail_policy | :misplaced_mail_policy
}

// Whether it's fair to say this of a record in this zone.
pub spec fn is_warranted(supplied: Zones, zone: Zone, record: Record, problem: Problem) -> Bool {
  is_served = supplied.serves(zone, record)
  if problem == :hidden_record { return not is_served }
  if is_about_layout(problem)
      or problem is :missing_dot | :stale_glue | :not_delegated | :servers_differ {
    return true
  }

  is_served and fits_lookup(supplied, record, problem)
}

// Whether what this says of the record's target, if anything, is how its lookup ends.
pub spec fn fits_lookup(supplied: Zones, record: Record, problem: Problem) -> Bool {
  if not is_about_lookup(problem) or record.value is not :target(_) { return true }

  targets.end_of(supplied, record) is some(end) and targets.describes(problem, end)
}

spec fn is_about_lookup(problem: Problem) -> Bool {
  problem is :unverified_target | :alias_loop | :endless_aliases | :missing_target
    | :missing_address | :alias_without_address | :server_is_alias | :long_alias_chain
}

pub spec fn blames_record(supplied: Zones, zone: Zone, finding: Finding) -> Bool {
  any _, node in zone.nodes {
    any _, set in node.sets {
      any record in set {
        points_to(finding, record) and is_warranted(supplied, zone, record, finding.problem)
      }
    }
  }
}

pub spec fn is_placed_in(supplied: Zones, zone: Zone, finding: Finding) -> Bool {
  is_on_first_line = finding.place.file == zone.file and finding.place.line == 1
  match finding.problem {
    :outside_zone => any record in zone.strays { finding.place == record.place }
    :incomplete_zone => is_on_first_line
    :not_delegated => is_on_first_line or blames_record(supplied, zone, finding)
    :wildcard_gap | :bare_name_without_address => any _, node in zone.nodes {
      finding.place == node.place
    }
    else => blames_record(supplied, zone, finding)
  }
}

// Whether the finding is on the line of a record, a name or a zone that can have its problem.
pub spec fn is_placed(supplied: Zones, finding: Finding) -> Bool {
  any _, zone in supplied.by_apex { is_placed_in(supplied, zone, finding) }
}

// This gives the prover the record that `is_placed` says exists.
pub proof fn blame_record(supplied: Zones, zone: Zone, record: Record, finding: Finding) {
  require supplied.has(zone) and zone.holds(record)
  require points_to(finding, record) and is_warranted(supplied, zone, record, finding.problem)

  claim is_placed(supplied, finding)
}

// The same, for what's found among the records of one name.
pub proof fn blame_node(supplied: Zones, zone: Zone, name: Name, node: Node, found: [Finding]) {
  require supplied.has(zone) and zone.nodes.get(name) is some(own) and identical(own, node)
  require every finding in found {
    points_into(finding, node)
      and (is_about_layout(finding.problem)
        or (is_about_mail(finding.problem) and supplied.answers_from(zone, name)))
  }

  claim every finding in found { is_placed(supplied, finding) }
}
