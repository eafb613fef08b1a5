// Checks the mail settings that a name's own records show to be wrong.
import ./blame
import ./findings { Finding }
import ./mail/dkim
import ./mail/dmarc
import ./mail/ignored_lists
import ./mail/servers
import ./names { Name }
import ./zones { Node, Zone, Zones }

pub fn check_node(supplied: Zones, zone: Zone, name: Name, node: Node) -> List<Finding> {
  proved require node.is_for(name)

  claim every finding in result {
    blame.is_about_mail(finding.problem) and blame.points_into(finding, node)
  }

  texts = node.of_kind(:txt)
  var found = node.of_kind(:mx).filter_map(record => servers.private_server(supplied, record))
  found.append(texts.filter_map(ignored_lists.garbled_sender_list))
  found.append(texts.filter_map(dkim.key_without_value))
  if name.begins_with("_dmarc") { found.append(dmarc.check_policies(texts)) }
  if name == zone.apex { found.append(texts.filter_map(dmarc.misplaced_policy)) }
  if servers.contradicted_null_mx(node.of_kind(:mx)) is some(finding) { found.push(finding) }
  if zone.is_complete and ignored_lists.obsolete_sender_list(node) is some(finding) {
    found.push(finding)
  }

  found
}
