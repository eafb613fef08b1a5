import ./samples { name_of, zones_of }

// This is the zone in RFC 4592, section 2.2.1, with a DNAME record added.
const sample = """
  @ NS ns.example.net.
  * TXT "this is a wildcard"
  * MX 10 host1
  sub.* TXT "this is not a wildcard"
  host1 A 192.0.2.1
  _ssh._tcp.host1 SRV 0 0 22 host1
  _ssh._tcp.host2 SRV 0 0 22 host2
  subdel NS ns.example.net.
  old DNAME example.net.
  elsewhere.test. A 192.0.2.1
  """

fn find_in_sample(written: Str) -> Match {
  zones_of([sample]).by_apex[name_of("@")].find(name_of(written))
}

test "a wildcard answers for names that don't exist" {
  expect find_in_sample(each("host3", "foo.bar", "HOST3")) == :wildcard(name_of("*"))
}

test "a wildcard doesn't answer for a name that exists, or for those below it" {
  name = each("@", "host1", "HOST1", "host2", "_tcp.host1", "sub.*", "*", "old")
  expect find_in_sample(name) == :exact(name_of(name))
  expect find_in_sample(each("_telnet._tcp.host1", "ghost.*", "a.host2")) == :missing
}

test "a delegation takes its own name, and a DNAME record only those below it" {
  expect find_in_sample(each("subdel", "host.subdel")) == :delegated(name_of("subdel"))
  expect find_in_sample(each("a.old", "b.a.old")) == :redirected(name_of("old"))
}

test "a record outside the zone is set aside" {
  expect zones_of([sample]).by_apex[name_of("@")].strays.map(record => record.place.line) == [10]
}

test "the closest zone holds a name" {
  supplied = zones_of([sample, "$ORIGIN subdel.example.com.\n@ NS ns"])
  expect supplied.holder(name_of(each("subdel", "a.subdel")))?.apex == name_of("subdel")
  expect supplied.holder(name_of(each("@", "asubdel")))?.apex == name_of("@")
  expect supplied.holder(name_of(each("com.", "anexample.com."))) is none
  expect zones_of([sample, sample]) fails RepeatedZone { .. }
}
