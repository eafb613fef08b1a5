import ./samples { name_of, zones_of }

// How the answer for www differs between two versions of example.com's zone.
fn difference_of(before: Str, after: Str, question: Question = :address) -> Difference? {
  www = name_of("www")
  difference(look_up(zones_of([before]), www, question), look_up(zones_of([after]), www, question))
}

test "order, TTLs, copies, spelling, aliases and wildcards don't count" {
  after = each(
    "www AAAA 2001:0DB8:0:0:0:0:0:1\nWWW.Example.com. 300 IN A 192.0.2.1\nwww A 192.0.2.1",
    "www CNAME web\nweb A 192.0.2.1\n AAAA 2001:db8::1",
    "www ALIAS web\nweb A 192.0.2.1\n AAAA 2001:db8::1",
    "* A 192.0.2.1\n AAAA 2001:db8::1",
  )
  expect difference_of("www A 192.0.2.1\n AAAA 2001:db8::1", after) is none
  expect difference_of("www MX 10 mail", `www MX 010 M\065IL.example.com.`, :mx) is none
  expect difference_of("www SRV 1 2 3 x", "www SRV 01 02 03 X.example.com.", :srv) is none
}

test "priorities, weights, ports and targets count" {
  expect difference_of("www MX 10 x", "www MX {each("20 x", "10 y", "10 x.")}", :mx) == :changed
  changed = each("9 2 3 x", "1 9 3 x", "1 2 9 x", "1 2 3 y", "2 1 3 x")
  expect difference_of("www SRV 1 2 3 x", "www SRV {changed}", :srv) == :changed
  expect difference_of("www PTR x", "www PTR y", :ptr) == :changed
  expect difference_of("www A 192.0.2.1", "www AAAA ::ffff:192.0.2.1") == :changed
}

test "a text's strings are joined, and its case counts except in a sender list" {
  expect difference_of(`www TXT "a b"`, `www TXT "a " \098`, :txt) is none
  expect difference_of(`www TXT "v=spf1 mx -all"`, `www TXT "V=SPF" "1 MX -All"`, :txt) is none
  expect difference_of(`www TXT "a b"`, each(`www TXT "A b"`, "www TXT a b"), :txt) == :changed
  expect difference_of(`www TXT "v=spf10"`, `www TXT "V=spf10"`, :txt) == :changed
}

fn no_address() -> Text {
  each("x A 192.0.2.1", "www TXT x", "www CNAME www", "www CNAME x.a\na DNAME b.a")
}

test "a missing name, a missing record and aliases that never end are all nothing" {
  none_here = no_address()
  expect difference_of(none_here, no_address()) is none
  expect difference_of("www A 192.0.2.1", none_here) == :lost
  expect difference_of(none_here, "www A 192.0.2.1") == :gained
}

test "lookups that leave are the same if they leave at one name, for the same servers" {
  outside = "www CNAME a.example.net."
  expect difference_of(outside, "www ALIAS x\nx CNAME A.example.net.") is none
  other = each("www CNAME b.example.net.", "www A 192.0.2.1", "www TXT x", "www NS a.example.net.")
  expect difference_of(outside, other) == :unverified
  expect difference_of(other, outside) == :unverified

  expect difference_of("www NS a\n NS b", each("www NS B\n NS a\n NS a", "* NS a\n NS b")) is none
  expect difference_of("www NS a\n NS b", "www NS a") == :unverified
  expect difference_of("www CNAME a.x\nx NS a", "www CNAME b.x\nx NS a") == :unverified
}

fn unread_address() -> Text {
  each("www A 1", "$INCLUDE x", "www AA x", "www A 192.0.2.1\n A 1", "www NS a\n NS")
}

test "answers that depend on unread lines are unverified, or aren't compared if both do" {
  unread = unread_address()
  expect difference_of(unread, unread_address()) is none
  known = each("www A 192.0.2.1", "www A 192.0.2.1\n A 192.0.2.2", "www NS a")
  expect difference_of(known, unread) == :unverified
  expect difference_of(unread, known) == :unverified
}

test "the values that were read can show a difference by themselves" {
  partial = "www A 192.0.2.1\n A \\# 4 c0000202"
  expect difference_of(partial, "www TXT x") == :lost
  expect difference_of("www TXT x", partial) == :gained
  expect difference_of(partial, "www A 192.0.2.2") == :changed
  expect difference_of("www A 192.0.2.2", partial) == :changed
}
