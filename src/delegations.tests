import ./samples { problems_in }

// This zone is given the name server ns.shop.example.com, at 192.0.2.53.
const shop = "$ORIGIN shop.example.com."

test "a sound delegation has no findings" {
  expect problems_in("shop NS ns.shop\n DS 1 13 2 ab\nns.shop A 192.0.2.53", beside: shop)
    .is_empty()
  expect problems_in("shop NS ns.shop\nns.shop A 192.0.2.53") == ["1 unverified_target"]
}

test "a record that's never served is hidden, and its target isn't judged" {
  expect problems_in("shop NS ns\n{each("shop", "www.shop")} {each("A 192.0.2.1", "MX 10 gone")}")
    == ["2 hidden_record"]
  expect problems_in("old DNAME @\nwww.old A 192.0.2.1") == ["2 hidden_record"]
}

test "a server inside its own zone needs glue" {
  expect problems_in("shop NS ns.shop", beside: shop) == ["1 unreachable_zone"]
  expect problems_in("shop NS ns.shop\nshop NS ns") == ["1 missing_glue", "1 unverified_target"]
  expect problems_in("shop NS ns.shop\n$INCLUDE glue", beside: shop).is_empty()
}

test "glue has to agree with the child" {
  expect problems_in("shop NS ns.shop\nns.shop A 192.0.2.99", beside: shop) == ["2 stale_glue"]
}

test "a parent has to delegate to the child's servers" {
  expect problems_in("shop NS ns", beside: shop) == ["1 servers_differ"]
  expect problems_in("www.shop A 192.0.2.1", beside: shop)
    == ["1 hidden_record", "+3 not_delegated"]
  expect problems_in("shop NS ns", beside: "$ORIGIN eu.shop.example.com.").is_empty()
}
