import ../samples { findings_of, problems_in }

test "a sender list that receivers wouldn't recognize" {
  text =
    each("v=spf1 a -all", `" v=spf1 -all"`, `"v=spf2 -all"`, `"\"v=spf1 -all\""`, "“v=spf1 -all”")
  expect problems_in("@ TXT {text}") == ["1 ignored_sender_list"]
  expect findings_of("@ TXT v=spf1 a -all")[0].cause.ends_with(`reads "v=spf1a-all"`)
}

test "a record of the type SPF needs a TXT record beside it" {
  expect problems_in(`@ SPF "v=spf1 -all"`) == ["1 ignored_sender_list"]
  expect problems_in("@ SPF \"v=spf1 -all\"\n TXT \"v=spf1 -all\"").is_empty()
}
