import ./samples { contradicts, excluded, point, supports }

test "a witness is one source, whatever documents repeat them" {
  repeated = point("Late", 2, [supports(:lee, 1, 1), supports(:lee, 1, 2), supports(:lee, 2, 1)])
  expect repeated.sources().size == 1 and repeated.standing() == :too_few_sources
}

test "two witnesses in one document are two sources" {
  expect point("Late", 2, [supports(:lee, 1, 1), supports(:cho, 1, 1)]).standing()
    == :enough_sources
}

test "neither excluded evidence nor a contradiction is support" {
  expect point("Late", 1, []).standing() == :unsupported
  expect point("Late", 1, [excluded(supports(:lee, 1, 1)), contradicts(:cho, 2, 1)]).standing()
    == :unsupported
}

test "a witness still counts if one of their documents isn't excluded, or if they're contradicted" {
  links: List<Link> = [
    excluded(supports(:lee, 1, 1)),
    supports(:lee, 2, 1),
    contradicts(:lee, 3, 1),
  ]
  expect point("Late", 1, links).standing() == :enough_sources
}
