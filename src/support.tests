fn link(from: Str, to: Str, until: u8) -> Link { Link { from, to, until: second(until) } }
fn second(count: u8) -> Moment { Moment.from_seconds(count) }

test "a right lasts as long as the shortest link of its best chain" {
  links = [link("olga", "ann", 9), link("ann", "cy", 3), link("olga", "bo", 5), link("bo", "cy", 8)]
  found = rights(["olga"], Links(links))
  expect found.get("olga") == no_expiry and found.get("cy") == second(5)
}

test "a circle has only what comes into it" {
  circle: List<Link> = [link("ann", "bo", 9), link("bo", "ann", 9), link("ann", "ann", 9)]
  expect rights(["olga"], Links(circle)).keys() == ["olga"]
  expect rights([], Links(circle)).is_empty()

  fed = rights(["olga"], Links(circle + [link("olga", "bo", 2)]))
  expect fed.get("ann") == second(2) and fed.get("bo") == second(2)
}
