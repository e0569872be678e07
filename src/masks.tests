pub fn links_of(members: [Link]) -> Links {
  var links = Links.empty()
  for link in members { links.add(link) }
  links
}

fn links_where(is_member: fn(Link) -> Bool) -> List<Link> {
  List.filled_by(max_links, link => Link(link)).filter(is_member)
}

test "a mask of links agrees with a list" (left: List<Link>, right: List<Link>) {
  a = links_of(left)
  b = links_of(right)
  expect a.list() == links_where(link => left.has(link))
  expect a.size() == Set.of(left).size and a.lowest() == left.min()
  expect a.union(b).list() == links_where(link => left.has(link) or right.has(link))
  expect a.intersection(b).list() == links_where(link => left.has(link) and right.has(link))
  expect a.without(b).list() == links_where(link => left.has(link) and not right.has(link))
  expect a.xor(b).list() == links_where(link => left.has(link) != right.has(link))
}

test "links at the ends of each word are kept apart" {
  edges: List<Link> = [0, 63, 64, 127, 128, 191, 192, 255]
  expect links_of(edges).list() == edges
  expect edges.all(link => Links.only(link).list() == [link])
}

test "a mask of villages agrees with a list" (members: List<Village>) {
  var villages = Villages.empty()
  for village in members { villages.add(village) }
  expect (copy villages).list() == Set.of(members).keys().sorted()
  expect villages.size() == Set.of(members).size
}

test "the first links can be had as a mask" {
  count = each(0, 1, 63, 64, 65, 255, 256)
  expect Links.below(count).list() == links_where(link => link < count)
}
