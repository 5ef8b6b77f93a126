test "a narrow cell holds the largest link and weight that are said to fit" {
  link = each(0, Narrow.link_limit - 1)
  weight = each(0, Narrow.weight_limit - 1)
  cell = Narrow.of(link, weight)
  expect cell.link() == link and cell.weight() == weight
}
