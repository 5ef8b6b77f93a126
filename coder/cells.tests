test "a narrow cell holds the largest link and weight that are said to fit" {
  link = each(0, narrow_link_limit - 1)
  weight = each(0, narrow_weight_limit - 1)
  expect fits_narrow(link + 1, weight + 1)
  cell = Narrow.of(link, weight)
  expect cell.link() == link and cell.weight() == weight
}

expect not fits_narrow(narrow_link_limit + 1, 1) and not fits_narrow(1, narrow_weight_limit + 1)
