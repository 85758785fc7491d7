test "there are eight pictures of each kind, and so 512 addresses" {
  expect Kind.all.all(kind => kind.pictures().size == pictures_per_kind)
  expect Set.of(all_addresses()).size == 512
}
