test "no two people can have the same name" {
  names = Role.all.flat_map(role => role.names.split('|').map(name => "{name}"))
  expect Set.of(names).size == names.size
}
