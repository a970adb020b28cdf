test "a neighbor whose name begins with the store's is outside it" {
  root = Root { prefix: "/d/store/" }
  expect root.relative("/d/store") == "" and root.relative("/d/store/42") == "42"
  expect root.relative(each("/", "/d", "/d/store2", "/d/store2/42")) is none
  expect root.absolute("") == "/d/store" and root.absolute("42") == "/d/store/42"
  expect root.absolute("/d/store2") == "/d/store2"
  expect root.folders_above().map(folder => "{folder.display()}") == ["/", "/d/"]
}

test "a store can be at the top of the disk" {
  root = Root { prefix: "/" }
  expect root.relative("/") == "" and root.relative("/42") == "42"
  expect root.absolute("") == "/" and root.absolute("42") == "/42"
  expect place_of(root.error("", :denied)) == root.path()
  expect root.folders_above().is_empty()
}
