test "columns line up by their width on the screen" {
  expect aligned([["1", "花", "top"], ["10", "a", "foundation"]])
    == ["1   花  top", "10  a   foundation"]
}

expect joined(["a", "", "b c"]) == "a\n\nb c\n"
