expect capitalize("the ostrich") == "The ostrich"
expect capitalize("") == ""
expect listing([]) == ""
expect listing(["a"]) == "a"
expect listing(["a", "b"]) == "a and b"
expect listing(["a", "b", "c"]) == "a, b and c"

test "long text wraps beside its label" {
  expect labeled("who", 70, "one two three")
    == ["who".pad_end(70) + "one two", " ".repeat(70) + "three"]
}

test "a blank line follows each paragraph" {
  var page = Page()
  page.say("One.")
  page.say_all([])
  page.say_all(["Two.", "Three."])
  expect page.lines == ["One.", "", "Two. Three.", ""]
}
