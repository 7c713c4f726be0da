// What --text would print, with a vow that has no name or year in it.
pub fn text_of(tale: Story) -> Text { render(tale, ["I do"], 0) }

expect listing(["I do,", "and \u{1b}[2J"]) == "\nThe vow\n  I do,\n  and \u{fffd}[2J\n"

test "each phrase is listed on a line of its own" (words: List<Text>) {
  found = vow.phrases(words.join(", ")) else return
  expect listing(found).lines().size == 2 + found.size
}
