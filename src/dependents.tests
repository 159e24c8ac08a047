import tasks
import ./properties { Property }

test "a page that runs out of time goes on from where it stopped, even if it was empty" {
  words =
    Wording.of([Property { id: 1, name: "normal", description: "", affirmed: none, denied: none }])
  examples = "abcdefgh".char_list().map(letter => Example { name: "{letter}", facts: [] })

  var pages = List<List<Text>>(), after = ""
  loop {
    // Three objects use up a page's five seconds.
    (page, lines) = page_of(
      words,
      examples.filter(each => each.name > after),
      page_time,
      example => {
        _ = tasks.sleep(2s)
        if "acg".contains(example.name) { Description { has: [1] } } else { Description {} }
      },
    )

    pages.push(lines)
    after = page.next else break
  }

  expect pages == [
    [
      "1. It would no longer follow that a is normal.",
      "2. It would no longer follow that c is normal.",
      "For more, ask again with after=c",
    ],
    ["For more, ask again with after=f"],
    ["1. It would no longer follow that g is normal."],
  ]
}
