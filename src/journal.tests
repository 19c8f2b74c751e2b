import json
import ./site { Site }

const test_site: [u8] = embed "test_site.json"

test "only the latest events are kept, and they're read a page at a time" {
  var journal = Journal(Board(json.decode<Site>(test_site)))
  for at in 0..10_005 { journal.add(at, "something") }

  first = journal.page_after(0)
  expect first.size == 1_000 and first[0].id == 6 and first[999].id == 1_005
  expect journal.page_after(10_003).map(event => event.id) == [10_004, 10_005]
  expect journal.page_after(10_005).is_empty()
}
