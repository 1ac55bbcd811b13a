// The claims only cover calls that return, so this shows that the sample's calls do.

import ./tests/helpers { ids }

test "the sample of several keys can be edited, loaded and searched" {
  var members = no_members()
  edit_members(edit members, [
    :insert(Member { addresses: ["a@x", "b@x"], clubs: [7, 9, 7] }),
    :insert(Member { addresses: [], clubs: [7] }),
  ])

  loaded = reload_members(members)
  expect find_by_address(loaded, "B@X")?.id == Id<Member>(1)
  expect ids(in_club(loaded, 7)) == [1, 2]
}
