fn shown(line: Str) -> Text? {
  read(line).map(found => "{found.order.name}: {found.plain_form}")
}

test shown {
  "Last Name, First Name"                             => "family_first: Last Name, First Name"
  "ID,Child's legal first name,CHILD’S LEGAL SURNAME" => "given_first: ID,first name,SURNAME"
  "Élèves, FIRST GRADE (last name first)"             => "family_first: Élèves,  (last name first)"
  "First Grade Last,First Grade First"                => "family_first:  Last, First"
  "Last year's first grade"                           => none
  "Our last first grade"                              => none
  "Last year's first week"                            => none
  "Child's Last Name,Parent's First Name"             => none
  "Last Name,Legal First Name"                        => none
  "Legal Last Name,Legal Surname"                     => none
}

test "a column called First isn't ignored for one called Grade" {
  gap = each(",", ", ", "\t", " | ", "/", " - ", "-", `","`, "   ")
  expect read("Last{gap}First{gap}Grade")?.order == :family_first
}
