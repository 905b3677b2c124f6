import ./layouts { body, cell, edition_of, headline, summary }

test "columns that open like a byline keep their words" {
  page = [
    headline("h", cell(0, 4, 100, 122), "Bridge to close", 18.0),
    body("a", cell(0, 1, 126, 226), "By Jo Park\n  The bridge was inspected"),
    body("b", cell(1, 1, 126, 226), "by the State Highway\nDepartment in March."),
    body(
      "c",
      cell(2, 1, 126, 226),
      "  By Labor Day, Mayor\nAnn Lee said, it will close.\n  The plan was opposed",
    ),
    body("d", cell(3, 1, 126, 226), "by Councilman Tom Cruz."),
  ]

  expect summary([page]) == "1 article, 0 boxes not placed, 0 removed, 0 to check"
  article = edition_of([page]).articles[0]
  expect article.bylines == ["By Jo Park"]
  expect article.body.map(block => block.text) == [
    "The bridge was inspected by the State Highway Department in March.",
    "By Labor Day, Mayor Ann Lee said, it will close.",
    "The plan was opposed by Councilman Tom Cruz.",
  ]
}
