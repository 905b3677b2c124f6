test "only the marks around speech are doubled" {
  expect with_double_marks("‘The farmers’ market won’t last’") == "“The farmers’ market won’t last”"
  expect with_double_marks("'No,' Lee said. 'Get 'em.'") == "“No,” Lee said. “Get 'em.”"
  text = each("‘Annie’ opens Friday", "'Tis the season", "Lee says ‘no’", "’87 budget passes", "")
  expect with_double_marks(text) == text
}
