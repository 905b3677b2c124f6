import ./samples { speech }

test "a quote resembles a story that has its stretches" {
  expect resembles(
    each(
      "“We can't wait for Millbrook to flood.”",
      "WE CAN’T WAIT … IT IS NOT SAFE",
      "“We can’t wait,” Lee says. “It is not safe.”",
      "It is not safe to dri-\nve on it\n— The mayor",
    ),
    speech,
  )
}

test "a quote that says anything else doesn't resemble the story" {
  expect not resembles(
    each(
      "“We can”",
      "“It is safe to drive on it.”",
      "“We can’t wait,” said nobody.",
      "It is not safe\n— or so they say",
    ),
    speech,
  )
}
