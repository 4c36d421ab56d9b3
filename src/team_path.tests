test "only a slash with a space on each side divides a path" {
  expect TeamPath("Acme  /  UI/UX / R /D / A/ B").names == ["Acme", "UI/UX", "R /D", "A/ B"]
  expect TeamPath(each("Acme / / Web", "Acme /  / Web")).names == ["Acme", "", "Web"]
  expect TeamPath("A/ / R\u{a0}/D / B//").names == ["A/", "R /D", "B//"]
}

test "a path is too deep from its 31st level, unless the rest are blank" {
  deepest = "A" + " / A".repeat(29)
  expect not TeamPath("{deepest} / / ").is_too_deep
  expect TeamPath("{deepest} / / A").is_too_deep
  expect not TeamPath("{" / ".repeat(30)}A").is_blank()
}
