const readme: [u8] = embed "../README.md"
const first: [u8] = embed "first.stet"
const limits: [u8] = embed "limits.stet"

test "README.md shows these very programs, with the import that a user writes" {
  shown = each(first, limits).utf8_lossy().replace("import arcs", "import geometry/arcs")
  expect readme.contains("```stet\n{shown}```\n")
}
