// Progress tells its rows apart by their labels.
test "no two skills have the same label" (skills: List<Skill>) {
  expect Set.of(skills.map(skill => skill.label())).size == Set.of(skills).size
}

test "a citing skill's label says so, unless it's about finding or passing over" (skill: Skill) {
  expect skill.label().ends_with(", in the text")
    == (skill.task() == :citation and skill.strand() != :facts)
}
