import ./helpers { convoy_of }
import ./riders { Skill }

fn crew_of(skills: [Skill]) -> Crew {
  convoy = convoy_of(skills)
  Crew(convoy.keys(), convoy)
}

// An open end is shown as "_".
fn layout(skills: [Skill]) -> Text {
  crew = crew_of(skills)
  front: Text = if crew.front is some(name) { name } else { "_" }
  rear: Text = if crew.rear is some(name) { name } else { "_" }
  "{front} {crew.middle.map(name => "{name} ").join("")}{rear}"
}

test "the front goes to the earliest named, the rear to the latest, and the rest keep their order" {
  expect layout([:plain, :rear, :front, :rear, :front, :plain]) == "r2 r0 r1 r4 r5 r3"
  expect layout([:both, :both, :both]) == "r0 r1 r2"
  expect layout([:rear, :both, :front]) == "r1 r2 r0"
}

test "the earliest named takes the rear if nobody else can" {
  expect layout([:both, :front, :front]) == "r1 r2 r0"
  expect crew_of([:both, :front]).need() is none
}

test "a crew fills the end that it can, and needs the other" {
  expect layout([:plain, :front, :front]) == "r1 r0 r2 _"
  expect layout([:rear, :rear, :plain]) == "_ r0 r2 r1"
  expect layout([:plain, :both]) == "r1 r0 _"
  expect layout([:plain, :plain]) == "_ r0 r1 _"
  expect Skill.all.filter_map(skill => crew_of([:plain, skill]).need())
    == [:both, :rear, :front, :either]
}
