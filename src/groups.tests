import ./helpers { convoy_of }
import ./riders { Skill }

test "a rider who can take either end takes the one that needs them" {
  groups = form(convoy_of([:both, :front, :plain, :front, :plain, :rear, :plain]), 4)
  expect groups.map(group => group.in_order().join(" ")) == ["r1 r2 r4 r5", "r3 r6 r0"]
}

test "one rider can't be both ends of a group" {
  expect form(convoy_of([:both]), 6) fails :too_few_qualified(1, 0, 0, 1)
  expect form(convoy_of([:both, :plain]), 6) fails :too_few_qualified(1, 0, 0, 1)
}

// Tries every way to give these riders the ends that are still to be filled.
fn can_fill(skills: [Skill], fronts: Int, rears: Int) -> Bool {
  skill = skills.first() else return fronts == 0 and rears == 0
  can_fill(skills[1..], fronts, rears)
    or (skill is :front | :both and can_fill(skills[1..], fronts - 1, rears))
    or (skill is :rear | :both and can_fill(skills[1..], fronts, rears - 1))
}

test "every convoy of up to six is grouped evenly, unless no grouping at all would do" {
  size = GroupSize(each(2..=4))
  riders = each(1..=6)
  for code in 0..4.pow(riders) {
    skills = List.filled_by(riders, at => Skill.all[code / 4.pow(at) % 4])
    is_possible = List
      .filled_by(riders, at => at + 1)
      .any(count => count * size >= riders and can_fill(skills, count, count))
    groups = form(convoy_of(skills), size) catch _ {
      expect not is_possible
      continue
    }

    expect is_possible
    expect groups.flat_map(group => group.in_order()).sorted() == convoy_of(skills).keys()
    sizes = groups.map(group => group.in_order().size)
    expect sizes.all(one => one <= size and sizes.all(other => one <= other + 1))
  }
}

test "a lineup may have more of one end than the other" {
  pools = sort_by_skill(convoy_of([:both, :front, :plain, :front, :rear]))
  expect line_up(pools, 1, 2)
    == Lineup { fronts: ["r1"], others: ["r2", "r3"], rears: ["r4", "r0"] }
  expect line_up(pools, 0, 3) is none
}
