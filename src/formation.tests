import random
import ./helpers { club_after, code_of, on_first_leg, send, send_all, tour_after }
import ./team_rules { Convoy }
import ./tour { Tour }

// Returns a reply's lines, without the leg or the message.
fn lines_of(edit tour: Tour, request: Str) -> List<Text> {
  reply = send(edit tour, request)
  lines = reply.lines().map(line => Text(line))
  lines[..lines.size - 1].filter(line => not line.starts_with("leg ")) + [code_of(reply)]
}

test "each team rides in its own group, with free riders behind its middle" {
  var tour = club_after(["TEAM citra gita fajar budi", "TEAM ayu hadi dewi"])
  expect lines_of(edit tour, each("PLAN", "DEPART"))
    == ["group 1 citra gita fajar budi", "group 2 ayu hadi eko dewi", "OK"]
}

test "a rider with no teammate present is free" {
  var tour = club_after(["TEAM hadi gita"])
  expect lines_of(edit tour, "PLAN")
    == ["group 1 ayu hadi gita budi", "group 2 citra fajar eko dewi", "OK"]
  send_all(edit tour, ["EXCUSE hadi flat tyre"])
  expect lines_of(edit tour, "PLAN")
    == ["group 1 ayu fajar gita budi", "group 2 citra eko dewi", "OK"]
  expect lines_of(edit tour, "TEAMS") == ["team hadi gita", "OK"]
}

test "a team is crowded if it doesn't fit along with the end that it lacks" {
  var tour = club_after(["TEAM ayu fajar gita hadi citra"])
  expect send(edit tour, each("PLAN", "DEPART", "KEEP")) == """
    crowded ayu fajar gita hadi citra
    ERR crowded 1 team won't fit in a group of 5 with a front and a rear
    """
  send_all(edit tour, ["GROUPSIZE 6"])
  expect lines_of(edit tour, "PLAN")
    == ["group 1 ayu fajar gita hadi citra budi", "group 2 eko dewi", "OK"]
}

test "a team's only qualified rider takes whichever end lets the convoy leave" {
  var tour = club_after(["TEAM eko fajar", "TEAM ayu citra gita budi"])
  expect lines_of(edit tour, "PLAN")
    == ["group 1 eko fajar hadi dewi", "group 2 ayu citra gita budi", "OK"]
  send_all(edit tour, ["SKILL dewi front"])
  expect lines_of(edit tour, "PLAN")
    == ["group 1 dewi fajar hadi eko", "group 2 ayu citra gita budi", "OK"]
  send_all(edit tour, ["TEAM ayu citra gita budi dewi"])
  expect lines_of(edit tour, "PLAN")
    == ["needs either eko fajar", "spare citra front", "spare dewi front", "unled"]
}

test "of two such riders, the newer team's moves to the rear, and only if one has to" {
  var tour = club_after(["SKILL ayu both", "TEAM eko fajar", "TEAM ayu gita"])
  expect lines_of(edit tour, "PLAN")
    == ["group 1 eko fajar hadi budi", "group 2 ayu gita citra dewi", "OK"]
  send_all(edit tour, ["SKILL dewi plain"])
  expect lines_of(edit tour, "PLAN")
    == ["group 1 eko fajar dewi budi", "group 2 citra gita hadi ayu", "OK"]
}

test "two teams never share a group, however large it may be" {
  var tour = club_after(["GROUPSIZE 20", "TEAM eko ayu", "TEAM citra budi"])
  expect lines_of(edit tour, "PLAN")
    == ["group 1 ayu fajar hadi eko", "group 2 citra gita dewi budi", "OK"]
  send_all(edit tour, ["TEAM fajar gita"])
  expect lines_of(edit tour, "PLAN") == ["needs both fajar gita", "unled"]
}

test "a group of free riders can be left unled by a team that lacks nothing" {
  var tour = club_after(["TEAM ayu eko citra budi"])
  expect lines_of(edit tour, "PLAN") == ["spare eko both", "spare citra front", "unled"]
}

test "an unled convoy's refusal has no lines if no team lacks an end or has a rider to spare" {
  var tour = on_first_leg()
  send_all(edit tour, ["ROLLCALL parigi", "HERE ayu budi citra", "REFUEL budi"])
  send_all(edit tour, ["SKILL ayu both", "SKILL budi both", "SKILL citra front"])
  send_all(edit tour, ["RIDER dewi 300 30 front", "HERE dewi", "REFUEL dewi", "GROUPSIZE 2"])
  expect send(edit tour, "PLAN")
    == "leg parigi poso 135 finish\ngroup 1 citra ayu\ngroup 2 dewi budi\nOK"
  send_all(edit tour, ["TEAM ayu budi"])
  expect send(edit tour, "PLAN")
    == "ERR unled the free riders can't fill every open end, so use UNTEAM or TEAM"
}

test "too few qualified riders is said before a crowded team, and that before an unled one" {
  var tour = club_after(["TEAM ayu budi citra dewi eko fajar"])
  expect lines_of(edit tour, "PLAN") == ["crowded ayu budi citra dewi eko fajar", "crowded"]
  send_all(edit tour, ["GROUPSIZE 3"])
  expect lines_of(edit tour, "PLAN") == ["unqualified"]
}

test "groups that are kept last when a front rider drops out" {
  var tour = club_after([])
  expect send(edit tour, "KEEP") == "team ayu fajar gita budi\nteam citra hadi eko dewi\nOK"
  send_all(edit tour, ["DEPART", "ROLLCALL parigi", "HERE ayu budi dewi eko fajar gita hadi"])
  send_all(edit tour, ["WITHDRAW citra broken chain"])
  expect lines_of(edit tour, "DEPART")
    == ["group 1 ayu fajar gita budi", "group 2 eko hadi dewi", "OK"]
}

test "a spare rider can be freed for another team, and KEEP then forgets whoever is away" {
  var tour = club_after(["KEEP", "WITHDRAW ayu fever"])
  expect lines_of(edit tour, "DEPART") == ["needs front fajar gita budi", "spare eko both", "unled"]
  send_all(edit tour, ["UNTEAM eko"])
  expect lines_of(edit tour, "PLAN")
    == ["group 1 eko fajar gita budi", "group 2 citra hadi dewi", "OK"]
  for request in ["KEEP", "TEAMS"] {
    expect send(edit tour, request) == "team eko fajar gita budi\nteam citra hadi dewi\nOK"
  }
}

// Enrolls up to 14 riders, puts most of them in teams, and excuses a few.
fn random_convoy(edit rng: random.Rng, edit tour: Tour) -> Convoy {
  var convoy = Convoy { skills: Map(), teams: [], group_size: 2 + rng.below(6) }
  send_all(edit tour, ["GROUPSIZE {convoy.group_size}"])
  var names = List.filled_by(2 + rng.below(13), number => "r{number}")
  for name in names {
    skill = ["plain", "front", "rear", "both"][rng.below(4)]
    send_all(edit tour, ["RIDER {name} 300 30 {skill}", "HERE {name}", "REFUEL {name}"])
    if rng.below(8) == 0 {
      send_all(edit tour, ["EXCUSE {name} late"])
    } else {
      convoy.skills[name] = skill
    }
  }

  rng.shuffle(edit names)
  while names.size >= 2 and rng.below(5) > 0 {
    team = names.split_off(max(names.size - 2 - rng.below(4), 0))
    send_all(edit tour, ["TEAM {team.join(" ")}"])
    convoy.teams.push(team)
  }

  convoy
}

test "random convoys are grouped by the rules, unless no grouping could keep them" {
  set_time_limit(120s)
  var tried = Map<Text, Int>()
  for seed in 0..10_000 {
    var rng = random.new(u64(seed))
    var tour = tour_after(["STOP palu 0 fuel", "STOP poso 220 fuel", "ROLLCALL palu"])
    convoy = random_convoy(edit rng, edit tour)
    var plan = lines_of(edit tour, "PLAN")
    code = plan.pop() else panic("a reply has a code")
    tried.increment(code)
    if convoy.skills.is_empty() {
      expect code == "nobody-present"
    } else if (Convoy { ..convoy, teams: [] }).is_unled() {
      expect code == "unqualified"
    } else if not convoy.crowded_lines().is_empty() {
      expect code == "crowded" and plan == convoy.crowded_lines()
    } else if convoy.is_unled() {
      expect code == "unled" and plan == convoy.unled_lines()
      if plan.any(line => line.starts_with("needs either ")) { tried.increment("needs either") }
    } else {
      expect code == "OK"
      formed = plan.map(line => line.words().list()[2..].map(name => Text(name)))
      convoy.check_groups(formed)

      // Keeping the groups doesn't move anyone.
      expect lines_of(edit tour, "KEEP") == formed.map(group => "team {group.join(" ")}") + ["OK"]
      expect lines_of(edit tour, "PLAN") == plan + ["OK"]
    }
  }

  for case in ["OK", "unqualified", "crowded", "unled", "needs either"] {
    expect (tried.get(case) else 0) >= 100
  }
}
