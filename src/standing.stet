// Sorts the screens into the lists that the reports are made from.
import ./history { History }
import ./screens { Screens }
import ./summary { Member }

// Where every screen stands. Each list is sorted by name, so it's the same after a restart.
pub data Standing {
  changed: List<Member> = [],
  unstable: List<(Text, History)> = [],
  being_written: List<Text> = [],
  problems: List<(Text, Text)> = [],
  ignore_warnings: List<Text> = [],  // These are in the order of their lines.
  same_count: Int = 0,
}

// An unstable screen is listed as that, and any other that has changed goes to review. One that
// can't be compared is listed with the reason.
spec fn is_placed(all: Screens, screen: Text, standing: Standing) -> Bool {
  is_sorted_out = if all.histories.get(screen) is some(past) and past.is_unstable() {
    any listed in standing.unstable { listed.0 == screen }
  } else if all.findings.get(screen) is some(:differs(comparison)) {
    any member in standing.changed { member.screen == screen and member.comparison == comparison }
  } else {
    true
  }

  is_sorted_out
    and if all.findings.get(screen) is some(:problem(reason)) {
      any listed in standing.problems { listed.0 == screen and listed.1 == reason }
    }
}

pub fn Standing.of(all: Screens) -> Standing {
  claim every screen, _ in all.findings { is_placed(all, screen, result) }
  claim every member in result.changed {
    not (all.histories.get(member.screen) is some(past) and past.is_unstable())
      and all.findings.get(member.screen) == :differs(member.comparison)
  }

  claim every listed in result.unstable {
    all.histories.get(listed.0) is some(past) and past.is_unstable()
  }

  claim every link in all.survey.links {
    any listed in result.problems { listed.0 == link }
  }

  var standing = Standing {
    problems: all.survey.links.keys()
      .map(link => (link, "it's a symbolic link, which isn't followed")),
  }

  names = all.findings.keys().sorted()
  for at, screen in names {
    invariant every done in 0..at { is_placed(all, names[done], standing) }

    is_unstable = all.is_unstable(screen)
    if is_unstable { standing.unstable.push((screen, all.histories[screen])) }

    match all.findings[screen] {
      :problem(problem) => standing.problems.push((screen, problem))
      _ if is_unstable => {}
      :differs(comparison) => standing.changed.push(Member { screen, comparison })
      :same => standing.same_count += 1
      :being_written => standing.being_written.push(screen)
      :absent => {}
    }
  }

  standing.problems.sort_by(problem => problem.0[..])
  standing.problems =
    all.survey.unlisted.filter(((path, _)) => not all.findings.has(path)) + standing.problems
  standing.ignore_warnings =
    all.ignoring.warnings(names.filter(name => all.findings[name] is not :absent))
  standing
}
