// Decides which teams' figures may be published for one question. It's given only how many people
// replied, so what it withholds says nothing about how they rated. That no subtraction
// then uncovers a few is claimed of the report itself, by `resist_subtraction` in report.stet.

// A team. Its `replies` are those of its own members, and of all the teams under it.
pub type Group {
  pub readonly team: Text,
  pub readonly replies: Size,
  pub readonly subgroups: List<Group>,
}
  claim @replies >= @subgroups.sum(it => it.replies)

pub fn Group.new(team: Str, own_replies: Size, take subgroups: List<Group>) -> Group {
  Group { team, replies: own_replies + subgroups.sum(it => it.replies), subgroups }
}

// A team that's `shielding` has enough replies, but subtracting its figure would uncover too few.
pub type Verdict = published | too_few | shielding

pub data Ruling { team: Text, replies: Size, verdict: Verdict, subgroups: List<Ruling> }

pub fn decide(top: Group, minimum: Size) -> Ruling {
  claim is_about(result, top)
  claim is_safe(result, minimum)

  // Withholding everything would be safe too.
  claim (result.verdict is :published) == (top.replies >= minimum)
  claim needs_each_shield(result, minimum, outside: 0)

  rule_on(top, minimum, exposed: 0)
}

// `exposed` counts the replies that subtraction would uncover if this group were published. To hide
// them it's withheld, which pools them with its own loose replies: those that aren't in a subgroup
// large enough to publish. If the pool is still too small, one of those subgroups is withheld too.
fn rule_on(group: Group, minimum: Size, exposed: Size) -> Ruling {
  claim is_about(result, group) and is_safe(result, minimum)
  claim (result.verdict is :published) == (group.replies >= minimum and exposed == 0)
  claim needs_each_shield(result, minimum, exposed)
  claim if group.replies < minimum { published_in(result) == 0 }
  claim if result.verdict is :shielding {
    exposed + group.replies - published_in(result) >= minimum
  }

  pool = exposed + group.replies - group.subgroups.sum(it => it.publishable(minimum))
  shield = if 0 < pool < minimum { smallest_publishable(group.subgroups, minimum) } else { none }
  var subgroups = List<Ruling>()
  for at, subgroup in group.subgroups {
    subgroups.push(rule_on(subgroup, minimum, exposed: if shield == at { pool } else { 0 }))
  }

  verdict = verdict_for(has_enough: group.replies >= minimum, is_shield: exposed > 0)
  Ruling { team: group.team, replies: group.replies, verdict, subgroups }
}

table verdict_for(has_enough: Bool, is_shield: Bool) -> Verdict {
  false | _     => :too_few
  true  | true  => :shielding
  true  | false => :published
}

fn Group.publishable(self, minimum: Size) -> Int {
  if @replies >= minimum { @replies } else { 0 }
}

// Withholding the smallest costs the fewest people their figure. The first one wins a tie.
fn smallest_publishable(groups: [Group], minimum: Size) -> Int? {
  claim if result is some(at) {
    0 <= at < groups.size and groups[at].replies >= minimum
  } else {
    every group in groups { group.replies < minimum }
  }

  var smallest: Int? = none
  for at, group in groups {
    if group.replies < minimum { continue }
    if smallest is some(other) and groups[other].replies <= group.replies { continue }
    smallest = at
  }

  smallest
}

// ## What the claims mean

// The ruling has the group's teams, in the same places and with the same counts.
pub spec fn is_about(ruling: Ruling, group: Group) -> Bool {
  ruling.team == group.team
    and ruling.replies == group.replies
    and ruling.subgroups.size == group.subgroups.size
    and every at in 0..ruling.subgroups.size { is_about(ruling.subgroups[at], group.subgroups[at]) }
}

// This is the rule in SPEC.md, for every team in the tree.
pub spec fn is_safe(ruling: Ruling, minimum: Int) -> Bool {
  remainder = ruling.replies - ruling.subgroups.sum(it => published_in(it))
  (ruling.verdict is :too_few) == (ruling.replies < minimum)
    and (ruling.verdict is not :published or remainder == 0 or remainder >= minimum)
    and every subgroup in ruling.subgroups { is_safe(subgroup, minimum) }
}

// Publishing any shield would let subtraction uncover a few. `outside` counts the replies that this
// team is itself shielding.
spec fn needs_each_shield(ruling: Ruling, minimum: Int, outside: Int) -> Bool {
  remainder = outside + ruling.replies - ruling.subgroups.sum(it => published_in(it))
  every subgroup in ruling.subgroups {
    uncovered = remainder - (subgroup.replies - published_in(subgroup))
    if subgroup.verdict is :shielding {
      0 < uncovered < minimum and needs_each_shield(subgroup, minimum, uncovered)
    } else {
      needs_each_shield(subgroup, minimum, 0)
    }
  }
}

// How many of a team's replies are in a published figure, whether its own or one further down.
pub spec fn published_in(ruling: Ruling) -> Int {
  if ruling.verdict is :published {
    ruling.replies
  } else {
    ruling.subgroups.sum(it => published_in(it))
  }
}
