import runs
import ./samples {
  answers, at, lean_and_rich, near_and_far, planner_with, plant_action, reasons, sample_district,
  wind_down_actions, with_plant_actions,
}
import ./scenes { Scene, SlowSpell }

test "plant actions fire once for districts whose gas leaves together" {
  runs.keeping(() => {
    plan = with_plant_actions(near_and_far()).plan(lean_and_rich([5, 6], [], 12), at(0h))
    expect answers(plan) == [("start", 3h + 44m, "far near"), ("open", 4h + 14m, "far near")]
    expect "{Trouble.late(plan.steps[0])}" == "it's too late to start for far, near"
  })
}

test "a district with its own actions stays out of an episode" {
  runs.keeping(() => {
    var planner = with_plant_actions(near_and_far())
    planner.add(
      Action { ..plant_action("boost", :lower, "bypass", 10m, 5m), district: "near" },
      _ => {},
    )
    expect answers(planner.plan(lean_and_rich([5, 6], [], 12), at(0h)))
      == [("start", 3h + 44m, "far"), ("open", 4h + 14m, "far"), ("boost", 4h + 49m, "near")]
  })
}

test "a crossing can join until the instant that an episode's last gas leaves" {
  runs.keeping(() => {
    forecast = lean_and_rich([5], [], 12)
    expect answers(with_plant_actions(near_and_far(10_188)).plan(forecast, at(0h)))
      == [("start", 3h + 14m, "far near"), ("open", 3h + 44m, "far near")]
    expect answers(with_plant_actions(near_and_far(10_190)).plan(forecast, at(0h))) == [
      ("start", 3h + 13m + 59s, "far"),
      ("open", 3h + 43m + 59s, "far"),
      ("start", 4h + 14m, "near"),
      ("open", 4h + 44m, "near"),
    ]
  })
}

test "a crossing that's too late is left out of an episode, which answers the rest" {
  runs.keeping(() => {
    (planner, forecast) = (with_plant_actions(near_and_far()), lean_and_rich([5, 6], [], 12))
    (plan, misses) = planner.plan_what_fits(forecast, at(4h))
    expect answers(plan) == [("start", 4h + 14m, "near"), ("open", 4h + 44m, "near")]
    expect reasons(misses) == [("far", :too_late)]

    (later_plan, later_misses) = planner.plan_what_fits(forecast, at(6h))
    expect later_plan.steps == []
    expect reasons(later_misses) == [("far", :too_late), ("near", :too_late)]
  })
}

// The plant only opens the valve, which "mid" has its own use for. It's half as far away as "far".
fn with_boost(boost_lead: Span) -> Planner {
  actions: List<Action> = [
    plant_action("open", :lower, "valve", 15m, 5m),
    Action { ..plant_action("boost", :lower, "valve", boost_lead, 5m), district: "mid" },
  ]

  planner_with(
    near_and_far(10_188) + [sample_district("mid", 5_094)],
    actions + wind_down_actions(),
  )
}

test "a crossing that's too late by itself takes no other with it" {
  runs.keeping(() => {
    (plan, misses) = with_boost(15m).plan_what_fits(lean_and_rich([5, 6], [], 12), at(4h + 10m))
    expect reasons(misses) == [("far", :too_late)]
    expect answers(plan) == [
      ("boost", 4h + 14m, "mid"),
      ("open", 4h + 44m, "near"),
      ("close", 7h, ""),
      ("stop", 7h + 6m, ""),
    ]
  })
}

test "if only a clash loses an episode's first crossing, the rest are tried in its place" {
  runs.keeping(() => {
    (plan, misses) = with_boost(45m).plan_what_fits(lean_and_rich([5, 6], [], 12), at(3h + 40m))
    expect reasons(misses) == [("far", :too_late), ("near", :too_late)]
    expect answers(plan)[0] == ("boost", 3h + 44m, "mid")
  })
}

test "a crossing with an unknown delay is a miss, and begins no episode" {
  runs.keeping(() => {
    planner = with_plant_actions(near_and_far(15_000))
    (plan, misses) = planner.plan_what_fits(lean_and_rich([1, 2], [], 12), at(0h))
    expect answers(plan) == [("start", 14m, "near"), ("open", 44m, "near")]
    expect reasons(misses) == [("far", :forecast_starts_too_late)]
  })
}

fn is_shared(spell: SlowSpell) -> Bool { spell.actions.any(action => action.district is none) }

fn slow_episodes(spells: [SlowSpell], now: Moment, grace: Span) -> List<List<SlowSpell>> {
  can_share =
    spells.filter(spell => is_shared(spell) and fits([spell], slow_steps([spell], grace, []), now))
  var episodes = List<List<SlowSpell>>()
  for i, spell in spells {
    if can_share.has(spell)
        and episodes.find_last_where(other => can_share.has(other[0])) is some(latest) {
      first = episodes[latest][0]
      since = spells[(spells.find(first) else panic("it's one of them"))..=i]
      if since.all(other => other.crossing.limit == first.crossing.limit)
          and episodes[latest].any(member => spell.begins_leaving <= member.has_left)
          and (spell.opposite_has_left else at(0h)) <= first.begins_leaving {
        episodes[latest].push(spell)
        continue
      }
    }

    episodes.push([spell])
  }

  episodes
}

// Gives each action the last time that suits all the steps of later episodes.
fn slow_steps(episode: [SlowSpell], grace: Span, later: [Step]) -> List<Step> {
  (crossing, actions) = (episode[0].crossing, episode[0].actions)
  joined = episode[1..].map(spell => spell.crossing)
  var own = List<Step>()
  for action in reverse actions {
    var fires_at = episode[0].begins_leaving - action.lead - grace
    for next in own {
      fires_at = min(fires_at, next.fires_at + next.action.lead - action.lead)
    }

    for next in own + later {
      would_undo = next.crossing.limit != crossing.limit
        and actions.any(other => other.equipment == next.action.equipment)
      if would_undo or next.action.equipment == action.equipment {
        fires_at = min(fires_at, next.fires_at - action.duration - grace)
      }
    }

    own.push(Step { action, crossing, joined, fires_at, grace })
  }

  own
}

fn fits(episode: [SlowSpell], steps: [Step], now: Moment) -> Bool {
  steps.all(step => {
    takes_effect = step.fires_at + step.grace + step.action.lead
    step.fires_at >= now
      and episode.all(member => takes_effect >= (member.opposite_has_left else now))
  })
}

test "episodes and their misses agree with a slow model" (scene: Scene) {
  (now, grace, spells) = (scene.now(), scene.grace(), scene.spells())
  var steps = List<Step>(), too_late = Set<Crossing>()
  known = spells.filter(spell => spell.crossing.delay is not none)
  for episode in reverse slow_episodes(known, now, grace) {
    for i, spell in episode {
      own = slow_steps(episode[i..], grace, steps)
      if fits(episode[i..], own, now) {
        steps.append(own)
        break
      }

      too_late.add(spell.crossing)
    }
  }

  runs.keeping(() => {
    (plan, misses) = scene.planner().plan_what_fits(scene.forecast(), now, grace)
    expect plan.steps == steps.reversed().sorted_by(step => step.fires_at)
    expect Set.of(misses.filter(miss => miss.reason is :too_late).map(miss => miss.crossing))
      == too_late
    for spell in spells {
      expect plan.steps.count(step => step.crossings().has(spell.crossing))
        == if misses.any(miss => miss.crossing == spell.crossing) { 0 } else { spell.actions.size }
    }

    expect misses.size + Set.of(plan.steps.flat_map(step => step.crossings())).size == spells.size
  })
}

// There's one lean spell, so no opposite gas can make a difference.
test "districts that couldn't be answered even alone make no difference to the others" (
  scene: Scene,
) {
  (forecast, grace) = (lean_and_rich([5, 6], [], 12), scene.grace())
  now = at(2h + 20m * each(0..8))
  runs.keeping(() => {
    answerable = scene.districts().filter(district => {
      not scene.planner_for([district]).plan_what_fits(forecast, now, grace).0.steps.is_empty()
    })

    expect scene.planner().plan_what_fits(forecast, now, grace).0.steps
      == scene.planner_for(answerable).plan_what_fits(forecast, now, grace).0.steps
  })
}
