// What the tests in hall/ share. Each file there has the days for one part of the hall.
import ./clock { ClockTime }
import ./fixtures { minute_of }

// The positions of the small plan's rules.
const early = 0
const late = 1

fn play_rule(plan: Plan, rule: Int) -> Day {
  play(plan, plan.rules[rule], visitors.invent(plan, 1, 1))
}

fn Event.time(self) -> Text { "{ClockTime { minute: @at }}" }

fn Day.shot_times(self) -> List<Text> {
  @events.filter(event => event.action is :vaccinated(_, _)).map(event => event.time())
}

fn Day.refusals(self) -> List<Refusal> {
  @events.filter_map(event => if event.action is :turned_away(_, why) { some(why) } else { none })
}

fn Day.calls(self) -> Int { @events.count(event => event.action is :called(_, _, _)) }

fn Day.openings(self) -> List<Text> {
  @events.filter(event => event.action is :opened(_, _)).map(event => event.time())
}

// A walk-in whom the plan doesn't expect, and who is otherwise like the crowd's first visitor.
fn walk_in(crowd: Crowd, number: Int, time: Str) -> Visitor {
  Visitor { ..crowd.visitors[0], number, origin: :walk_in, arrives_at: minute_of(time) }
}
