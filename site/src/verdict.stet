// Says whether every village is reached in time and has its votes back, and lists what's wrong.
import icons { Icon }
import ./focus
import ./problems { Problem }
import ./rules/deliveries { Delivery }
import ./state
import ./words

pub view Verdict() {
  live found = problems.list(state.plan, state.outings, state.deliveries, state.collections)
  live unserved = state.deliveries.filter(delivery => delivery.fate is not :in_time(_))
  live total = state.deliveries.size
  live back = state.collections.count(collection => collection.fate is :in_time(_, _))

  <section class="verdict" aria-label="Verdict">
    <hgroup role="status">
      if @total == 0 {
        <h2>"No villages yet"</h2>
        <p>"Add the landings and villages under River."</p>
      } else {
        <h2>
          "{@total - @unserved.size} of {@total.with_noun("village", "villages")} reached in time"
        </h2>
        <p>{stakes(@unserved)}</p>
      }
    </hgroup>
    <div class="tally" aria-hidden="true">
      for delivery in state.deliveries { <span data-fate={fate_name(delivery)}></span> }
    </div>
    if not state.collections.is_empty() {
      <p class="votes-back" role="status">
        "Votes back in time from {@back} of {@total.with_noun("village", "villages")}"
      </p>
    }
    if @found.is_empty() and @total > 0 {
      <p class="all-clear">
        <Icon name={icons.circle_check}/>
        if state.plan.season.brings_votes_home() {
          "Every village has its equipment, all the votes are back in time, and every boat gets home."
        } else {
          "Every village has its equipment, and every boat gets home."
        }
      </p>
    }
    <ul class="problems">
      for i, problem in @found key i { <ProblemRow problem={problem}/> }
    </ul>
  </section>
}

fn stakes(unserved: [Delivery]) -> Text {
  count = unserved.sum(delivery => Int(state.plan.river.landing(delivery.place).voters else 0))
  day = words.day_name(state.plan.season.voting_day)
  if count == 0 { return "Everyone can vote on {day}." }
  "{words.voters(count)} would have no ballot box when {day} begins."
}

pub fn fate_name(delivery: Delivery) -> Literal {
  match delivery.fate {
    :in_time(_) => "in-time"
    :late(_) => "late"
    :missing => "missing"
  }
}

view ProblemRow(problem: Problem) {
  fn show_cause() {
    match problem.cause {
      :trip(id) => focus.show_trip(id)
      :village(place) => focus.show_delivery(place)
      :votes(place) => focus.show_collection(place)
    }
  }

  <li>
    <button class="plain" data-kind={problem.kind.name} on.click={show_cause()}>
      match problem.kind {
        :boat => <Icon name={icons.anchor}/>
        :late => <Icon name={icons.clock_alert}/>
        :missing => <Icon name={icons.package_x}/>
        :votes => <Icon name={icons.vote}/>
      }
      <span><strong>{problem.title}</strong> <small>{problem.detail}</small></span>
      <Icon name={icons.chevron_right}/>
    </button>
  </li>
}
