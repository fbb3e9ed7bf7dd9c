// Runs random requests on the server and on the model, and compares all that each member sees.
import keys { KeyChecks, Keys }
import random { Rng }
import server/scenarios
import /src/scene { test_keys, with_server }
import ./draws
import ./requests { Trial }
import ./views

with scenarios
with Keys, KeyChecks = test_keys()

type Move = everyday_request | bequeath | change_limit | tighten_limit | correct_size

data Plan {
  allowances: List<Int>,
  first_limit: Int? = none,
  steps: Int,
  moves: List<(Move, Int)>,  // Each has its weight.
  pages_every: Int? = none,  // How often, in steps, to read the lists in short pages too.
}

// A test expects enough of what it's about, or else its steps would test little.
data Tally { passed_on_by_limits: Int = 0, refused_sizes: Int = 0, rescued_by_sizes: Int = 0 }

fn run(plan: Plan, seed: Int) -> Tally {
  var rng = random.new(seed), trial = Trial(plan.allowances), tally = Tally {}
  members = trial.people.size
  for who in 0..members {
    trial.add_album(who)
    if plan.first_limit is some(limit) { _ = trial.set_limit(who, limit) }
  }

  for step in 0..plan.steps {
    trial.model.step = step
    make_move(edit trial, draws.draw(edit rng, plan.moves), edit rng, edit tally)
    trial.model.settle()
    for who, person in trial.people { views.compare_holdings(trial.model, who, person) }
    if plan.pages_every is some(period) and step % period == 0 {
      (who, limit, uploader) = (rng.below(members), 1 + rng.below(3), rng.below(members))
      views.compare_pages(trial.model, who, trial.people[who], limit, uploader)
    }
  }

  tally
}

fn make_move(edit trial: Trial, move: Move, edit rng: Rng, edit tally: Tally) {
  match move {
    :bequeath => draws.bequeath(edit trial, edit rng)
    :tighten_limit => draws.tighten_limit(edit trial, edit rng)
    :change_limit => {
      before = views.saves_and_risks(trial.model, trial.people)
      tally.passed_on_by_limits += draws.change_limit(edit trial, edit rng)
      _ = views.expect_no_harm_since(before, trial.model, trial.people)
    }
    :correct_size if not trial.model.photos.is_empty() => {
      before = views.saves_and_risks(trial.model, trial.people)
      if not draws.correct_size(edit trial, edit rng) { tally.refused_sizes += 1 }
      tally.rescued_by_sizes += views.expect_no_harm_since(before, trial.model, trial.people)
    }
    :everyday_request | :correct_size => draws.everyday_request(edit trial, edit rng)
  }
}

test "the server agrees with a plain model" {
  set_time_limit(5m)
  seed = each(0..8)
  plan = Plan {
    allowances: [3, 5, 7, 9],
    steps: 200,
    moves: [(:everyday_request, 1)],
    pages_every: 2,
  }

  with_server(() => { _ = run(plan, seed) })
}

// Everyday requests seldom leave anyone with much that's inherited, so this adds more of that.
test "the server agrees with the model when members limit what they inherit" {
  set_time_limit(5m)
  seed = each(0..6)
  plan = Plan {
    allowances: [15, 25, 35, 45],
    steps: 120,
    moves: [(:bequeath, 1), (:change_limit, 1), (:everyday_request, 1)],
  }

  with_server(() => { expect run(plan, seed).passed_on_by_limits >= 5 })
}

test "the server agrees with the model when the operator corrects sizes" {
  set_time_limit(5m)
  seed = each(0..4)
  plan = Plan {
    allowances: [6, 8, 10, 12],
    first_limit: 2,  // So that photos often wait in grace.
    steps: 120,
    moves: [(:bequeath, 3), (:tighten_limit, 2), (:correct_size, 4), (:everyday_request, 1)],
    pages_every: 10,
  }

  with_server(() => {
    tally = run(plan, seed)
    expect tally.refused_sizes >= 2 and tally.rescued_by_sizes >= 2
  })
}
