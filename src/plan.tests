import codec
import ./shelf { put, rebranding, settle }

fn names_in(plan: Plan) -> List<Text> { plan.steps.map(step => step.name) }

test "the plan goes from the inside out, and says which files need an edit" {
  plan = make(rebranding())
  expect plan.is_complete and names_in(plan) == ["badge.svg", "header.html", "about.html"]
  expect plan.steps.map(step => step.needs_edit) == [true, true, false]
  expect not plan.steps.any(step => step.in_cycle)
}

test "an asset comes before one that holds an earlier, smaller version of it" {
  var state = rebranding()
  put(edit state, "badge.svg", "<svg>logo.png {"padding ".repeat(50)}</svg>")
  expect not make(state).is_complete
  settle(edit state)
  expect names_in(make(state)) == ["badge.svg", "header.html", "about.html"]
}

test "an embedded file comes before its container, even if it references that" {
  var state = rebranding()
  part = "<a href=a.html>logo.png</a>"
  put(edit state, "z.html", part)
  put(edit state, "a.html", codec.base64(part))
  settle(edit state)
  expect make(state).steps.filter(step => step.in_cycle).map(step => step.name)
    == ["z.html", "a.html"]
}

test "an empty store has an empty plan" {
  expect make(State {}) == Plan { is_complete: true, steps: [] }
}
