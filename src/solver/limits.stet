// The limits on a chain's length, and on the work of solving a survey.
part of solver

// These keep one vessel from tying up the server. Real surveys come nowhere near them. A carry can
// use a chain's measurements several times each, and `uses` keeps the result small enough to show.
pub data Limits { chain: Int = 64, uses: Int = 1000, work: Int = 30_000 }

// A stored survey has to stay readable, even if this version finds longer chains in it than the one
// that accepted it.
pub const no_limits: Limits = Limits {
  chain: Int.max_value(),
  uses: Int.max_value(),
  work: Int.max_value(),
}

fn check_work(work: Int, max_work: Int) {
  if work > max_work {
    fail error.conflict("The survey's history is too intricate to work out.", code: "quota")
  }
}

fn check_uses(length: Int, max_uses: Int) {
  if length > max_uses {
    fail error.conflict(
      "A chain can use its measurements {max_uses} times.",
      code: "chain_too_long",
    )
  }
}

fn Solution.check_chains(self, limits: Limits) {
  var known = Map<Part, Set<Part>>()
  for id, place in @places {
    longest = @pose_length(id) else place.position?.length else continue
    if longest > limits.chain and @longest_branch(both_parts(id), edit known).size > limits.chain {
      fail error.conflict("A chain can have {limits.chain} measurements.", code: "chain_too_long")
    }

    // The links that aren't in use are shown too, if they clash.
    for link in place.links {
      if @length_by(link) is some(length) { check_uses(length, limits.uses) }
    }
  }

  // A fit's length is only that of its longest branch, but a chain shows them all, and every point.
  for item in 0..@proposals.size {
    shown =
      @chain(item).values().sum(link => if link.origin is :points(ids) { 1 + ids.size } else { 1 })
    check_uses(shown, limits.uses)
  }
}

// Returns the steps of whichever of these parts has the most, each once however often it's used.
// The chains of a mount that carried something aren't branches, so they add to its steps.
fn Solution.longest_branch(self, ends: [Part], edit known: Map<Part, Set<Part>>) -> Set<Part> {
  var longest = Set<Part>()
  for end in ends {
    place = @places[end.place]
    if end.aspect == :direction and place.is_fixed_at_once() { continue }
    link = place.fix(end.aspect)?.link else continue
    if not known.has(end) {
      // allow(may-not-terminate): each part needs only shorter chains, and `locate` limits those.
      var steps = @longest_branch(Link { ..link, carries: [] }.needs(), edit known)
      for id in link.carries.flat_map(carry => [carry.from, carry.to]) {
        steps.add_all(@longest_branch(both_parts(id), edit known))
      }

      steps.add(end)
      known[end] = steps
    }

    if known[end].size > longest.size { longest = known[end] }
  }

  longest
}
