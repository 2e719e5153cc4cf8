// README.md's rule for "is" and "are", tried on every sentence that has either.
import random
import ./description { describe }
import ./explanations { explain_problem }
import ./pieces { plain }
import ../rules/exploring { explore }
import ../rules/nesting { Id }
import ../rules/problems { find_problems }
import ../rules/random_worlds { random_world }
import ../rules/thing { Thing }
import ../rules/world { World, player }

// Ways to begin a name, and whether the name is then plural if its noun ends in "s".
const beginnings: List<(Text, Bool)> = [
  ("", true),
  ("some ", true),
  ("the ", true),
  ("your ", true),
  ("a ", false),
  ("an odd ", false),
  (" a\u{a0}", false),
  ("a curfew ", false),
  ("a dozenth ", false),
  ("a few ", true),
  ("a very few, odd ", true),
  ("a great many ", true),
  ("a dozen ", true),
  ("a half-dozen ", true),
  ("an even Hundred ", true),
  ("a thousand ", true),
]

// Renames everything, and returns the things that now have plural names.
fn give_numbers(edit world: World, edit rng: random.Rng) -> List<Id> {
  var plural = List<Id>()
  for id in world.ids.filter(id => id != player) {
    (beginning, can_be_plural) = beginnings[rng.below(beginnings.size)]
    ends_in_s = rng.below(3) > 0
    noun = if ends_in_s { "bellows" } else { "pump" }
    world.replace(id, Thing { ..world.at(id), name: "{beginning}{noun}" })
    if can_be_plural and ends_in_s { plural.push(id) }
  }

  plural
}

test "every is and are agrees with its subject" (seed: u64) {
  var world = random_world(seed), rng = random.new(seed)
  plural = give_numbers(edit world, edit rng)
  problems = find_problems(explore(world)).map(problem => explain_problem(world, problem))
  for said in describe(world).paragraphs.flat_map(it => it) + problems {
    text = plain(said)
    if ["You ", "It ", "There "].any(subject => text.starts_with(subject)) { continue }
    if not text.contains(" is ") and not text.contains(" are ") { continue }

    // In a sentence such as "On the desk is a lamp", the first thing is only the place.
    named = said.filter_map(piece => piece.thing)
    subjects = if ["In ", "On ", "Under "].any(it => text.starts_with(it)) {
      named[1..]
    } else {
      named[..]
    }

    is_way_out = text.starts_with("The way out ")
    is_plural = not is_way_out and (subjects.size > 1 or plural.has(subjects[0]))
    expect text.contains(if is_plural { " are " } else { " is " })
  }
}
