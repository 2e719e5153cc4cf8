import json
import ./rules/exploring { explore }
import ./rules/problems { find_problems }

test "only the smuggler's story has problems" (example: Example) {
  expect find_problems(explore(example.story().start)).size
    == if example == :smuggler { 2 } else { 0 }
}

test "an example reads back from a file as it was" (example: Example) {
  expect json.try_decode<Story>(json.encode(example.story())) == example.story()
}

test "the one thing that starts unlit is the conjuror's lantern" (example: Example) {
  expect example.story().start.things.values().filter(it => it.is_unlit()).map(it => it.name)
    == if example == :conjuror { ["lantern"] } else { [] }
}
