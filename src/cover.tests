import ./helpers { describe }

const stack: List<List<Name>> = [["Dee", "Eve", "Fay"], ["Ann", "Bo"]]

test "with nobody absent, the top layer that applies gives both, whatever the policy" {
  policy = each(Policy.all)
  expect describe(choose(stack, [], policy)) == "Dee/Eve"
  expect describe(choose([[], ["Ann", "Bo"]], [], policy)) == "Ann/Bo"
  expect describe(choose([[], []], [], policy)) == "no_rotation"
}

test "the backup is the next different person, even from the layer below" {
  policy = each(Policy.all)
  expect describe(choose([["Ann", "Ann", "Bo"]], [], policy)) == "Ann/Bo"
  expect describe(choose([["Ann"], ["Ann", "Bo"]], [], policy)) == "Ann/Bo"
  expect describe(choose([["Ann"], ["Ann"]], [], policy)) == "Ann"
}

test "next_in_rotation moves everyone up, and then goes down a layer" {
  expect describe(choose(stack, ["Dee"], :next_in_rotation)) == "Eve/Fay"
  expect describe(choose(stack, ["Eve"], :next_in_rotation)) == "Dee/Fay"
  expect describe(choose(stack, ["Dee", "Eve"], :next_in_rotation)) == "Fay/Ann"
}

test "layer_below fills just the empty place from below, and then from the top layer" {
  expect describe(choose(stack, ["Dee"], :layer_below)) == "Ann/Eve"
  expect describe(choose(stack, ["Eve"], :layer_below)) == "Dee/Ann"
  expect describe(choose(stack, ["Dee", "Ann"], :layer_below)) == "Bo/Eve"
  expect describe(choose(stack, ["Dee", "Ann", "Bo"], :layer_below)) == "Eve/Fay"
}

test "under layer_below, a backup who is next in the layer below moves up" {
  expect describe(choose([["Dee", "Eve"], ["Eve", "Ann"]], ["Dee"], :layer_below)) == "Eve/Ann"
}

test "backup_only calls nobody in" {
  expect describe(choose(stack, ["Dee"], :backup_only)) == "Eve"
  expect describe(choose(stack, ["Eve"], :backup_only)) == "Dee"
  expect describe(choose(stack, ["Dee", "Eve"], :backup_only)) == "all_absent"
}

test "there's a gap when everyone is absent" {
  everyone: List<Name> = ["Ann", "Bo", "Dee", "Eve", "Fay"]
  expect describe(choose(stack, everyone, each(Policy.all))) == "all_absent"
}
