import json { Json }
import twoway { Step, TwoWayMap, reverse_steps }
import ./helpers/samples { Codes, Guest, Seat, three_codes }

data Pending is Json { plan: List<Step<Text, Int>> }

fn pending_with_each_kind() -> Pending {
  Pending { plan: three_codes().plan_to(Codes.of_pairs([("bob", 1), ("cyril", 3), ("eve", 2)])) }
}

test "a plan in a record is saved and read back" {
  odd_keys = Codes.of_pairs([(`"ann"`, 1), ("bob\nand\\cy", 2)])
  pending = each(
    pending_with_each_kind(),
    Pending { plan: [] },
    Pending { plan: Codes.new().plan_to(odd_keys) },
  )
  expect json.decode<Pending>(json.encode(pending)) == pending
}

// Users keep these, so they mustn't change.
test "each kind of step is saved in the form that README.md shows" {
  expect pending_with_each_kind().plan.map(step => json.encode(step)) == [
    `{"drop":["ann",1]}`,
    `{"rename":[3,"cy","cyril"]}`,
    `{"move":["bob",2,1]}`,
    `{"add":["eve",2]}`,
  ]
}

test "a rename is saved with its right key first, even if both sides are text" {
  seats = TwoWayMap<Text, Text>.of_pairs([("ann", "A1")])
  plan = seats.plan_to(TwoWayMap.of_pairs([("amy", "A1")]))
  expect json.encode(plan) == `[{"rename":["A1","ann","amy"]}]`
  expect json.encode(reverse_steps(plan)) == `[{"rename":["A1","amy","ann"]}]`
}

test "a step of an unknown kind, or with a key missing or too many, fails to be read" {
  damaged = each(
    `"swap":["bob",2,1]`,
    `"move":[2,1]`,
    `"move":["bob",1]`,
    `"move":["bob",2]`,
    `"move":["bob",2,null]`,
    `"move":["bob",2,1,0]`,
  )
  text = json.encode(pending_with_each_kind()).replace(`"move":["bob",2,1]`, damaged)
  expect json.decode<Pending>(text) fails json.Error { .. }
}

type Price = Decimal(2)

data Plans is Json {
  codes: List<Step<Text, Int>>,
  seating: List<Step<Guest, Seat>>,
  optional: List<Step<Int?, Text?>>,
  prices: List<Step<(List<u8>, Bool), Price>>,
}

test "any steps read back as they were, whatever their keys" (plans: Plans) {
  expect json.decode<Plans>(json.encode(plans)) == plans
}

test "a key that's missing isn't taken for none" {
  expect json.decode<Step<Int, Int?>>(`{"move":[1,2,null]}`) == :move(1, 2, none)
  expect json.decode<Step<Int, Int?>>(`{"move":[1,2]}`) fails json.Error { .. }
}
