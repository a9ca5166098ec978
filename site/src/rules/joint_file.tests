import ./fixtures { east, slot_at, west }
import ./route { Route }

// A file as the page first wrote it. Later versions have to go on reading it.
const saved: Str = embed "saved_joint.json"

fn flaw_in(text: Str) -> Flaw? {
  _ = read_joint(text) catch flaw { return flaw }
  none
}

fn flaw_after(from: Str, to: Str) -> Flaw? { flaw_in(saved.replace(from, to)) }

fn with_provisional(slots: Str) -> Text {
  saved.replace(`"wear":`, "\"provisional\":[{slots}],\"wear\":")
}

test "a saved file is read in full" {
  joint = read_joint(saved)
  expect joint.live_ends.keys() == [west(12)] and joint.length_of(west(1)) == 3
  expect joint.splices[slot_at(1)].left == west(2) and joint.splices[slot_at(1)].is_kept()
  added = `"provisional":[],"existing":[],"opened":[],"wear":`
  expect json.equals(json.encode(joint), saved.replace(`"wear":`, added))
}

test "a file still opens after another program has laid it out" {
  expect read_joint(json.pretty(saved).replace("0.050", "0.05")) == read_joint(saved)
}

test "a file is refused if any one key is misspelled" {
  for at in 0..saved.size {
    if saved.bytes[at..].starts_with(`":`) {
      expect flaw_in("{saved[..at]}x{saved[at..]}") == :damaged
    }
  }
}

test "a file is refused if a part is left out, or null" {
  key = each("settings", "cables", "live_ends", "routes", "splices", "wear")
  var tree = json.parse(saved).tree()
  expect tree.remove(key) is not none and flaw_in(tree.json()) == :damaged
  expect tree.put(key, :null) and flaw_in(tree.json()) == :damaged
}

test "a file is refused if it has what no form would let in" {
  expect flaw_after(`"East"`, `" WEST"`) == :same_name(" WEST")
  expect flaw_after(`"Ring"`, `"trunk"`) == :same_name("trunk")
  expect flaw_after(each(`"East"`, `"Ring"`), `" "`) == :unnamed
  expect flaw_after(`"position":2`, `"position":12`) is none
  expect flaw_after(`"position":2`, `"position":13`) == :past_its_tray(slot_at(13))
  expect flaw_after(`"position":2`, `"position":1`) == :damaged
  expect flaw_after(`,"least_length":60`, "") == :damaged
  expect flaw_after(`"routes":`, `"live_ends":[],"routes":`) == :damaged
  expect flaw_after(`"wear":[`, `"wear":[[{"cable":2,"number":13},{"cut":4}],`)
    == :no_such_strand(east(13))
}

test "a file is refused if a splice's log couldn't have led to it" {
  (from, to) = each(
    (`"from":{"cable":1,"number":1}`, `"from":{"cable":1,"number":5}`),
    (`"from":{"cable":2,"number":3}`, `"from":{"cable":2,"number":13}`),
    (`"from":{"cable":2,"number":3}`, `"from":{"cable":9,"number":3}`),
    (`"from":{"cable":2,"number":3}`, `"from":{"cable":1,"number":5}`),
    (`"from":{"cable":2,"number":3}`, `"from":{"cable":2,"number":4}`),
    (`"to":{"cable":2,"number":4}`, `"to":{"cable":2,"number":5}`),
    (`"loss":0.200`, `"loss":0.020`),
    (`"loss":0.200,`, ""),
    (`{"fused":0.300},`, ""),
    (`"broke_at":3,`, ""),
    (`[{"cable":1,"number":2},{"cut":4}]`, `[{"cable":1,"number":6},{"cut":4}]`),
  )

  expect flaw_after(from, to) is some(:wrong_history(_))
}

test "a file is refused if a strand is longer than its log says that it broke" {
  expect flaw_after(`"broke_at":3`, `"broke_at":300`) == :wrong_history(slot_at(1))
}

test "a route can be added to a file's joint, whatever its routes' ids" {
  var joint = read_joint(
    saved.replace(
      `"routes":[`,
      `"routes":[[9223372036854775807,{"name":"Last","allowance":0.1,"layout":"series"}],`,
    )
  )
  joint.add_route(Route { name: "Spur", allowance: 0.1, layout: :parallel })
  expect joint.routes.size == 4
}

test "a file is refused if it keeps a splice out of service that no redo is due for" {
  position = each(1, 2, 3)
  expect flaw_in(with_provisional("\{\"tray\":1,\"position\":{position}}"))
    == :not_provisional(slot_at(position))
}
