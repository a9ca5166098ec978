import ./fixtures { east, ring, run_of, slot_at, west }
import ./route { Route }
import ./splice { Existing }

// A file as the page first wrote it. Later versions have to go on reading it.
const saved: Str = embed "saved_joint.json"

fn flaw_in(text: Str) -> Flaw? {
  _ = read_joint(text) catch flaw { return flaw }
  none
}

fn flaw_after(from: Str, to: Str) -> Flaw? { flaw_in(saved.replace(from, to)) }

fn with_provisional(slots: Str) -> Text {
  saved.replace(`"wear":`, "\"provisional\":[{slots}],\"wear\":")
}

test "a saved file is read in full" {
  joint = read_joint(saved)
  expect joint.live_ends.keys() == [west(12)] and joint.length_of(west(1)) == 3
  expect joint.splices[slot_at(1)].left == west(2) and joint.splices[slot_at(1)].is_kept()
  added = `"provisional":[],"existing":[],"opened":[],"wear":`
  expect json.equals(json.encode(joint), saved.replace(`"wear":`, added))
}

test "a file still opens after another program has laid it out" {
  expect read_joint(json.pretty(saved).replace("0.050", "0.05")) == read_joint(saved)
}

test "a file is refused if any one key is misspelled" {
  for at in 0..saved.size {
    if saved.bytes[at..].starts_with(`":`) {
      expect flaw_in("{saved[..at]}x{saved[at..]}") == :damaged
    }
  }
}

test "a file is refused if a part is left out, or null" {
  key = each("settings", "cables", "live_ends", "routes", "splices", "wear")
  var tree = json.parse(saved).tree()
  expect tree.remove(key) is not none and flaw_in(tree.json()) == :damaged
  expect tree.put(key, :null) and flaw_in(tree.json()) == :damaged
}

test "a file is refused if it has what no form would let in" {
  expect flaw_after(`"East"`, `" WEST"`) == :same_name(" WEST")
  expect flaw_after(`"Ring"`, `"trunk"`) == :same_name("trunk")
  expect flaw_after(each(`"East"`, `"Ring"`), `" "`) == :unnamed
  expect flaw_after(`"position":2`, `"position":12`) is none
  expect flaw_after(`"position":2`, `"position":13`) == :past_its_tray(slot_at(13))
  expect flaw_after(`"position":2`, `"position":1`) == :damaged
  expect flaw_after(`,"least_length":60`, "") == :damaged
  expect flaw_after(`"routes":`, `"live_ends":[],"routes":`) == :damaged
  expect flaw_after(`"wear":[`, `"wear":[[{"cable":2,"number":13},{"cut":4}],`)
    == :no_such_strand(east(13))
}

test "a file is refused if a splice's log couldn't have led to it" {
  (from, to) = each(
    (`"from":{"cable":1,"number":1}`, `"from":{"cable":1,"number":5}`),
    (`"from":{"cable":2,"number":3}`, `"from":{"cable":2,"number":13}`),
    (`"from":{"cable":2,"number":3}`, `"from":{"cable":9,"number":3}`),
    (`"from":{"cable":2,"number":3}`, `"from":{"cable":1,"number":5}`),
    (`"from":{"cable":2,"number":3}`, `"from":{"cable":2,"number":4}`),
    (`"to":{"cable":2,"number":4}`, `"to":{"cable":2,"number":5}`),
    (`"loss":0.200`, `"loss":0.020`),
    (`"loss":0.200,`, ""),
    (`{"fused":0.300},`, ""),
    (`"broke_at":3,`, ""),
    (`[{"cable":1,"number":2},{"cut":4}]`, `[{"cable":1,"number":6},{"cut":4}]`),
  )

  expect flaw_after(from, to) is some(:wrong_history(_))
}

test "a file is refused if a strand is longer than its log says that it broke" {
  expect flaw_after(`"broke_at":3`, `"broke_at":300`) == :wrong_history(slot_at(1))
}

test "a route can be added to a file's joint, whatever its routes' ids" {
  var joint = read_joint(
    saved.replace(
      `"routes":[`,
      `"routes":[[9223372036854775807,{"name":"Last","allowance":0.1,"layout":"series"}],`,
    )
  )
  joint.add_route(Route { name: "Spur", allowance: 0.1, layout: :parallel })
  expect joint.routes.size == 4
}

test "a file is refused if it keeps a splice out of service that no redo is due for" {
  position = each(1, 2, 3)
  expect flaw_in(with_provisional("\{\"tray\":1,\"position\":{position}}"))
    == :not_provisional(slot_at(position))
}

fn change_text(from: Str, to: Str) -> Text { "\{\"rerouted\":[\"{from}\",\"{to}\"]}" }

test "a file is refused if it logs a change of route that no form would have" {
  var joint = read_joint(saved)
  joint.reroute([slot_at(1)], ring)
  (text, change) = (json.encode(joint), change_text("Trunk", "Ring"))
  renamed = change_text("Old trunk", "Old ring")
  expect text.contains(change) and flaw_in(text.replace(change, renamed)) is none

  (from, to) = each((" ", "Ring"), ("Trunk", ""), ("RING", "Ring"))
  expect flaw_in(text.replace(change, change_text(from, to))) == :wrong_history(slot_at(1))
  expect flaw_in(text.replace(`"log":[`, "\"log\":[{change},")) == :wrong_history(slot_at(1))
}

fn pair_text(left: End, right: End) -> Text { json.encode(Existing { left, right }) }

// West #3 waits for the existing splice in slot 5, slot 6 has another, and slot 7 has been opened.
fn with_existing() -> Text {
  var joint = read_joint(saved)
  joint.enter_existing(run_of(west(3), east(8), slot_at(5)))
  joint.enter_existing(run_of(west(9), east(9), slot_at(6)))
  joint.enter_existing(run_of(west(10), east(4), slot_at(7)))
  joint.open_existing(slot_at(7), true)
  json.encode(joint)
}

test "a file is refused if an existing splice has a strand that no form would let it have" {
  text = with_existing()
  expect flaw_in(text.replace(pair_text(west(9), east(9)), pair_text(west(8), east(9)))) is none

  // In another, opened, joined, broken, live, missing, and on both sides.
  strand = each(west(3), west(10), west(2), west(1), west(12), west(13), east(9))
  expect flaw_in(text.replace(pair_text(west(9), east(9)), pair_text(strand, east(9)))) == :damaged
}

test "a file is refused if an existing splice's slot is taken, or isn't in its tray" {
  text = with_existing()
  expect flaw_in(text.replace(`"position":6`, each(`"position":2`, `"position":5`))) == :damaged
  expect flaw_in(text.replace(each(`"position":6`, `"position":7`), `"position":13`))
    == :past_its_tray(slot_at(13))
  expect flaw_in(text.replace(`"position":7`, `"position":6`)) is none
}

test "a file is refused if an opened splice's strands aren't cut, or it's listed twice" {
  text = with_existing()
  record = "\{\"slot\":{json.encode(slot_at(7))},\"splice\":{pair_text(west(10), east(4))}\}"
  expect flaw_in(text.replace(record, "{record},{record}")) == :damaged
  expect flaw_in(text.replace(pair_text(west(10), east(4)), pair_text(west(8), east(4))))
    == :damaged
}

test "a file is refused if it has just one of the existing and the opened splices" {
  var tree = json.parse(with_existing()).tree()
  expect tree.remove(each("existing", "opened")) is not none and flaw_in(tree.json()) == :damaged
}
