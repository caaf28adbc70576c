import server/scenarios { anonymous, run_command, start, write_file }
import ./scene {
  ann, due_shelf, person, propose_disposal, token_of, try_approve, try_destroy, with_server,
  with_tokens,
}

with scenarios

const box = `{"title":"Box"}`

test "a caller needs a listed token" {
  with_server(() => {
    expect anonymous().post("/records", box).status() == 401
    expect person("stranger").post("/records", box).status() == 401
    expect ann().post("/records", box).status() == 201
  })
}

test "without a token, the server says that it's up and shows no records" {
  with_server(() => {
    expect anonymous().get("/healthz").status() == 200
    expect anonymous().get("/records").status() == 401
  })
}

test "a role grants just the duties that it adds up" {
  lines = List.filled_by(10, role => "p{role} {role} {token_of("p{role}")}\n")
  with_tokens(lines.join(""), autostart: true, () => {
    for role in 0..10 {
      expected = if role is 1 | 3 | 5 | 7 { 201 } else { 403 }
      expect person("p{role}").post("/records", box).status() == expected
    }
  })
}

test "the server won't start if one person could pass for two" {
  (first, second) = each(("ann", "Ann"), ("Işık", "IŞIK"), ("ann", "ann\u{200b}"))
  with_tokens(
    "{first} 1 {token_of("ann")}\n{second} 2 {token_of("bo")}\n",
    autostart: false,
    () => {
      expect run_command("").stderr.contains("has one name spelled in two ways")
    },
  )
}

test "a second token doesn't make a second person" {
  listed = [("ann", 1, "ann"), ("ann", 2, "ann2"), ("bo", 2, "bo"), ("bo", 2, "bo2")]
  lines = listed.map(((name, role, key)) => "{name} {role} {token_of(key)}\n")
  with_tokens(lines.join(""), autostart: true, () => {
    id = propose_disposal(due_shelf().box)
    expect try_approve("ann2", id) == "403 own_proposal"
    expect try_approve("bo", id) == "200" and try_approve("bo2", id) == "409 already_signed"
  })
}

test "a name that's respelled across a restart is still the same person" {
  (first, second) = each(
    ("bo", "Bo"),
    ("BO", "bo"),
    ("Zo\u{eb}", "Zoe\u{308}"),  // The accent is a character of its own.
    ("Işık", "IŞIK"),
    ("ipek", "İPEK"),
    ("bo", "bo\u{200e}"),  // Pasting a name can bring a mark that doesn't show.
  )
  others = "cy 2 {token_of("cy")}\n"
  with_tokens(
    "ann 3 {token_of("ann")}\n{first} 2 {token_of("bo")}\n{others}",
    autostart: true,
    () => {
      id = propose_disposal(due_shelf().box)
      expect try_approve("bo", id) == "200"

      write_file("tokens", "ANN 3 {token_of("ann")}\n{second} 2 {token_of("bo")}\n{others}")
      start([])
      expect try_approve("bo", id) == "409 already_signed"
      expect try_approve("ann", id) == "403 own_proposal"
      expect try_destroy(id) == "409 not_approved"
      expect try_approve("cy", id) == "200" and try_destroy(id) == "200"
    },
  )
}

// Each list has ways to write one letter. Turkish pairs I with ı and İ with i, and other languages
// pair I with i, so those four are all one.
const alphabet: List<List<Text>> = [
  ["i", "I", "ı", "İ", "I\u{307}", "i\u{307}"],
  ["e", "E"],
  ["\u{eb}", "\u{cb}", "e\u{308}", "E\u{200d}\u{308}"],
  ["z", "Z"],
  ["\u{17c}", "\u{17b}", "z\u{307}"],
  ["ß", "ẞ", "ss", "SS"],
  ["σ", "ς", "Σ"],
  ["д", "Д"],
]

const unseen: List<Text> = [
  "",
  "\u{ad}",
  "\u{200b}",
  "\u{200e}",
  "\u{202c}",
  "\u{fe0f}",
  "\u{feff}",
]

type Pick = Int where 0 <= it < 8
data Keystroke { letter: Pick, way: Pick, followed_by: Pick }

fn typed(name: [Keystroke]) -> Text {
  name
    .map(key => {
      ways = alphabet[key.letter]
      ways[key.way % ways.size] + unseen[key.followed_by % unseen.size]
    })
    .join("")
}

test "however a name is typed, it's the same person" (name: List<Keystroke>) {
  plain = name.map(key => Keystroke { letter: key.letter, way: 0, followed_by: 0 })
  expect is_same_person(typed(name), typed(plain))
}

test "no two letters are taken for one" {
  (a, b) = (each(0..alphabet.size), each(0..alphabet.size))
  expect is_same_person(alphabet[a][0], alphabet[b][0]) == (a == b)
}
