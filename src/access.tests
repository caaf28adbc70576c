import server/scenarios { anonymous, run_command }
import ./scene { ann, person, token_of, with_server, with_tokens }

with scenarios

const box = `{"title":"Box"}`

test "a caller needs a listed token" {
  with_server(() => {
    expect anonymous().post("/records", box).status() == 401
    expect person("stranger").post("/records", box).status() == 401
    expect ann().post("/records", box).status() == 201
  })
}

test "a role grants just the duties that it adds up" {
  lines = List.filled_by(10, role => "p{role} {role} {token_of("p{role}")}\n")
  with_tokens(lines.join(""), autostart: true, () => {
    for role in 0..10 {
      expected = if role is 1 | 3 | 5 | 7 { 201 } else { 403 }
      expect person("p{role}").post("/records", box).status() == expected
    }
  })
}

test "the server won't start if one person could pass for two" {
  with_tokens("ann 1 {token_of("ann")}\nAnn 2 {token_of("Ann")}\n", autostart: false, () => {
    expect run_command("").stderr.contains("has one name spelled in two ways")
  })
}
