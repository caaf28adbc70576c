// Scenes in which a title is corrected.

import server/scenarios { start }
import ./contracts { Contracts }
import ./scene {
  add_rule, all_done, ann, approve_run, approved_disposal, column, enter_event, give_rule, is_due,
  object, outcome, person, place_hold, propose_disposal, read_all, status_of, statuses_of, titles,
  try_destroy, try_on_run, try_propose, try_retitle, with_server,
}

with scenarios

// Contracts
//   Bxo 1
//     Acne  2015-06-30, holding Deed
//     Birch  2025-06-30
fn mistyped() -> Contracts {
  var made = Contracts { rule: add_rule("ended", `{"years":7}`) }
  made.add("Contracts", none)
  made.add("Bxo 1", "Contracts")
  made.add("Acne", "Bxo 1")
  made.add("Deed", "Acne")
  made.add("Birch", "Bxo 1")
  give_rule(made.id("Contracts"), made.rule)
  enter_event(made.id("Acne"), "ended", "2015-06-30")
  enter_event(made.id("Birch"), "ended", "2025-06-30")
  made
}

test "a correction changes only the title, and is in the history" {
  with_server(() => {
    made = mistyped()
    box = made.id("Bxo 1")
    entries = read_all("/history").size
    corrected = ann().get("/records/{box}").body.replace("Bxo 1", "Box 1")
    reply = ann().put("/records/{box}/title", object("title", "Box 1"))
    expect reply.status() == 200 and reply.body == corrected

    for is_restarted in [false, true] {
      if is_restarted { start([]) }
      expect ann().get("/records/{box}").body == corrected
      expect titles("/records?parent={made.id("Contracts")}") == ["Box 1"]
      expect titles("/schedule") == ["Contracts", "Box 1", "Acne", "Deed", "Birch"]
    }

    expect read_all("/history").size == entries + 1
    last = read_all("/history?about={box}").last() else panic("the box has entries")
    expect last.at("number").as_int() == entries + 1
    for (field, value) in [
      ("action", "record_retitled"),
      ("by", "ann"),
      ("record", box[..]),
      ("from", "Bxo 1"),
      ("to", "Box 1"),
    ] {
      expect last.at(field).as_text() == value
    }
  })
}

test "the same title again changes nothing, and two records may share one" {
  with_server(() => {
    made = mistyped()
    entries = read_all("/history").size
    for title in ["acme", "acme", "Acme"] { expect try_retitle(made.id("Acne"), title) == "200" }
    history = ann().get("/history")
    expect history.int_at("items.size") == entries + 2
    for at, (from, to) in [("Acne", "acme"), ("acme", "Acme")] {
      expect history.text_at("items.{entries + at}.from") == from
      expect history.text_at("items.{entries + at}.to") == to
    }

    birch = made.id("Birch")
    expect try_retitle(birch, "Acme") == "200"
    expect ann().get("/records/{birch}").text_at("keep_through") == "2032-06-30"
    expect not is_due(birch)
  })
}

test "a title is kept and compared byte for byte" {
  with_server(() => {
    birch = mistyped().id("Birch")
    for title in ["Birch ", "Zo\u{eb}", "Zoe\u{308}"] {
      entries = read_all("/history").size
      expect try_retitle(birch, title) == "200" and read_all("/history").size == entries + 1
      expect ann().get("/records/{birch}").text_at("title") == title
    }
  })
}

test "a title that spells an id isn't found by it" {
  with_server(() => {
    made = mistyped()
    deed = made.id("Deed")
    about = read_all("/history?about={deed}")
    for title in [deed[..], "Birch"] { expect try_retitle(made.id("Birch"), title) == "200" }
    expect read_all("/history?about={deed}") == about
  })
}

// The same, with Cedar, 2016-06-30, after Birch. Returns an approved run of Acne and Cedar too.
fn signed_for() -> (Contracts, Text) {
  var made = mistyped()
  made.add("Cedar", "Bxo 1")
  enter_event(made.id("Cedar"), "ended", "2016-06-30")
  run = made.run()
  approve_run(run, item_count: 2)
  (made, run)
}

test "a correction within an item voids it, and the rest of its run stands" {
  with_server(() => {
    (made, run) = signed_for()
    (acne, entries) = (made.item("Acne"), read_all("/history").size)
    expect try_retitle(made.id("Deed"), "Board minutes") == "200"
    expect column("/history", "action")[entries..] == ["record_retitled", "disposal_voided"]
    for (field, value) in [("by", "ann"), ("disposal", acne[..]), ("run", run[..])] {
      expect ann().get("/history").text_at("items.{entries + 1}.{field}") == value
    }

    expect try_destroy(acne) == "409 closed"
    expect try_on_run("ann", run, "destroy") == all_done(1)
    certificate = "/runs/{run}/certificate"
    expect titles(certificate) == ["Cedar"]
    expect column(certificate, "path") == [`["Contracts","Bxo 1"]`]

    lines = read_all(certificate)
    expect try_retitle(made.id("Bxo 1"), "Box 1") == "200" and read_all(certificate) == lines
    start([])
    expect read_all(certificate) == lines
  })
}

test "a correction above a run voids its items, which have to be approved again" {
  with_server(() => {
    (made, voided) = signed_for()
    expect try_retitle(made.id("Bxo 1"), "Box 9") == "200"
    expect statuses_of(voided) == "2 voided"
    expect try_on_run("ann", voided, "destroy") == "409 closed"

    run = made.run()
    expect titles("/runs/{run}/records") == ["Acne", "Deed", "Cedar"]
    expect column("/runs/{run}/records", "path")
      == [`["Contracts","Box 9"]`, `["Contracts","Box 9","Acne"]`, `["Contracts","Box 9"]`]
    for who in ["bo", "cy"] {
      expect try_on_run("ann", run, "destroy") == "409 not_approved"
      expect try_on_run(who, run, "approve") == all_done(2)
    }

    expect try_on_run("ann", run, "destroy") == all_done(2)
  })
}

test "only a new title on, above or within an item voids it, even if it's held" {
  with_server(() => {
    (made, run) = signed_for()
    entries = read_all("/history").size
    expect try_retitle(made.id("Birch"), "Beech") == "200"
    expect try_retitle(made.id("Acne"), "Acne") == "200"
    expect column("/history", "action")[entries..] == ["record_retitled"]
    expect statuses_of(run) == "2 approved"

    (cedar, item) = (made.id("Cedar"), made.item("Cedar"))
    _ = place_hold(cedar)
    expect try_retitle(cedar, "Cedar Ltd") == "200" and status_of(item) == "voided"
    shown = ann().get("/records/{cedar}")
    expect shown.json_at("is_held") == "true" and is_due(cedar)
    expect shown.text_at("keep_through") == "2023-06-30"
    expect status_of(made.item("Acne")) == "approved"
  })
}

fn correct_both(made: Contracts) {
  expect try_retitle(made.id("Bxo 1"), "Box 1") == "200"
  expect try_retitle(made.id("Acne"), "Acme") == "200"
}

fn expect_corrected(lines: Str) {
  expect titles(lines) == ["Acme", "Deed"]
  expect column(lines, "path") == [`["Contracts","Box 1"]`, `["Contracts","Box 1","Acme"]`]
}

test "a later run's list and certificate have the corrected titles" {
  with_server(() => {
    made = mistyped()
    correct_both(made)
    run = made.run()
    expect_corrected("/runs/{run}/records")
    for (who, verb) in [("bo", "approve"), ("cy", "approve"), ("ann", "destroy")] {
      expect try_on_run(who, run, verb) == all_done(1)
    }

    expect_corrected("/runs/{run}/certificate")
  })
}

test "a disposal is voided even if it's pending, and the next goes by the corrected titles" {
  with_server(() => {
    made = mistyped()
    pending = propose_disposal(made.id("Acne"))
    correct_both(made)
    expect status_of(pending) == "voided"

    id = approved_disposal(made.id("Acne"))
    expect_corrected("/disposals/{id}/records")
    expect try_destroy(id) == "200"
    expect_corrected("/disposals/{id}/certificate")
  })
}

test "a certificate's lines each keep the path that they were destroyed under" {
  with_server(() => {
    made = Contracts()
    box = made.id("Box 1")
    certificate = "/runs/{made.approved_run()}/certificate"
    expect try_destroy(made.item("A")) == "200"
    first = read_all(certificate)

    expect try_retitle(box, "Crate") == "200" and read_all(certificate) == first
    again = approved_disposal(made.id("B"))
    expect try_destroy(again) == "200"
    later = "/disposals/{again}/certificate"
    expect ann().get(certificate).json_at("items.0.path") == `["Contracts","Box 1"]`
    expect ann().get(later).json_at("items.0.path") == `["Contracts","Crate"]`

    lines = read_all(certificate) + read_all(later)
    for (record, title) in [(box, "Carton"), (made.id("Contracts"), "Deals"), (box, "Box 1")] {
      expect try_retitle(record, title) == "200"
      expect read_all(certificate) + read_all(later) == lines
    }

    start([])
    expect read_all(certificate) + read_all(later) == lines
  })
}

test "a held record can be corrected, and stays held and due" {
  with_server(() => {
    acne = mistyped().id("Acne")
    _ = place_hold(acne)
    expect try_retitle(acne, "Acme") == "200"
    shown = ann().get("/records/{acne}")
    expect shown.json_at("is_held") == "true" and is_due(acne)
    expect shown.text_at("keep_through") == "2022-06-30"
    expect try_propose(acne) == "409 held"
  })
}

test "a correction is refused as other changes to a record are" {
  with_server(() => {
    birch = mistyped().id("Birch")
    (record, history) = (ann().get("/records/{birch}").body, read_all("/history"))
    (path, beech) = ("/records/{birch}/title", object("title", "Beech"))
    for who in ["bo", "lee"] {
      expect outcome(person(who).put(path, beech)) == "403 not_allowed"
    }

    for title in ["", "   ", "t".repeat(501), "é".repeat(251)] {
      expect try_retitle(birch, title) == "400 bad_request"
    }

    expect outcome(ann().put(path, `{}`)) == "400 bad_request"
    expect outcome(ann().put("{path}?dry_run=true", beech)) == "400 bad_request"
    expect outcome(ann().put(path, `{"title":"Beech","parent":null}`)) == "400 unknown_name"
    expect try_retitle("nope", "Beech") == "404 not_found"
    expect ann().get("/records/{birch}").body == record and read_all("/history") == history

    expect try_retitle(birch, "t".repeat(500)) == "200"
  })
}

test "a destroyed record refuses any title, even its own" {
  with_server(() => {
    deed = mistyped().id("Deed")
    expect try_destroy(approved_disposal(deed)) == "200"
    for title in ["Lease", "Deed"] { expect try_retitle(deed, title) == "409 destroyed" }
  })
}
