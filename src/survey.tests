// A run's limits. test/run_past_the_record_limit.py takes the built server to them.

import ./catalog { Record }
import ./disposals { Disposal }
import ./history { Stamp }
import ./period { Period }
import ./retention { Rule }

const today = Date { year: 2027, month: 3, day: 1 }

// A box that's due, with folders of these sizes in it. They're called a, b, c and so on.
fn box_with(sizes: [Int]) -> State {
  var state = State {}
  state.records.put("box", Record { title: "Box", lineage: ["box"] })
  state.retention_rules.put("rule", Rule { name: "Keep", trigger: "ended", period: Period {} })
  state.own_rules.put("box", "rule")
  state.events.put(("box", "ended"), Date { ..today, year: 2015 })
  for at, size in sizes {
    folder = "abcdef"[at..at + 1]
    state.records.put(folder, Record { title: "Folder", lineage: ["box", folder] })
    for n in 1..size {
      paper = "{folder}{n.zero_pad(5)}"
      state.records.put(paper, Record { title: "Paper", lineage: ["box", folder, paper] })
    }
  }

  state
}

test "a run stops before passing 10,000 records" {
  set_time_limit(120s)
  expect choose(box_with([9_999]), ["box"], today)
    == Choice { items: ["box"], record_count: 10_000, left_out: 0 }
  expect choose(box_with([9_998, 2, 1]), ["box"], today)
    == Choice { items: ["a", "b"], record_count: 10_000, left_out: 2 }
  expect choose(box_with([9_998, 3, 1]), ["box"], today)
    == Choice { items: ["a"], record_count: 9_998, left_out: 5 }

  // The folder is too large to be proposed, so its papers are taken one by one.
  choice = choose(box_with([10_002, 1]), ["box"], today)
  expect choice.items == List.filled_by(10_000, n => "a{(n + 1).zero_pad(5)}")
  expect choice.record_count == 10_000 and choice.left_out == 4
}

test "a run stops at the limit on its top-level record's open disposals" {
  set_time_limit(120s)
  var state = box_with([10_001, 4])
  proposed = Stamp { by: "ann", at: Moment.epoch() }
  state.own_rules.put("b00003", "rule")  // It has no event, so its folder can't go whole.
  for n in 1..=10_000 {
    paper = "a{n.zero_pad(5)}"
    state.disposals.put(paper, Disposal { lineage: ["box", "a", paper], record_count: 1, proposed })
    if n >= 9_998 {
      room = 10_000 - n
      expect choose(state, ["box", "b"], today) == Choice {
        items: ["b00001", "b00002"][..room].map(id => Text(id)),
        record_count: room,
        left_out: 3 - room,
      }
    }
  }
}
