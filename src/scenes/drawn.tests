// Drawn actions, taken on the service and on a notebook, and answers held against truth tables.
import keys
import random { Rng }
import server/scenarios
import ../audit { Audit, contents_of }
import ../logic/model
import ../main { fake_keys, with_server }
import ../notebook { Action }
import ./helpers { begin_audit, draw_search, suggest }

with scenarios
with Keys, keys.KeyChecks = fake_keys()

fn ask_drawn_questions(audit: Audit, edit rng: Rng) {
  object = rng.below(notebook.object_count)
  audit.check_ask(object, notebook.draw_property(edit rng))
  audit.check_why(object, draw_search(edit rng))
  audit.check_search(draw_search(edit rng), 1 + rng.below(4))
}

// Takes this many steps, and compares the whole cabinet with the notebook after every few.
fn compare_with_notebook(steps: Int, check_every: Int, take_step: fn(edit Audit, Int)) {
  with_server(() => {
    var audit = begin_audit(notebook.object_count)
    for step in 1..=steps {
      take_step(edit audit, step)
      if step % check_every == 0 {
        expect audit.read_contents(spare: 1) == contents_of(audit.notes)
        audit.check_conclusions()
      }
    }
  })
}

test "as entries come and go, the service's answers agree with truth tables" {
  set_time_limit(5m)
  absences = each(model.Absences.all)
  var rng = random.new(each(1, 2, 3))
  compare_with_notebook(steps: 80, check_every: 10, (audit, _) => {
    change = audit.notes.draw_change(edit rng, absences)
    audit.act(change)
    ask_drawn_questions(audit, edit rng)
    if change is :withdraw_theorem(_) { audit.check_conclusions() }
  })
}

test "suggestions and removals do to the cabinet just what they do to a notebook" {
  set_time_limit(5m)
  absences = each(model.Absences.all)
  var rng = random.new(each(1..=if absences is :nowhere { 12 } else { 3 }))
  compare_with_notebook(steps: 60, check_every: 20, (audit, _) => {
    action = audit.notes.draw_action(edit rng, absences)
    if rng.below(3) == 0 { audit.clear_way_and_act(action) } else { audit.act(action) }
    ask_drawn_questions(audit, edit rng)
  })
}

test "restorations do to the cabinet just what they do to a notebook" {
  set_time_limit(5m)
  absences = each(model.Absences.all)
  var rng = random.new(each(1, 2, 3))
  compare_with_notebook(steps: 150, check_every: 30, (audit, _) => {
    action = match rng.below(8) {
      0 | 1 => audit.notes.draw_restoration(edit rng)
      2 | 3 => audit.notes.draw_action(edit rng, absences)
      else => audit.notes.draw_change(edit rng, absences)
    }

    audit.clear_way_and_act(action)
    if action is :restore_fact(_) | :restore_theorem(_) { ask_drawn_questions(audit, edit rng) }
  })
}

test "renames do to the cabinet and its suggestions just what they do to a notebook" {
  set_time_limit(5m)
  var rng = random.new(each(1..=4))
  compare_with_notebook(steps: 100, check_every: 5, (audit, step) => {
    // Removing something frees a name, which may soon be recorded again.
    action = match step % 10 {
      1 => Action.remove_object(rng.below(notebook.object_count))
      2 => :remove_property(notebook.draw_property(edit rng))
      3 | 4 | 5 => audit.notes.draw_rename(edit rng)
      6 => :suggest(notebook.draw_theorem(edit rng, :anywhere))
      else => audit.notes.draw_action(edit rng, :anywhere)
    }

    audit.clear_way_and_act(action)
  })
}
