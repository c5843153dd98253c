// The words in which tasks and changes are shown.
import printf
import ./outbox { Outbox }
import ./tree

pub fn task_list(box: Outbox) -> List<Text> {
  shown = box.shown()
  if shown.is_empty() { return ["No tasks."] }

  tree.outline(shown).map(row => {
    task = shown[row.id]
    check_box = if task.is_done { "[x]" } else { "[ ]" }
    note = if box.added.has(row.id) or box.edits.has(row.id) { "  (queued)" } else { "" }
    "{"  ".repeat(row.depth)}{check_box} {row.id} {printf.replace_control_chars(task.title)}{note}"
  })
}
