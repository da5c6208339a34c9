// Writes standard forms as text.
part of store

pub fn Store.text(self, id: Id) -> Text {
  proved require @has(id)
  claim result == @spelling(id)

  proof @spelling_facts(id)
  match @nodes[id] {
    :simple(named) => "{named}"
    // allow(may-not-terminate): a form's options were all stored before it.
    :form(form) => "\{{@list_text(form.left)}|{@list_text(form.right)}}"
  }
}

fn Store.list_text(self, ids: [Id]) -> Text {
  proved require @has_all(ids)
  claim result == notation.of_options(@spellings(ids))

  var texts = List<Text>()
  for id in ids { texts.push(@text(id)) }

  texts.sort()
  proof permutation_sorted(notation.in_order(@spellings(ids)), texts, (a, b) => a.less(b))
  texts.join(",")
}
