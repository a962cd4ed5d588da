// Templates such as `{start}–{end}`, whose placeholders are filled in by name.

pub type Flaw = missing(Text) | unknown(Text) | unclosed

// Returns what's wrong with a template that has to have the `required` placeholders, and may have
// the `optional` ones. Without one that's required, the words would leave out part of a schedule.
pub fn find_flaw(template: Str, required: [Str], optional: [Str]) -> Flaw? {
  var names = List<Str>()
  for part in template.split('{').list()[1..] {
    (name, after) = part.cut('}')
    if after is none { return :unclosed }
    if not required.has(name) and not optional.has(name) { return :unknown(name) }
    names.push(name)
  }

  :missing(try required.first_where(name => not names.has(name)))
}

// Fills in a template. Braces in a value are left as they are.
pub fn fill(template: Str, values: [(Str, Str)]) -> Text {
  require find_flaw(template, [], values.map(pair => pair.0)) is none

  parts = template.split('{').list()
  var text = copy parts[0]
  for part in parts[1..] {
    (name, after) = part.cut('}')
    (_, value) = values.first_where(pair => pair.0 == name) else panic("the names were checked")
    text.add(value)
    text.add(after else panic("the braces were checked"))
  }

  text
}
