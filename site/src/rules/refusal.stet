import ./field { Field, Widening }
import ./number_guard { Threat }
import ./synonyms { Synonym }

// Why a change to the catalog can't be made.
pub type Refusal =
  | gone
  | root
  | inside_itself
  | already_there
  | root_name
  | blank_name
  | blank_value
  | separator_in_name
  | name_taken(Text)
  | unfit_field_name(problem: Text)
  | old_name(Synonym)
  | old_value(Synonym)
  | would_replace_number(Threat)
  | not_allowed(product: Text, label: Text, problem: Text)
  | widens(Widening, inherited: Field)

pub fn Refusal.message(self) -> Text {
  match self {
    :gone => "That's no longer in the catalog."
    :root => "The top category stays as it is."
    :inside_itself => "A category can't go inside itself or one of its own subcategories."
    :already_there => "It's already there."
    :root_name => "That's the name of the top category."
    :blank_name => "Give it a name."
    :blank_value => "Give both values."
    :separator_in_name =>
      "A category's name can't have “>” in it, since that separates the levels of a path."
    :name_taken(name) =>
      "There's already a category called “{name}” there. Rename one, or merge the two."
    :unfit_field_name(problem) => problem
    :old_name(it) =>
      "“{it.was}” is an old name of {it.now}. To use it again, forget it on the Fields tab."
    :old_value(it) => "“{it.was}” is an old value that means {it.now}. To use it again, forget it on the Fields tab."
    :would_replace_number(threat) => threat.message()
    :not_allowed(product, label, problem) => "{label} of {product}: {problem}."
    :widens(widening, inherited) => explain(widening, inherited)
  }
}

fn explain(widening: Widening, inherited: Field) -> Text {
  limit = "A subcategory can only narrow its parent's {inherited.name}: {inherited.allowed.text()}."
  match widening {
    :optional => "The parent category requires {inherited.name}, so it can't be optional here."
    :choices(extra) => "The parent category doesn't allow {extra.join(", ")}. {limit}"
    :other_kind | :range => limit
  }
}
