// What the workshop's list says about a spring or a damper. A form shows the message that follows
// each `where`.
import unicode

pub table Kind | singular: Str | plural: Str {
  spring       | "Spring"      | "Springs"
  damper       | "Damper"      | "Dampers"
}

pub type VariantName = Text
  where not unicode.trim(it).is_empty() and it.char_count() <= 60,
    "Enter a name of up to 60 characters."

pub type Specification = Text
  where it.char_count() <= 200, "Keep the specification to 200 characters."

pub data Description { name: VariantName, specification: Specification }
