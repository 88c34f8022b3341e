// Reads a register from a file, which may have been written by hand or by another program.
import format { Shape }
import json { Node }
import ./rules/change { Refused }
import ./rules/register { Register }

const register_shape = format.layout<Register, json.Format>.shape()

// Returns a register with everything that the text says, or fails with the reason. It doesn't use
// json.decode_strict, which would also refuse a null for an empty field, and 1.0 for 1.
pub fn read_register(text: Str) -> Register {
  if json.has_lone_surrogate(text) { fail Refused { message: "It has half of a character." } }

  {
    refuse_unknown_fields(json.parse(text).root(), register_shape)
    json.decode<Register>(text)
  } catch json.Error(e) {
    fail Refused { message: "{e}" }
  }
}

// A value of the wrong kind is passed over here, since decoding refuses it.
fn refuse_unknown_fields(node: Node, shape: Shape) fails Refused {
  match shape {
    :record(fields) => for member in node.as_object() else json.no_members {
      field = fields.first_where(it => it.name == member.name) else {
        path = member.value.error("is unknown").path
        fail Refused { message: "The field “{member.name}” is unknown, at {path}." }
      }

      refuse_unknown_fields(member.value, field.shape)
    }
    :list(item) => for it in node.as_list() else json.no_items { refuse_unknown_fields(it, item) }
    // A map by id is written as a list of pairs.
    :map(_, value, _) => for pair in node.as_list() else json.no_items {
      refuse_unknown_fields(pair.item(1), value)
    }
    :optional(inner) | :checked(inner, _) => refuse_unknown_fields(node, inner)
    else => {}
  }
}
