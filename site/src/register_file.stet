// Reads a register from a file, which may have been written by hand or by another program.
import json
import ./rules/change { Refused }
import ./rules/register { Register }

pub fn read_register(text: Str) -> Register {
  json.decode<Register>(text) catch e { fail Refused { message: "{e}" } }
}
