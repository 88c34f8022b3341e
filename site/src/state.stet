// The register as this browser has saved it, and the figures that follow from it.
import storage
import ./rules/analysis { analyze }
import ./sample/sample { vellmark }

live saved = storage.slot("register", vellmark)

pub live register = @saved.value
pub live analysis = analyze(@register)
