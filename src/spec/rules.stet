// The rules of SPEC.md and NOTES.md, in the terms that claims use. None of this runs, and it calls
// none of the code that it judges. Each part covers one subject, and uses only the parts before it.
import ../inventory { Inventory }
import ../shares { Mode }
import ../weight { Grams, Total }

part rules/containers, rules/rooms, rules/weights, rules/totals, rules/pieces, rules/heavy
