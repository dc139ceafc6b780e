// What saving a change to a plan would do, once its requests have been sent. The page shows this
// beforehand, and `Funeral.revise` claims that it's what then happens.
import ./plan { Plan }

// `is_asked` has an entry for each part of the revised plan, and `is_dropped` for each part of the
// saved one. Any change of terms takes back a release, even one that asks nobody.
pub data Preview { has_new_terms: Bool, is_asked: List<Bool>, is_dropped: List<Bool> }

pub fn Preview.of(saved: Plan, revised: Plan) -> Preview {
  (old_terms, new_terms) = (saved.terms(), revised.terms())
  Preview {
    has_new_terms: new_terms != old_terms,
    is_asked: new_terms.map(terms => not old_terms.has(terms)),
    is_dropped: old_terms.map(terms => not new_terms.any(it => it.is_same_job(terms))),
  }
}
