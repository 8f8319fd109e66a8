// A hold asks what would happen if one thing in the deal were mended.
import ./deal { Authority, Deal, Id, everything }

// One thing that the legal team could mend: end a person's absence, or lift a record's limits.
pub type Cure = absence(person: Id) | limits(company: Id, Authority)

// Says what a cure means, and is for claims alone. A deal is too large to copy for each cure, so
// the search mends records as it reads them. This can't be a spec function, since it edits a Map.
pub fn after_cure(deal: Deal, cure: Cure?) -> Deal {
  var mended = copy deal
  match cure {
    some(:absence(id)) => if edit mended.people.get(id) is some(person) { person.away = [] }
    some(:limits(id, lifted)) => if edit mended.companies.get(id) is some(company) {
      unlimited = Authority { signer: lifted.signer, title: lifted.title, may_sign: [everything] }
      company.signers =
        company.signers.map(record => if record == lifted { unlimited } else { record })
    }
    none => {}
  }

  mended
}
