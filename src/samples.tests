// Short ways to write records in tests.
import time
import ./authority { Occasion }
import ./deal { Amount, Authority, Document, Id, Party }

pub fn march(day: Int) -> time.Date { time.Date.of(2027, 3, day) else panic("no such day") }

// A loan note, which is signed on March 15.
pub fn note(value: Amount? = 1000) -> Occasion {
  document = Document {
    title: "Note",
    kind: "loan",
    value,
    parties: [Party { party: "a", roles: ["Maker"] }],
  }

  Occasion { document_id: "note", document, date: march(15) }
}

// A record with no limits.
pub fn director(signer: Id) -> Authority {
  Authority { signer, title: "Director", may_sign: ["everything"] }
}
