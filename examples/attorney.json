{
  "name": "Project Quay",
  "signing_date": "2027-03-01",
  "kinds": ["finance", "services"],

  "people": {
    "ann": {"name": "Ann Lee"},
    "bo": {"name": "Bo Marsh", "description": "of Leeds", "away": [{"until": "2027-03-05"}], "attorney": "cy"},
    "cy": {"name": "Cy Park"},
    "dana": {"name": "Dana Ruiz", "description": "an individual", "away": [{"until": "2027-03-05"}], "attorney": "cy"}
  },

  "companies": {
    "fund": {
      "name": "Quay Fund LP",
      "signers": [{"signer": "gp", "title": "General Partner", "may_sign": ["everything"]}]
    },
    "gp": {
      "name": "Quay GP LLC",
      "signers": [
        {"signer": "bo", "title": "President", "may_sign": ["everything"], "up_to": 500000},
        {"signer": "ann", "title": "Treasurer", "may_sign": ["finance"]}
      ]
    }
  },

  "documents": {
    "loan": {
      "title": "Loan Agreement",
      "kind": "finance",
      "value": 900000,
      "parties": [{"party": "fund", "roles": ["Borrower"]}]
    },
    "note": {
      "title": "Promissory Note",
      "kind": "finance",
      "value": 500000,
      "parties": [{"party": "fund", "roles": ["Maker"]}]
    },
    "advice": {
      "title": "Advisory Agreement",
      "kind": "services",
      "value": 50000,
      "parties": [{"party": "fund", "roles": ["Client"]}, {"party": "dana", "roles": ["Adviser"]}]
    }
  }
}
