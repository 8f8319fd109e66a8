{
  "name": "Project Quay",
  "signing_date": "2027-03-01",
  "kinds": ["finance", "services"],

  "people": {
    "ann": {"name": "Ann Lee"},
    "bo": {"name": "Bo Marsh", "away": [{"until": "2027-03-05"}]},
    "dana": {"name": "Dana Ruiz", "away": [{"from": "2027-03-06"}]},
    "gus": {"name": "Gus Berg", "away": [{"until": "2027-03-05"}]},
    "emile": {"name": "Emile Roux"},
    "farah": {"name": "Farah Khan"}
  },

  "companies": {
    "fund": {
      "name": "Quay Fund LP",
      "signers": [{"signer": "gp", "title": "General Partner", "may_sign": ["everything"]}]
    },
    "gp": {
      "name": "Quay GP LLC",
      "signers": [
        {"signer": "bo", "title": "President", "may_sign": ["everything"]},
        {"signer": "ann", "title": "Treasurer", "may_sign": ["everything"], "up_to": 1000000}
      ]
    },
    "bank": {
      "name": "Northgate Bank plc",
      "signers": [
        {"signer": "gus", "title": "Director", "may_sign": ["finance"]},
        {"signer": "emile", "title": "Director", "may_sign": ["finance"]},
        {"signer": "farah", "title": "Director", "may_sign": ["finance"]}
      ],
      "two_signatures": [{"for": ["everything"], "above": 500000}]
    }
  },

  "documents": {
    "loan": {
      "title": "Loan Agreement",
      "kind": "finance",
      "value": 900000,
      "parties": [{"party": "fund", "roles": ["Borrower"]}, {"party": "bank", "roles": ["Lender"]}]
    },
    "advice": {
      "title": "Advisory Agreement",
      "kind": "services",
      "value": 50000,
      "parties": [{"party": "fund", "roles": ["Client"]}, {"party": "dana", "roles": ["Adviser"]}]
    }
  }
}
